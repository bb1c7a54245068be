import random
import ./alignment { Alignment }
import ./band { BandPoint }
import ./matching
import ./plain_judging { plain_verdicts }
import ./plain_spots { plain_value }
import ./sensors { Conditions, Reading }
import ./stages
import ./synthetic {
  Fault, Plan, a_little_off, band_of, hand_made, hand_made_band, odd_profile, random_values,
  usual_stages, varied, zeros,
}

fn judge_by_varied(plan: Plan) -> Departure? {
  band = band_of(Plan {}, List.filled_by(6, i => varied(1000 + i)))
  first_lasting(band, plan.graded("judged", false))
}

test "a batch that's only slow or quick doesn't depart" {
  expect judge_by_varied(Plan { ..varied(each(0..8)), interval: each(10, 60) }) is none
}

test "a fault is found on its own sensor, when it began" {
  (sensor, side) = (each(Sensor.all), each(Side.all))
  offset = F64(sensor.tolerance) * if side is :above { 4.0 } else { -4.0 }
  found = judge_by_varied(Plan {
    ..varied(each(0..2)),
    faults: [Fault { sensor, offset, from: 3600, to: 5100 }],
  })

  expect found is some(departure)
    and departure.sensor == sensor
    and departure.side == side
    and (departure.second - 3600).abs() <= 120
}

// All three sensors show the progress of growing, so any two of them can settle the match.
test "one sensor that's far off while growing is named, and doesn't move the match" (seed: Int) {
  var rng = random.new(seed), plan = varied(rng.below(1_000_000))
  (sensor, side) = (Sensor.all[rng.below(3)], Side.all[rng.below(2)])
  (grow_start, grow_seconds) = (plan.stage_seconds[..3].sum(), plan.stage_seconds[3])
  seconds = 600 + rng.below(grow_seconds - 600)
  from = grow_start + rng.below(grow_seconds - seconds)
  offset = F64(sensor.tolerance) * (3.0 + rng.float() * [2.0, 7.0][rng.below(2)])
  plan.faults.push(Fault {
    sensor,
    offset: if side is :above { offset } else { -offset },
    from,
    to: from + seconds,
  })

  expect judge_by_varied(plan) is some(found)
    and (found.sensor, found.side) == (sensor, side)
    and (found.second - from).abs() <= 120
    and (found.until_second - (from + seconds)).abs() <= 120

  aligned = Alignment(plan.profile(), Plan {}.profile())
  for at, time in stages.stage_times(aligned, usual_stages()) {
    expect (time.starts_at_second - plan.stage_seconds[..at].sum()).abs() <= 120
  }
}

test "a high level isn't let off in a late batch, where it's what an on-time one would read" {
  plan = Plan {
    noise: 0.0,
    stage_seconds: [600, 1560, 600, 4800, 900, 300],
    faults: [Fault { sensor: :level, offset: 6.0, from: 3600, to: 5101 }],
  }

  expect judge_by_varied(plan) is some(found)
    and (found.sensor, found.second, found.until_second) == (:level, 3600, 5100)
}

test "a batch whose sensors are all half a tolerance off doesn't depart" {
  offsets = [each(-0.5, 0.5), each(-0.5, 0.5), each(-0.5, 0.5)]
  expect judge_by_varied(varied(each(0..4)).with_offsets(offsets)) is none
}

test "a brief fault is passed over, and the earlier of two lasting ones is named" {
  faults: List<Fault> = [
    Fault { sensor: :level, offset: 20.0, from: 900, to: 1140 },
    Fault { sensor: :vacuum, offset: -6.0, from: 3000, to: 3600 },
    Fault { sensor: :level, offset: 20.0, from: 5000, to: 6500 },
  ]

  expect judge_by_varied(Plan { faults }) is some(departure)
    and departure.sensor == :vacuum
    and departure.second == 3000
    and departure.until_second == 3570
}

// The band is -1 to 1, so these values are on both of its edges and past them.
type Offset = Int where -2 <= it <= 2
type Pace = Int where 1 <= it <= 4

// The level is blamed if it's out, and the other sensors are normal.
fn verdict_at(second: Int, level: Int) -> Verdict {
  ranges = BandPoint(second, _ => Range { low: -1, high: 1 })
  conditions = Conditions { ..zeros, level: Amount(level) }
  Verdict { point: Reading { second, conditions }, ranges, blamed: ranges.sensors_out(conditions) }
}

fn verdicts_of(steps: [(Pace, Offset)]) -> List<Verdict> {
  List.filled_by(
    steps.size,
    at => verdict_at(steps[..at + 1].sum(step => step.0 * 50), steps[at].1),
  )
}

fn start_of_run(steps: [(Pace, Offset)]) -> Int? {
  lasting_runs(:level, verdicts_of(steps)).first()?.second
}

expect start_of_run([(1, 2), (3, 2), (3, 2)]) == 50
expect start_of_run([(1, 2), (3, 2), (2, 2)]) is none
expect start_of_run([(1, 1), (3, 1), (3, 1), (1, -1), (3, -1), (3, -1)]) is none
expect start_of_run([(1, 2), (3, -2), (3, 2)]) is none

test "two readings aren't lasting, however far apart" {
  ends = [0, 5000].map(second => verdict_at(second, 9))
  expect lasting_runs(:level, ends).is_empty()
}

test "the run that's found is the first that a search of every stretch finds" (
  steps: List<(Pace, Offset)>,
) {
  seconds = verdicts_of(steps).map(verdict => Int(verdict.point.second))
  var starts = List<Int>()
  for from in 0..steps.size {
    for to in from + 2..steps.size {
      is_out = [2, -2].any(out => steps[from..to + 1].all(step => step.1 == out))
      if is_out and seconds[to] - seconds[from] >= 300 { starts.push(seconds[from]) }
    }
  }

  expect start_of_run(steps) == starts.min()
}

fn judge_against(good: [(Int, Int, Int)], judged: [(Int, Int, Int)]) -> Departure? {
  first_lasting(hand_made_band(good), hand_made("judged", judged))
}

test "of two departures that begin together, the longer is named" {
  (level_until, vacuum_until, named) = each((3, 4, Sensor.vacuum), (4, 3, Sensor.level))
  judged = List.filled_by(6, at => {
    (
      if 1 <= at <= level_until { 60 } else { 50 },
      if 1 <= at <= vacuum_until { 70 } else { 80 },
      70,
    )
  })

  expect judge_against(List.filled(6, (50, 80, 70)), judged) is some(found)
    and (found.sensor, found.second, found.until_second) == (named, 150, 600)
}

test "a point that matches several of the reference's is judged by the widest of their ranges" {
  // The batch's first point matches the reference's first three, in whatever order their vacuums
  // are.
  hurried = each([74, 80, 86], [80, 86, 74], [86, 74, 80]).map(vacuum => (0, vacuum, 70))
  good = hurried + [(30, 80, 70), (60, 80, 70), (90, 80, 70)]
  found = judge_against(good, [0, 30, 60, 90].map(level => (level, 50, 70)))
  expect found?.second == 0 and found?.normal == Range { low: 73, high: 87 }
}

// Every lasting departure, found by trying each stretch of each sensor, on each side. It shares
// only the path with the real code.
fn plain_departures(
  band: Band,
  batch: ProfiledBatch,
  until: Int = sensors.max_seconds,
) -> List<Departure> {
  verdicts = plain_verdicts(band, batch.profile, until)
  var all = List<Departure>()
  for sensor in Sensor.all {
    values = verdicts.map(one => plain_value(one.point.conditions, sensor))
    ranges = verdicts.map(one => one.ranges[Int(sensor)])
    for side in Side.all {
      is_out = List.filled_by(
        verdicts.size,
        at => verdicts[at].blamed.has(sensor) and match side {
          :above => values[at] > ranges[at].high
          :below => values[at] < ranges[at].low
        },
      )

      for from in 0..verdicts.size {
        for to in from + 2..verdicts.size {
          (second, until_second) = (verdicts[from].point.second, verdicts[to].point.second)
          if is_out[from..to + 1].has(false) or until_second - second < 300 { continue }
          all.push(Departure {
            sensor,
            side,
            second,
            until_second,
            value: values[from],
            normal: ranges[from],
          })
        }
      }
    }
  }

  all
}

test "the departure that's named is the first, and then the longest, of all that there are" (
  seed: Int,
) {
  var rng = random.new(seed)
  band = hand_made_band(random_values(edit rng, 10))
  for _ in 0..20 {
    batch = a_little_off(edit rng)
    all = plain_departures(band, batch)
    if first_lasting(band, batch) is some(found) {
      expect all.has(found)
      expect all.all(other => found.second <= other.second)
      expect all.all(
        other => found.second < other.second or found.until_second >= other.until_second
      )
    } else {
      expect all.is_empty()
    }
  }
}

test "those that are going on are each sensor's longest that reaches the latest point, in order" (
  seed: Int,
) {
  var rng = random.new(seed)
  band = hand_made_band(random_values(edit rng, 10))
  for _ in 0..20 {
    (batch, until) = (a_little_off(edit rng), rng.below(band.points.size) * 150)
    latest = (batch.profile.points.size - 1) * 150
    to_latest = plain_departures(band, batch, until).filter(one => one.until_second == latest)
    expected = Sensor.all
      .filter_map(sensor => to_latest.filter(one => one.sensor == sensor).min_by(one => one.second))
      .sorted_by(one => (one.second, Int(one.sensor)))
    expect going_on(all_lasting(band, batch, until), batch) == expected
  }
}

// Its readings are a few seconds to ten minutes apart, so it may have any gaps and silences.
fn odd_batch(edit rng: random.Rng, id: Str) -> ProfiledBatch {
  var second = 0, readings = List<Reading>()
  longest = [3, 60, 300, 600][rng.below(4)]
  for point in hand_made(id, random_values(edit rng, 30)).profile.points {
    second += 1 + rng.below([30, longest][rng.below(2)])
    readings.push(Reading { ..point, second })
  }

  ProfiledBatch {
    ..hand_made(id, [(0, 0, 0)]),
    profile: odd_profile(readings[0], readings[1..], u8(rng.below(256))),
  }
}

test "any histories can be judged, and only silences get a band refused" (seed: Int) {
  var rng = random.new(seed)
  for _ in 0..10 {
    reference = odd_batch(edit rng, "ref")
    members = List.filled_by(7, i => odd_batch(edit rng, "good-{i}"))
    band = Band(reference, members) catch _ {
      expect members.count(one => one.profile.silent_seconds(reference.profile) == 0) < 5
      continue
    }

    batch = odd_batch(edit rng, "judged")
    for until in [reference.profile.seconds, matching.reached(batch.profile, reference.profile)] {
      expect all_lasting(band, batch, until)
        .all(one => one.value < one.normal.low or one.value > one.normal.high)
    }
  }
}
