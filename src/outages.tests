// An outage leaves less to go on, but it mustn't make an answer wrong.
import error
import random
import server/scenarios
import ./alignment { Alignment }
import ./answers { ask, departure_of, fields, judge_poor }
import ./band { Band }
import ./baseline
import ./departure
import ./refinery { boil, choose_reference, on_day, with_good_batches, with_server }
import ./sensors { Amount, Conditions, Reading, Sensor }
import ./stages
import ./synthetic {
  Fault, Outage, Plan, any_pace, band_of, usual, usual_seconds, usual_stages, with_passed_batches,
  zeros,
}

// A usual boiling, with its own noise and its own rate of readings.
fn any_usual(edit rng: random.Rng) -> Plan {
  Plan { seed: rng.below(1_000_000), interval: [20, 30, 60][rng.below(3)] }
}

// The outage may take in the batch's start or its end, but it leaves some readings.
fn with_outage(edit rng: random.Rng) -> Plan {
  plan = any_usual(edit rng)
  seconds = rng.below([400, 2500, 8000][rng.below(3)])
  from = (rng.below(plan.seconds()) - seconds / 2).clamp(0, plan.seconds() + 1 - seconds)
  Plan { ..plan, outages: [Outage { from, to: from + seconds }] }
}

// Five of its batches are whole.
fn good_band(edit rng: random.Rng, reference: Plan, with_outages: Int = 0) -> Band {
  members = List.filled_by(5 + with_outages, i => {
    if i < 5 { any_usual(edit rng) } else { with_outage(edit rng) }
  })

  band_of(reference, members)
}

// A gap of up to five minutes is put up with, and can move a stage's start by that much.
fn expect_usual_stages(batch: Plan, reference: Plan, within_seconds: Int = 300) {
  times = stages.stage_times(Alignment(batch.profile(), reference.profile()), usual_stages())
  for at, time in times {
    expect (time.starts_at_second - usual_seconds[..at].sum()).abs() <= within_seconds
  }
}

test "any reference that's used finds nothing wrong with a usual batch" (seed: Int) {
  var rng = random.new(seed), stored = with_passed_batches(1)
  (reference, batch) = (with_outage(edit rng), any_usual(edit rng))
  stored.profiles.put("0", reference.profile())
  _ = baseline.of_product(stored, "white") catch error.Error { status: 409, .. } {
    expect reference.outages[0].to - reference.outages[0].from > 180
    return
  }

  expect_usual_stages(batch, reference)
  expect departure.first_lasting(good_band(edit rng, reference), batch.graded("b", false)) is none
}

test "whatever its outage, a usual batch starts each stage on time and doesn't depart" (seed: Int) {
  var rng = random.new(seed)
  (reference, batch) = (any_usual(edit rng), with_outage(edit rng))
  expect_usual_stages(batch, reference)
  band = good_band(edit rng, reference, with_outages: 4)
  expect departure.first_lasting(band, batch.graded("b", false)) is none
}

test "whatever their outages, usual batches make a narrow band" (seed: Int) {
  var rng = random.new(seed)
  reference = any_usual(edit rng)
  for point in good_band(edit rng, reference, with_outages: 4).points {
    for sensor in Sensor.all {
      expect point.range(sensor).high - point.range(sensor).low <= sensor.tolerance * 6
    }
  }
}

test "whatever the outages, a leak is found if its batch had readings then" (seed: Int) {
  var rng = random.new(seed)
  (reference, batch) = (any_usual(edit rng), with_outage(edit rng))
  band = good_band(edit rng, reference, with_outages: 4)
  outage = batch.outages[0]
  for from in 2400..=6000 by 1200 {
    leak = Fault { sensor: :vacuum, offset: -6.0, from, to: from + 900 }
    if outage.from < leak.to and leak.from < outage.to { continue }
    judged = Plan { ..batch, faults: [leak] }.graded("b", false)

    // A departure can span a silence, so a leak that follows one at once may be dated from its
    // start.
    follows_outage = outage.to <= from < outage.to + batch.interval
    starts: List<Int> = if follows_outage { [from, outage.from] } else { [from] }
    expect departure.first_lasting(band, judged) is some(found)
      and (found.sensor, found.side) == (:vacuum, :below)
      and starts.any(start => (found.second - start).abs() <= 120)
  }
}

// Zeros, the conditions of some other moment, or anything at all.
fn any_conditions(edit rng: random.Rng) -> Conditions {
  usual_readings = Plan { noise: 0.0 }.readings()
  values = List.filled_by(3, _ => Amount(rng.below(121) - 10))
  [
    zeros,
    usual_readings[rng.below(usual_readings.size)].conditions,
    Conditions { level: values[0], vacuum: values[1], concentration: values[2] },
  ][rng.below(3)]
}

// A usual boiling without noise, whose silences leave it `count` readings in a row. One of the two
// at either edge of those is a stray.
fn with_stray(edit rng: random.Rng, count: Int) -> Plan {
  first = 330 + 30 * rng.below(260 - count)
  last = first + 30 * (count - 1)
  inward = 30 * rng.below(min(count, 2))
  Plan {
    noise: 0.0,
    outages: [
      Outage { from: first - 300 - rng.below(4000), to: first },
      Outage { from: last + 1, to: last + 301 + rng.below(4000) },
    ],
    strays: [
      Reading {
        second: [first + inward, last - inward][rng.below(2)],
        conditions: any_conditions(edit rng),
      },
    ],
  }
}

test "one reading among others doesn't decide where a silence falls" (seed: Int) {
  var rng = random.new(seed)
  for count in [2, 3, 4, 5, 6 + rng.below(100)] {
    var batch = with_stray(edit rng, count)

    // Among so few, one that's like another moment may be as believable as its neighbor.
    if count < 4 { batch.strays[0].conditions = zeros }

    // A stray that's within two minutes of its true moment can't be told from a quick batch.
    expect_usual_stages(batch, Plan { noise: 0.0 }, 120)
  }
}

test "of just two readings, the one that's closer to being on time is believed" {
  (second, like) = each((4500, 1500), (4530, 7500), (4500, 7500), (4530, 1500))
  reference = Plan { noise: 0.0 }
  batch = Plan {
    ..reference,
    outages: [Outage { from: 1501, to: 4500 }, Outage { from: 4531, to: 7500 }],
    strays: [Reading { ..reference.readings()[like / 30], second }],
  }

  expect_usual_stages(batch, reference, 30)
}

test "a stray reading beside a silence doesn't change the band, even if it's alone" (seed: Int) {
  var rng = random.new(seed)
  whole = List.filled(5, Plan { noise: 0.0 })
  for count in [1, 2, 3, 4 + rng.below(100)] {
    twins = List.filled(2, with_stray(edit rng, count))
    expect band_of(whole[0], whole + twins).points == band_of(whole[0], whole).points
  }
}

// The ranges hold the reference's own values, and are at most these many tolerances wide. Readings
// are rounded, which can move a spot between two of them by a twentieth of a tolerance.
fn expect_narrow(band: Band, tolerances: Int) {
  for at, point in band.points {
    for sensor in Sensor.all {
      (range, own) =
        (point.range(sensor), band.reference.profile.points[at].conditions.value(sensor))
      expect range.low <= own <= range.high
        and range.high - range.low
          <= sensor.tolerance * tolerances + sensor.tolerance.div(20, :half_even)
    }
  }
}

test "short gaps in any of the usual batches leave the band just as it was" (seed: Int) {
  var rng = random.new(seed), members = List<Plan>()
  whole = Plan { noise: 0.0 }
  shared = whole.with_gap(edit rng)
  for _ in 0..6 {
    seldom = Plan { ..whole, interval: 30 * (2 + rng.below(9)) }
    members.push([whole, shared, shared, whole.with_gap(edit rng), seldom][rng.below(5)])
  }

  members[0] = [whole, shared][rng.below(2)]
  expect_narrow(band_of(members[0], members), 2)
}

test "nor do they widen it if the batches have their own speeds and rates of readings" (seed: Int) {
  var rng = random.new(seed), members = List<Plan>()
  for _ in 0..6 {
    plan = any_pace(edit rng, 15)
    members.push([plan, plan.with_gap(edit rng)][rng.below(2)])
  }

  // A value that was read a little early or late may be a tolerance off.
  expect_narrow(band_of(members[0], members), 4)
}

test "a gap in one of 21 batches doesn't let the glitches of two others into the band" {
  whole = Plan { noise: 0.0, interval: 60 }
  glitch = Plan { ..whole, faults: [Fault { sensor: :vacuum, offset: -6.0, from: 3000, to: 3300 }] }
  gappy = Plan { ..whole, outages: [Outage { from: 3001, to: each(3240, 6000) }] }
  expect_narrow(band_of(whole, List.filled(18, whole) + [glitch, glitch, gappy]), 2)
}

// The band's range, where the reference has a reading every 30 seconds.
fn range_at(second: Int, sensor: Sensor) -> Text {
  band = ask("/products/white/band")
  expect band.int_at("points.{second / 30}.reference_second") == second
  fields(band, "low high", "points.{second / 30}.{sensor.name}.")
}

fn expect_on_time(id: Str) {
  stages = ask("/batches/{id}/stages")
  for at in 0..6 { expect stages.int_at("stages.{at}.lost_seconds").abs() <= 30 }
}

test "batches that read zeros as they lost power are on time, and hide no leak" with scenarios {
  with_good_batches(() => {
    cut_off = Plan {
      ..usual(),
      strays: [Reading { second: 2700, conditions: zeros }],
      outages: [Outage { from: 2701, to: 8401 }],
    }

    for id in ["cut", "twin"] {
      boil(id, cut_off, true, at: on_day(7))
      expect_on_time(id)
      expect departure_of(id).int_at("unjudged_seconds") == 5700
    }

    expect range_at(6000, :level) == "69.50 73.50"
    expect judge_poor("leak", usual().with_fault(:vacuum, -3.0, 5400, 6901))
      == "vacuum below grow 5400 6900"
  })
}

test "a stale reading after a silence hides no fault" with scenarios {
  with_good_batches(() => {
    stale = Plan {
      ..usual(),
      strays: [Reading { ..usual().readings()[2700 / 30], second: 6300 }],
      outages: [Outage { from: 2701, to: 6300 }],
    }

    for id in ["stale", "twin"] { boil(id, stale, true, at: on_day(7)) }
    expect range_at(4200, :level) == "49.25 53.25"
    expect judge_poor("low", usual().with_fault(:level, -8.0, 3600, 4501))
      == "level below grow 3600 4500"
  })
}

test "a batch whose late first reading is zeros is on time" with scenarios {
  with_good_batches(() => {
    late = Plan {
      ..usual(),
      strays: [Reading { second: 3000, conditions: zeros }],
      outages: [Outage { to: 3000 }],
    }

    boil("late", late, false)
    expect_on_time("late")
  })
}

test "a gap of five minutes in two passed batches neither widens the band nor gets it refused"
    with scenarios {
  with_server(() => {
    gappy = Plan { ..usual(), outages: [Outage { from: 151, to: 450 }] }
    for day in 1..=6 {
      boil("g{day}", if day <= 4 { usual() } else { gappy }, true, at: on_day(day))
    }

    expect choose_reference("g1").status() == 200
    expect range_at(300, :vacuum) == "50.00 52.00"
    expect judge_poor("leak", usual().with_fault(:vacuum, -8.0, 120, 481))
      == "vacuum below charge 120 480"
  })
}
