import random
import ./placing
import ./plain_spots { plain_conditions, plain_spots, plain_tolerances, plain_value }
import ./synthetic { Outage, Plan, band_of, hand_made, random_values }
import ./warping

fn at_levels(levels: [Int]) -> List<Conditions> {
  levels.map(level => Conditions { level: Amount(level), vacuum: 80, concentration: 70 })
}

test "a range drops the extremes, and is widened by the sensor's tolerance" {
  five = at_levels([52, 0, 50, 110, 51])
  expect range_around(five, :level, 5) == Range { low: 48, high: 54 }
  expect range_around(five, :vacuum, 5) == Range { low: 79, high: 81 }
  expect range_around(five, :concentration, 5) == Range { low: 69.5, high: 70.5 }
  expect range_around(at_levels(List.filled_by(100, i => i + 1)), :level, 100)
    == Range { low: 4, high: 97 }
}

test "batches of different speeds make a narrow band around the reference" {
  members = List.filled_by(5, i => Plan {
    seed: i + 1,
    stage_seconds: [600, 900 + 200 * i, 600, 6000 - 500 * i, 900, 300],
  })

  band = band_of(Plan {}, members)
  for at, point in band.points {
    for sensor in Sensor.all {
      Range { low, high } = point.range(sensor)
      expect low <= band.reference.profile.points[at].conditions.value(sensor) <= high
      expect high - low <= sensor.tolerance * 3
    }
  }
}

test "the twentieth that's dropped is rounded up" {
  (count, dropped) = each((5, 1), (20, 1), (21, 2), (40, 2), (41, 3), (80, 4), (81, 5), (99, 5))
  expect range_around(at_levels(List.filled_by(count, i => count - i)), :level, count)
    == Range { low: Amount(1 + dropped - 2), high: Amount(count - dropped + 2) }
}

test "a member that lingered at a point of the reference gives its average there" {
  reference = hand_made("ref", [0, 50, 100].map(level => (level, 80, 70)))
  lingering = [0, 46, 48, 53, 100].map(level => (level, 80, 70))
  band = Band(reference, List.filled_by(5, i => hand_made("{i}", lingering)))
  expect band.points.map(point => (point.reference_second, point.level)) == [
    (0, Range { low: -2, high: 2 }),
    (150, Range { low: 47, high: 51 }),
    (300, Range { low: 98, high: 102 }),
  ]
}

// What a hand-made batch gives at a point of the reference, and whether that's more than an
// estimate.
fn plain_given(reference: ProfiledBatch, member: ProfiledBatch, at: Int) -> (Conditions, Bool) {
  (own, there) = (member.profile.points.map(point => point.conditions), reference.profile.points)
  target = there[at].conditions
  path = warping.best_path(member.profile.points, there)
  matched = path.filter(pair => pair.reference == at)
  is_shared = path.any(pair => pair.reference != at and matched.any(one => one.batch == pair.batch))
  average = plain_conditions(sensor => {
    matched.map(pair => plain_value(own[pair.batch], sensor)).sum().div(matched.size, :half_even)
  })

  is_close = Sensor.all.all(sensor => {
    (plain_value(average, sensor) - plain_value(target, sensor)).abs() <= sensor.tolerance
  })

  // A history of one point has a lapse after it, and a reference like that is all lapses. Such a
  // batch's point only matches its own place.
  if own.size == 1 and there.size > 1 {
    return (own[0], is_close and placing.best_places(member.profile.points, there) == [at])
  }

  if is_close and not is_shared and there.size > 1 { return (average, true) }
  (first, last) = (matched[0].batch, matched[matched.size - 1].batch)
  closest = plain_spots(own, first, last, target)
      .min_by(spot => likeness.distance_between(spot.conditions(own), target))
    else panic("some point is matched")
  (closest.conditions(own), min(first, closest.at) > 0 and last < own.size - 1)
}

// One range of the band, as NOTES.md words it. It shares only the matching with the real code.
fn plain_range(
  reference: ProfiledBatch,
  members: [ProfiledBatch],
  at: Int,
  sensor: Sensor,
) -> Range {
  given = members.map(member => plain_given(reference, member, at))
  var values = given.filter(one => one.1).map(one => plain_value(one.0, sensor)).sorted()
  if values.size < 3 {
    target = reference.profile.points[at].conditions
    closest =
      given.min_by(one => likeness.distance_between(one.0, target)) else panic("it has some")
    values = [plain_value(closest.0, sensor)]
  }

  var dropped = 0
  while dropped * 20 < members.size and values.size > 2 {
    values = copy values[1..values.size - 1]
    dropped += 1
  }

  Range {
    low: values[0] - plain_tolerances[Int(sensor)],
    high: values[values.size - 1] + plain_tolerances[Int(sensor)],
  }
}

test "a band is what a plain version makes of the same batches" (seed: Int) {
  var rng = random.new(seed), members = List<ProfiledBatch>()
  reference = hand_made("ref", random_values(edit rng, 4))
  for i in 0..5 + rng.below(20) { members.push(hand_made("{i}", random_values(edit rng, 6))) }
  expect Band(reference, members).points
    == List.filled_by(reference.profile.points.size, at => BandPoint {
      reference_second: at * 150,
      level: plain_range(reference, members, at, :level),
      vacuum: plain_range(reference, members, at, :vacuum),
      concentration: plain_range(reference, members, at, :concentration),
    })
}

test "a member gives nothing where it was silent, and five others have to" {
  (reference, whole) = (Plan {}, List.filled_by(5, seed => Plan { seed }))
  patchy = [Plan { seed: 9, outages: [Outage { from: 3000, to: 6000 }] }]
  expect band_of(reference, whole + patchy).points[110..190]
    == band_of(reference, whole).points[110..190]
  expect band_of(reference, whole[1..] + patchy) fails error.Error { status: 409, .. }
}
