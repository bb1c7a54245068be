// Says which of a batch's sensors were out of the band at each of its points. The match alone can't
// tell. It only has the reference's points to choose from, it spreads a wait over several of them,
// and a sensor that reads a little off pulls it to where another one looks out.
import ./band { Band, BandPoint, Range }
import ./course
import ./matching
import ./profiles { Profile }
import ./sensors { Amount, Conditions, Reading, Second, Sensor }

// `normal` spans the band at the points of the reference that this one is matched with.
pub data Verdict { point: Reading, normal: BandPoint, out: List<Sensor> }

// It's matched with the band's course from position `first` to `last`.
data Matched { verdict: Verdict, first: Int, last: Int }

// Judges the batch by its match with the reference as far as second `until`. It leaves out the
// points that come before the reference's first reading, or after its last.
pub fn verdicts(band: Band, batch: Profile, until: Second) -> List<Verdict> {
  var all = by_match(band, batch, until)
  places = places_on_course(band.course, all)
  middle = band.course.map(point => point.middle())
  is_on_time = inside_on_time(band, middle, batch.points)
  for at, place in places {
    is_normal = place is not none or is_on_time[at]
    all[at].verdict.out = if is_normal { [] } else { still_out(band, middle, all[at]) }
  }

  from = count_beyond(band, all, places, 0)
  to = all.size - count_beyond(band, all.reversed(), places.reversed(), band.course.size - 1)
  all[from..max(from, to)].map(one => one.verdict)
}

fn by_match(band: Band, batch: Profile, until: Second) -> List<Matched> {
  path = matching.pairs(batch, band.reference.profile, until)
  path.chunks_by(pair => pair.batch).map(pairs => {
    point = batch.points[pairs[0].batch]
    there = band.points[pairs[0].reference..pairs[pairs.size - 1].reference + 1]

    // Where a batch hurried, one of its points stands for several of the reference's.
    normal = BandPoint(there[0].reference_second, sensor => Range {
      low: there.map(one => one.range(sensor).low).min() else panic("it's matched"),
      high: there.map(one => one.range(sensor).high).max() else panic("it's matched"),
    })

    (first, last) = band.on_course(pairs[0].reference, pairs[pairs.size - 1].reference)
    Matched {
      verdict: Verdict { point, normal, out: normal.sensors_out(point.conditions) },
      first,
      last,
    }
  })
}

// Where on the band's course each point is normal, if it is anywhere. A point that's inside the
// band where it's matched has that place. Each of the others may be anywhere between the two such
// places around it, so long as they stay in order.
fn places_on_course(band: [BandPoint], all: [Matched]) -> List<Int?> {
  margin = margin_of(all)
  conditions = all.map(one => one.verdict.point.conditions)
  inside = List.filled_by(all.size, at => {
    Matched { first, last, .. } = all[at]
    band[first..last + 1].find_where(there => there.holds(conditions[at])).map(i => first + i)
  })

  var places = copy inside, from = 0
  for at, here in conditions {
    if inside[at] is not none { continue }

    // The points around it could be wherever they stay inside the band.
    if at > 0 and inside[at - 1] is some(place) {
      from = band[..place].find_last_where(there => not there.holds(conditions[at - 1])) else 0
    }

    var to = band.size - 1
    next = inside[at..].find_where(place => place is not none).map(i => at + i)
    if next is some(later) and inside[later] is some(place) {
      to = band[place..].find_where(there => not there.holds(conditions[later])).map(i => place + i)
        else to
    }

    for step in from..to {
      if is_on_step(here, band[step], band[step + 1], margin) {
        (places[at], from) = (step, step)
        break
      }
    }

    // A batch that waits is as normal as it was when it stopped, and as it is when it goes on.
    for other in [inside[..at].find_last_where(place => place is not none), next] {
      if places[at] is none
          and other is some(i)
          and sensors.differences(here, conditions[i]).all(one => one <= least_margin) {
        places[at] = inside[i]
      }
    }
  }

  places
}

// It allows for rounding, and for a corner between two points. It's in hundredths of a tolerance.
const least_margin = 15

// Readings scatter by about this many hundredths of a tolerance, even if their sensors are right.
const noise = 10

// How far from the good batches' values a point may be, away from where it's matched. That's as far
// as this batch's sensors seem to be off, up to a tolerance. If every batch had all of that, a
// small fault in one whose sensors are right would pass for a change of speed.
fn margin_of(all: [Matched]) -> Int {
  var offsets = List<Int>()
  for Matched { verdict, .. } in all {
    if not verdict.out.is_empty() { continue }
    room = Sensor.all.map(sensor => {
      (range, value) =
        (verdict.normal.range(sensor), Amount(verdict.point.conditions.value(sensor)))
      sensor.in_tolerances(min(value - range.low, range.high - value))
    })

    offsets.push(max(100 - (room.min() else panic("there are sensors")), 0))
  }

  // The match makes up for much of an offset, so more is there than shows.
  shown = offsets.sorted().get(offsets.size / 2) else return least_margin
  min(least_margin + 4 * max(shown - noise, 0), 100)
}

// Whether some spot between two points has every sensor within the margin of the good batches.
fn is_on_step(conditions: Conditions, from: BandPoint, to: BandPoint, margin: Int) -> Bool {
  // This rules out most steps, and is quick to see.
  for sensor in Sensor.all {
    (a, b, value) = (from.range(sensor), to.range(sensor), conditions.value(sensor))
    if value < min(a.low, b.low) or value > max(a.high, b.high) { return false }
  }

  // These are shares of the way along the step.
  var earliest = 0.0, latest = 1.0
  for sensor in Sensor.all {
    (a, b, value) = (from.range(sensor), to.range(sensor), Amount(conditions.value(sensor)))
    unused = Amount.units(sensor.tolerance.units * (100 - margin) / 100)
    for rooms in [(value - a.low, value - b.low), (a.high - value, b.high - value)] {
      (start, end) = (rooms.0 - unused, rooms.1 - unused)
      if start < 0 and end < 0 { return false }
      if start < 0 { earliest = max(earliest, F64(start) / F64(start - end)) }
      if end < 0 { latest = min(latest, F64(start) / F64(start - end)) }
    }
  }

  earliest <= latest
}

// A batch that's outside the band at its own seconds for this long has lost or gained time.
const off_time_seconds = 300

// Whether each point is inside the band at its own second, in a batch that has been on time so far.
// In one that's late, a sensor that reads high could put it back inside by chance.
fn inside_on_time(band: Band, middle: [Reading], points: [Reading]) -> List<Bool> {
  var is_inside = List.filled(points.size, false), outside_since: Int? = none
  for at, point in points {
    own = course.at_second(middle, point.second) else continue
    is_inside[at] = band.at(own).holds(point.conditions)
    outside_since = if is_inside[at] { none } else { outside_since else point.second }
    if outside_since is some(since) and point.second - since >= off_time_seconds { break }
  }

  is_inside
}

// The sensors to blame for a point that has no place on the course.
fn still_out(band: Band, middle: [Reading], matched: Matched) -> List<Sensor> {
  Verdict { point, out, .. } = matched.verdict
  if out.size < 2 { return out }

  // One sensor may be at fault, and another only be out for having been read between two points.
  spot = course.nearest(middle, matched.first, matched.last, point.conditions, distance_of_best_two)
  out.filter(sensor => band.at(spot).sensors_out(point.conditions).has(sensor))
}

fn distance_of_best_two(a: Conditions, b: Conditions) -> Int {
  differences = sensors.differences(a, b)
  differences.sum() - (differences.max() else panic("there are sensors"))
}

// A batch that's read seldom may be last seen this far from the end of the course.
const end_seconds = 300

// How many of these points, which run inward from one end of the batch, are beyond the position
// `end` of the course.
fn count_beyond(band: Band, all: [Matched], places: [Int?], end: Int) -> Int {
  // The match piles them up there, with the one that belongs.
  piled = all.find_where(one => not (one.first <= end <= one.last)) else all.size
  var count = max(piled - 1, 0)

  // But it can't place a point that has two sensors out, and may put those further in.
  unplaced = places.find_where(place => place is not none) else all.size
  inner = min(unplaced, all.size - 1)
  from_end = band.course[places[inner] else all[inner].first].reference_second
    - band.course[end].reference_second
  if from_end.abs() <= end_seconds and all[..unplaced].any(one => one.verdict.out.size > 1) {
    count = max(count, unplaced)
  }

  // A pan that reports more often than the reference always has a few points at the end.
  seconds = all[min(count, all.size - 1)].verdict.point.second - all[0].verdict.point.second
  if seconds.abs() < band.reference.profile.usual_gap() { 0 } else { count }
}
