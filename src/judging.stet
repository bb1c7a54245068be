// Says which of a batch's sensors are to blame at each of its points. A sensor is *out* if it's
// outside the band where its point is matched, but that alone isn't enough to *blame* it. The match
// only has the reference's points to choose from, it spreads a wait over several of them, and a
// sensor that reads a little off pulls it to where another one looks out.
import ./band { Band, BandPoint, Range }
import ./likeness
import ./matching
import ./profiles { Profile }
import ./sensors { Amount, Conditions, Reading, Second, Sensor }
import ./spots

// `ranges` spans the band at the points of the reference that this one is matched with.
pub data Verdict { point: Reading, ranges: BandPoint, blamed: List<Sensor> }

// Judges the batch by its match with the reference as far as second `until`. It leaves out the
// points that come before the reference's first reading, or after its last.
pub fn verdicts(band: Band, batch: Profile, until: Second) -> List<Verdict> {
  matched = by_match(band, batch, until)
  places = places_on_course(band.course, matched)
  middle = band.course.map(point => point.middle())
  is_on_time = inside_on_time(band, middle, batch.points)
  all = List.filled_by(matched.size, at => {
    is_normal = places[at] is not none or is_on_time[at]
    blamed = if is_normal { [] } else { to_blame(band, middle, matched[at]) }
    Judged { matched: matched[at], place: places[at], blamed }
  })

  from = count_beyond(band, all, 0)
  to = all.size - count_beyond(band, all.reversed(), band.course.size - 1)
  all[from..max(from, to)].map(one => Verdict {
    point: one.matched.point,
    ranges: one.matched.ranges,
    blamed: one.blamed,
  })
}

// The point is matched with the band's course from position `first` to `last`.
data Matched { point: Reading, ranges: BandPoint, first: Int, last: Int }

// `place` is the position on the course at which the point is normal, if there is one.
data Judged { matched: Matched, place: Int?, blamed: List<Sensor> }

fn by_match(band: Band, batch: Profile, until: Second) -> List<Matched> {
  path = matching.pairs(batch, band.reference.profile, until)
  path.chunks_by(pair => pair.batch).map(pairs => {
    (from, to) = (pairs[0].reference, pairs[pairs.size - 1].reference)
    there = band.points[from..to + 1]

    // Where a batch hurried, one of its points stands for several of the reference's.
    ranges = BandPoint(there[0].reference_second, sensor => Range {
      low: there.map(one => one.range(sensor).low).min() else panic("it's matched"),
      high: there.map(one => one.range(sensor).high).max() else panic("it's matched"),
    })

    (first, last) = band.on_course(from, to)
    Matched { point: batch.points[pairs[0].batch], ranges, first, last }
  })
}

// A point that's inside the band where it's matched, at this position on the course.
data Anchor { conditions: Conditions, place: Int }

// Where on the course each point is normal, if it is anywhere. An anchor has its own place, and the
// other points have to find one between the anchors around them.
fn places_on_course(course: [BandPoint], all: [Matched]) -> List<Int?> {
  margin = margin_of(all)
  anchors = all.map(one => as_anchor(course, one))
  var places = List<Int?>()
  for run in anchors.chunks_by(anchor => anchor is none) {
    (from, to) = (places.size, places.size + run.size)
    if run[0] is none {
      (before, after) = (anchors.get(from - 1) else none, anchors.get(to) else none)
      places.append(places_between(course, all[from..to], before, after, margin))
    } else {
      places.append(run.map(anchor => anchor?.place))
    }
  }

  places
}

fn as_anchor(course: [BandPoint], matched: Matched) -> Anchor? {
  Matched { point, first, last, .. } = matched
  into = try course[first..last + 1].find_where(there => there.holds(point.conditions))
  Anchor { conditions: point.conditions, place: first + into }
}

// Each point of the run takes the first step that it's on, so long as they stay in order. One
// that's on none may still be waiting at an anchor.
fn places_between(
  course: [BandPoint],
  run: [Matched],
  before: Anchor?,
  after: Anchor?,
  margin: Int,
) -> List<Int?> {
  var from = before?.last_out_before(course) else 0
  to = after?.first_out_after(course) else course.size - 1
  run.map(one => {
    here = one.point.conditions
    step = first_step_with(here, course, from, to, margin)
    from = step else from
    step else place_of_wait(here, before) else place_of_wait(here, after)
  })
}

// An anchor could be wherever it stays inside the band, so these two bound the points beside it.
fn Anchor.last_out_before(self, course: [BandPoint]) -> Int? {
  course[..@place].find_last_where(there => not there.holds(@conditions))
}

fn Anchor.first_out_after(self, course: [BandPoint]) -> Int? {
  @place + try course[@place..].find_where(there => not there.holds(@conditions))
}

// A batch that waits is as normal as it was when it stopped, and as it is when it goes on.
fn place_of_wait(conditions: Conditions, neighbor: Anchor?) -> Int? {
  anchor = try neighbor
  if likeness.are_within(conditions, anchor.conditions, least_margin) { anchor.place } else { none }
}

// It allows for rounding, and for a corner between two points. It's in hundredths of a tolerance.
const least_margin = 15

// Readings scatter by about this many hundredths of a tolerance, even if their sensors are right.
const noise = 10

// How far from the good batches' values a point may be, away from where it's matched. That's as far
// as this batch's sensors seem to be off, up to a tolerance. If every batch had all of that, a
// small fault in one whose sensors are right would pass for a change of speed.
fn margin_of(all: [Matched]) -> Int {
  offsets = all.filter_map(one => offset_of(one)).sorted()

  // The match makes up for much of an offset, so more is there than shows.
  shown = offsets.get(offsets.size / 2) else return least_margin
  min(least_margin + 4 * max(shown - noise, 0), 100)
}

// How far the point's worst sensor is from the good batches' values, which lie a tolerance inside
// the band's edges. A point that has a sensor out says nothing about the pan's usual offset.
fn offset_of(matched: Matched) -> Int? {
  Matched { point, ranges, .. } = matched
  if not ranges.holds(point.conditions) { return none }
  var offset = 0
  for sensor in Sensor.all {
    (range, value) = (ranges.range(sensor), Amount(point.conditions.value(sensor)))
    offset = max(offset, 100 - sensor.in_tolerances(min(value - range.low, range.high - value)))
  }

  offset
}

// A step runs from its own position on the course to the next.
fn first_step_with(
  conditions: Conditions,
  course: [BandPoint],
  from: Int,
  to: Int,
  margin: Int,
) -> Int? {
  for step in from..to {
    if is_on_step(conditions, course[step], course[step + 1], margin) { return step }
  }

  none
}

// Whether some spot between two points has every sensor within the margin of the good batches.
fn is_on_step(conditions: Conditions, from: BandPoint, to: BandPoint, margin: Int) -> Bool {
  // This rules out most steps, and is quick to see.
  for sensor in Sensor.all {
    (a, b, value) = (from.range(sensor), to.range(sensor), conditions.value(sensor))
    if value < min(a.low, b.low) or value > max(a.high, b.high) { return false }
  }

  // Each edge of each range may rule out the start of the step or its end. What's left runs from
  // `earliest` to `latest`, which are shares of the way along it.
  var earliest = 0.0, latest = 1.0
  for sensor in Sensor.all {
    (a, b, value) = (from.range(sensor), to.range(sensor), Amount(conditions.value(sensor)))

    // An edge is a whole tolerance from the good batches' values, and the margin is only part of
    // that. So the value has to stay this far inside it.
    inset = Amount.units(sensor.tolerance.units * (100 - margin) / 100)

    // A clearance is how much further inside an edge the value is than it has to be. It changes
    // evenly along the step, and rules out the part where it's negative.
    low_clearance = (value - a.low - inset, value - b.low - inset)
    high_clearance = (a.high - value - inset, b.high - value - inset)
    for (start, end) in [low_clearance, high_clearance] {
      if start < 0 and end < 0 { return false }
      if start < 0 { earliest = max(earliest, F64(start) / F64(start - end)) }
      if end < 0 { latest = min(latest, F64(start) / F64(start - end)) }
    }
  }

  earliest <= latest
}

// A batch that's outside the band at its own seconds for this long has lost or gained time.
const off_time_seconds = 300

// Whether each point is inside the band at its own second, in a batch that has been on time so far.
// In one that's late, a sensor that reads high could put it back inside by chance.
fn inside_on_time(band: Band, middle: [Reading], points: [Reading]) -> List<Bool> {
  var is_inside = List.filled(points.size, false), outside_since: Int? = none
  for at, point in points {
    own = spots.at_second(middle, point.second) else continue
    is_inside[at] = band.at(own).holds(point.conditions)
    outside_since = if is_inside[at] { none } else { outside_since else point.second }
    if outside_since is some(since) and point.second - since >= off_time_seconds { break }
  }

  is_inside
}

// The sensors to blame for a point that isn't normal.
fn to_blame(band: Band, middle: [Reading], matched: Matched) -> List<Sensor> {
  Matched { point, ranges, first, last } = matched
  out = ranges.sensors_out(point.conditions)
  if out.size < 2 { return out }

  // One sensor may be at fault, and another only be out for having been read between two points.
  spot = spots.nearest(middle, first, last, point.conditions, likeness.distance_of_best_two)
  out.filter(sensor => band.at(spot).sensors_out(point.conditions).has(sensor))
}

// How many of these points, which run inward from one end of the batch, are beyond the position
// `end` of the course.
fn count_beyond(band: Band, inward: [Judged], end: Int) -> Int {
  count = max(count_piled_up(inward, end), count_unplaceable(band.course, inward, end))

  // A pan that reports more often than the reference always has a few points at the end.
  innermost = inward.get(count) else inward[inward.size - 1]
  seconds = (innermost.matched.point.second - inward[0].matched.point.second).abs()
  if seconds < band.reference.profile.usual_gap() { 0 } else { count }
}

// The match piles up the points that are beyond the end, together with the one that belongs there.
fn count_piled_up(inward: [Judged], end: Int) -> Int {
  piled =
    inward.find_where(one => not (one.matched.first <= end <= one.matched.last)) else inward.size
  max(piled - 1, 0)
}

// A batch that's read seldom may be last seen this far from the end of the course.
const end_seconds = 300

// The match can't place a point that has two sensors to blame, and may put it further in. So the
// points outside the first one that has a place are beyond the end too, if that one is near it.
fn count_unplaceable(course: [BandPoint], inward: [Judged], end: Int) -> Int {
  count = inward.find_where(one => one.place is not none) else inward.size
  place = inward.get(count)?.place else inward[inward.size - 1].matched.first
  is_near_end = (course[place].reference_second - course[end].reference_second).abs() <= end_seconds
  if is_near_end and inward[..count].any(one => one.blamed.size > 1) { count } else { 0 }
}
