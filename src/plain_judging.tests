// A plain version of judging.stet, with the rules as NOTES.md words them. It's given the band, and
// shares only the path with the real code, so it's for batches that have no silence.
import ./band { Band, BandPoint, Range }
import ./plain_spots { PlainSpot, plain_conditions, plain_spots, plain_tolerances, plain_value }
import ./profiles { Profile }
import ./sensors { Amount, Conditions, Reading, Sensor }
import ./warping

// `ranges` has one for each sensor.
pub data PlainVerdict { point: Reading, ranges: List<Range>, blamed: List<Sensor> }

// `stretch` is the positions on the course that it's matched with.
data Seen { second: Int, conditions: Conditions, ranges: List<Range>, stretch: List<Int> }

pub fn plain_verdicts(band: Band, batch: Profile, until: Int) -> List<PlainVerdict> {
  all = plain_match(band, batch, until)
  places = plain_places(band.course, all)
  on_time = plain_on_time(band.course, all)
  blamed = List.filled_by(all.size, at => {
    if places[at] is not none or on_time[at] { [] } else { plain_blame(band.course, all[at]) }
  })

  before = plain_beyond(band, all, places, blamed, 0)
  after =
    plain_beyond(band, all.reversed(), places.reversed(), blamed.reversed(), band.course.size - 1)
  positions(all.size)
    .filter(at => before <= at < all.size - after)
    .map(at => PlainVerdict { point: batch.points[at], ranges: all[at].ranges, blamed: blamed[at] })
}

fn positions(size: Size) -> List<Int> { List.filled_by(size, at => at) }

fn ranges_of(point: BandPoint) -> List<Range> { [point.level, point.vacuum, point.concentration] }

fn outside(ranges: [Range], conditions: Conditions) -> List<Sensor> {
  Sensor.all.filter(sensor => {
    not (ranges[Int(sensor)].low <= plain_value(conditions, sensor) <= ranges[Int(sensor)].high)
  })
}

fn ranges_at(course: [BandPoint], spot: PlainSpot) -> List<Range> {
  List.filled_by(3, sensor => Range {
    low: spot.amount(at => ranges_of(course[at])[sensor].low),
    high: spot.amount(at => ranges_of(course[at])[sensor].high),
  })
}

fn hundredths(sensor: Sensor, amount: Amount) -> Int {
  amount.units * 100 / plain_tolerances[Int(sensor)].units
}

fn apart(a: Conditions, b: Conditions) -> List<Int> {
  Sensor.all.map(
    sensor => hundredths(sensor, (plain_value(a, sensor) - plain_value(b, sensor)).abs())
  )
}

fn plain_match(band: Band, batch: Profile, until: Int) -> List<Seen> {
  path = warping.best_path(
    batch.points,
    band.reference.profile.points.filter(one => one.second <= until),
  )
  List.filled_by(batch.points.size, at => {
    matched = path.filter(pair => pair.batch == at).map(pair => pair.reference)
    ranges = List.filled_by(3, sensor => {
      each_one = matched.map(there => ranges_of(band.points[there])[sensor])
      Range {
        low: each_one.map(range => range.low).min() else panic("every point is matched"),
        high: each_one.map(range => range.high).max() else panic("every point is matched"),
      }
    })

    // It reaches up to the band's points on either side of the matched ones.
    after = band.points.get(matched[0] - 1)?.reference_second else -1
    before = band.points.get(matched[matched.size - 1] + 1)?.reference_second else 100_000
    stretch =
      positions(band.course.size).filter(i => after < band.course[i].reference_second < before)
    Seen {
      second: batch.points[at].second,
      conditions: batch.points[at].conditions,
      ranges,
      stretch,
    }
  })
}

// Where on the course each point is normal, if it is anywhere.
fn plain_places(course: [BandPoint], all: [Seen]) -> List<Int?> {
  matched = all.map(one => one.stretch.filter(place => fits(course[place], one)).min())
  margin = plain_margin(all)
  var places = copy matched, steps_taken = List<(Int, Int)>()
  for at, one in all {
    if matched[at] is not none { continue }

    // The normal points around it may be anywhere short of a place at which they're out.
    previous = positions(all.size).filter(i => i < at and matched[i] is not none).max()
    next = positions(all.size).filter(i => i > at and matched[i] is not none).min()
    var from = 0, to = course.size - 1
    if previous is some(i) and matched[i] is some(place) {
      from = place
      while from > 0 and fits(course[from], all[i]) { from -= 1 }
    }

    if next is some(i) and matched[i] is some(place) {
      to = place
      while to < course.size - 1 and fits(course[to], all[i]) { to += 1 }
    }

    // It can't be behind an earlier point that's between the same two.
    ahead_of = steps_taken.filter(((i, _)) => i > (previous else -1)).map(((_, step)) => step)
    places[at] = positions(course.size)
      .filter(step => from <= step < to and ahead_of.all(other => other <= step))
      .filter(step => is_near_step(course, step, one, margin))
      .min()
    if places[at] is some(step) { steps_taken.push((at, step)) }

    for neighbor in [previous, next] {
      i = neighbor else continue
      is_waiting = apart(one.conditions, all[i].conditions).all(difference => difference <= 15)
      if places[at] is none and is_waiting { places[at] = matched[i] }
    }
  }

  places
}

fn fits(there: BandPoint, one: Seen) -> Bool {
  outside(ranges_of(there), one.conditions).is_empty()
}

// The good batches' values are a tolerance inside the band's edges.
fn plain_margin(all: [Seen]) -> Int {
  offsets = all.filter(one => outside(one.ranges, one.conditions).is_empty()).map(one => {
    var worst = 0
    for sensor in Sensor.all {
      (range, value) = (one.ranges[Int(sensor)], plain_value(one.conditions, sensor))
      for edge in [range.low, range.high] {
        worst = max(worst, 100 - hundredths(sensor, (value - edge).abs()))
      }
    }

    worst
  })

  typical = if offsets.is_empty() { 0 } else { offsets.sorted()[offsets.size / 2] }
  if typical <= 10 { 15 } else { min(15 + 4 * (typical - 10), 100) }
}

// Whether the point is within the margin of the good batches somewhere from this place to the next.
// Each edge allows one stretch of the way, and those have to overlap. The shares are floats, as in
// the real code, so that stretches that only touch are rounded alike.
fn is_near_step(course: [BandPoint], step: Int, one: Seen, margin: Int) -> Bool {
  var starts: List<F64> = [0.0], ends: List<F64> = [1.0]
  for sensor in Sensor.all {
    (a, b) = (ranges_of(course[step])[Int(sensor)], ranges_of(course[step + 1])[Int(sensor)])
    value = plain_value(one.conditions, sensor)
    inset = Amount.units(plain_tolerances[Int(sensor)].units * (100 - margin) / 100)

    // The upper edge is turned upside down, so that the value has to be above both.
    for (first, last, height) in [
      (a.low + inset, b.low + inset, value),
      (inset - a.high, inset - b.high, -value),
    ] {
      if height >= first and height >= last { continue }
      if height < first and height < last { return false }
      crossing = F64(height - first) / F64(last - first)
      if height < first { starts.push(crossing) } else { ends.push(crossing) }
    }
  }

  starts.all(start => ends.all(end => start <= end))
}

// Whether each point is inside the band at its own second, with no five minutes outside before it.
fn plain_on_time(course: [BandPoint], all: [Seen]) -> List<Bool> {
  is_inside = all.map(one => is_inside_at_own_second(course, one))
  var on_time = List.filled(all.size, false)
  for at, one in all {
    on_time[at] = is_inside[at] == true
    for from in reverse 0..at + 1 {
      if is_inside[from] != false { break }
      if one.second - all[from].second >= 300 { return on_time }
    }
  }

  on_time
}

// It's none if the course doesn't reach that second.
fn is_inside_at_own_second(course: [BandPoint], one: Seen) -> Bool? {
  for at, there in course {
    part = one.second - there.reference_second
    parts = course.get(at + 1).map(next => next.reference_second - there.reference_second) else 1
    if 0 <= part < parts {
      return outside(ranges_at(course, PlainSpot { at, part, parts }), one.conditions).is_empty()
    }
  }

  none
}

// If several sensors are out, only those count that are also out where two agree best.
fn plain_blame(course: [BandPoint], one: Seen) -> List<Sensor> {
  out = outside(one.ranges, one.conditions)
  if out.size <= 1 { return out }
  middles = course.map(there => plain_conditions(sensor => {
    range = ranges_of(there)[Int(sensor)]
    (range.low + range.high).div(2, :half_even)
  }))

  spots = plain_spots(middles, one.stretch[0], one.stretch[one.stretch.size - 1], one.conditions)
  best = spots.min_by(spot => apart(spot.conditions(middles), one.conditions).sorted()[..2].sum())
    else panic("every point is matched")
  out.filter(sensor => outside(ranges_at(course, best), one.conditions).has(sensor))
}

// How many of these points, from the outermost inward, go unjudged at this end of the course.
fn plain_beyond(band: Band, all: [Seen], places: [Int?], blamed: [List<Sensor>], end: Int) -> Int {
  reference = band.reference.profile.points
  gaps = List.filled_by(reference.size - 1, at => reference[at + 1].second - reference[at].second)
  median_gap = if gaps.is_empty() { 0 } else { gaps.sorted()[(gaps.size - 1) / 2] }

  // Each count is tried, from the largest down.
  for count in reverse 1..all.size + 1 {
    inner = min(count, all.size - 1)
    are_piled = count < all.size and all[..count + 1].all(one => one.stretch.has(end))
    inner_second = band.course[places[inner] else all[inner].stretch[0]].reference_second
    are_lost = places[..count].all(place => place is none)
      and (count == all.size or places[count] is not none)
      and (inner_second - band.course[end].reference_second).abs() <= 300
      and blamed[..count].any(sensors => sensors.size >= 2)
    if (are_piled or are_lost) and (all[inner].second - all[0].second).abs() >= median_gap {
      return count
    }
  }

  0
}
