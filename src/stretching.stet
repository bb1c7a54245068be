// Stretches a passed batch onto the reference, to find what it gives the band at each point.
import ./course
import ./matching
import ./profiles { Profile }
import ./sensors { Conditions, Reading }
import ./warping

// The batch's moment that's like a point of the reference. One that's in a gap or beside it is only
// an estimate.
pub data Given { moment: Reading, is_estimate: Bool }

// There's none where the batch was silent.
pub fn onto(batch: Profile, reference: Profile) -> List<Given?> {
  points = batch.points
  gaps = profiles.gaps(points, batch.seconds)
  (silence, allowed) = (reference.allowed_gap(), longest_step(batch, reference))

  // One of the two points beside a silence may be a stray, and the next be stretched to cover for
  // it. A point beside a gap shows just one side of its moment, but a pan that reports seldom has a
  // gap on both sides of every point.
  is_edge = List.filled_by(points.size, at => {
    gaps[max(at - 2, 0)..min(at + 4, gaps.size)].any(gap => gap > silence)
      or (gaps[at] > allowed) != (gaps[at + 1] > allowed)
  })

  path = matching.pairs_around_gaps(batch, reference.points, allowed)
  is_near_gap = near_gaps(reference)
  var matches = List.filled(points.size, 0)
  for pair in path { matches[pair.batch] += 1 }

  var next = 0
  List.filled_by(reference.points.size, at => {
    target = reference.points[at].conditions
    from = next
    while next < path.size and path[next].reference == at { next += 1 }
    if next == from {
      // No point was matched here, so it's in the gap before the next one that was.
      after = path.get(next)?.batch else points.size
      if gaps[after] > silence { return none }
      (first, last) = (max(after - 1, 0), min(after, points.size - 1))
      spot = course.nearest(points, first, last, target, warping.distance_between)
      return some(Given { moment: spot.reading(points), is_estimate: true })
    }

    // The average will do, unless it was read before or after the moment that's like the target.
    (first, last) = (path[from].batch, path[next - 1].batch)
    average = profiles.average(points[first..last + 1])
    if matches[first] == 1
        and matches[last] == 1
        and not is_near_gap[at]
        and sensors.differences(average.conditions, target).all(one => one <= 100) {
      return some(Given { moment: average, is_estimate: is_edge[first..last + 1].has(true) })
    }

    reach = if is_near_gap[at] { spread_seconds / 2 } else { 0 }
    some(closest_around(points, is_edge, first, last, reach, target))
  })
}

// A longer time between the batch's points is a gap. It has missed a reading, or it goes 90 seconds
// without one and twice as long as the reference does.
fn longest_step(batch: Profile, reference: Profile) -> Int {
  shortest_gap = min(2 * batch.usual_gap(), max(90, 2 * reference.usual_gap()))
  min(shortest_gap - 1, reference.allowed_gap())
}

// What a batch read during a gap of the reference's has no good match, so the path spreads it over
// the points for up to this many seconds around.
const spread_seconds = 600

// Whether each of the reference's points is that close to one of its gaps.
fn near_gaps(reference: Profile) -> List<Bool> {
  (points, allowed) = (reference.points, longest_step(reference, reference))
  gaps = profiles.gaps(points, reference.seconds)
  var edges = List<Int>()
  for at, point in points {
    if max(gaps[at], gaps[at + 1]) > allowed { edges.push(point.second) }
  }

  points.map(point => edges.any(edge => (point.second - edge).abs() <= spread_seconds))
}

// The moment that's most like the target, from `reach` seconds before the point `first` to as long
// after the point `last`.
fn closest_around(
  points: [Reading],
  is_edge: [Bool],
  first: Int,
  last: Int,
  reach: Int,
  target: Conditions,
) -> Given {
  from = points.partition_point(point => point.second < points[first].second - reach)
  to = points.partition_point(point => point.second <= points[last].second + reach)
  spot = course.nearest(points, from, to - 1, target, warping.distance_between)
  (before, after) = (min(first, spot.at) - 1, max(last, spot.at) + 1)
  Given {
    moment: spot.reading(points),
    is_estimate: before < 0 or after == points.size or is_edge[before..after + 1].has(true),
  }
}
