// Stretches a passed batch onto the reference, to find what it gives the band at each point.
import ./likeness
import ./matching
import ./profiles { Profile }
import ./sensors { Conditions, Reading }
import ./spots
import ./warping { Pair }

// The batch's moment that's like a point of the reference. One that's in a lapse or beside it is
// only an estimate.
pub data Given { moment: Reading, is_estimate: Bool }

// There's none where the batch was silent.
pub fn onto(batch: Profile, reference: Profile) -> List<Given?> {
  (points, gaps) = (batch.points, profiles.gaps(batch.points, batch.seconds))
  (silence_threshold, lapse_threshold) =
    (reference.silence_threshold(), batch.lapse_threshold(reference))

  // What's taken from a point at the edge of a silence or a lapse is only an estimate.
  is_edge = List.filled_by(points.size, at => {
    is_near_silence(gaps, at, silence_threshold) or is_beside_lapse(gaps, at, lapse_threshold)
  })

  path = matching.pairs_in_segments(batch, reference.points, lapse_threshold)
  counterparts = counterparts_of(path, points.size, reference.points.size)
  is_near_lapse = near_lapses(reference)
  List.filled_by(reference.points.size, at => {
    target = reference.points[at].conditions
    match counterparts[at] {
      :gap(next) if gaps[next] > silence_threshold => none
      :gap(next) => some(estimate_in_lapse(points, next, target))
      :points(span) if is_near_lapse[at] =>
        some(closest_around(points, is_edge, span, spread_seconds / 2, target))
      :points(span) => some(
        average_if_like(points, is_edge, span, target)
          else closest_around(points, is_edge, span, 0, target)
      )
    }
  })
}

// One of the two points beside a silence may be a stray, and the next be stretched to cover for it.
const points_near_silence = 3

fn is_near_silence(gaps: [Int], at: Int, silence_threshold: Int) -> Bool {
  (before, after) = (gaps[..at + 1], gaps[at + 1..])
  before.last_items(points_near_silence).any(gap => gap > silence_threshold)
    or after.first_items(points_near_silence).any(gap => gap > silence_threshold)
}

// A point beside a lapse shows just one side of its moment. But a pan that reports seldom has a
// lapse on both sides of every point, so those don't count.
fn is_beside_lapse(gaps: [Int], at: Int, lapse_threshold: Int) -> Bool {
  (gaps[at] > lapse_threshold) != (gaps[at + 1] > lapse_threshold)
}

// The batch's points from `first` to `last`. They're shared if one of them is matched with another
// point of the reference too.
data Span { first: Int, last: Int, is_shared: Bool }

// What the batch has at a point of the reference. If none of its points is matched there, that's
// the gap before its point `next`.
type Counterpart = points(Span) | gap(next: Int)

// One for each of the reference's points.
fn counterparts_of(path: [Pair], batch_size: Size, reference_size: Size) -> List<Counterpart> {
  var matches = List.filled(batch_size, 0)
  for pair in path { matches[pair.batch] += 1 }

  var all = List<Counterpart>()
  for pairs in path.chunks_by(pair => pair.reference) {
    (first, last) = (pairs[0].batch, pairs[pairs.size - 1].batch)
    all.grow_to(pairs[0].reference, :gap(first))
    all.push(:points(Span { first, last, is_shared: matches[first] > 1 or matches[last] > 1 }))
  }

  all.grow_to(reference_size, :gap(batch_size))
  all
}

// The moment that's most like the target, around the lapse before the point `next`.
fn estimate_in_lapse(points: [Reading], next: Int, target: Conditions) -> Given {
  (first, last) = (max(next - 1, 0), min(next, points.size - 1))
  spot = spots.nearest(points, first, last, target, likeness.distance_between)
  Given { moment: spot.reading(points), is_estimate: true }
}

// The average will do, unless it was read before or after the moment that's like the target.
fn average_if_like(points: [Reading], is_edge: [Bool], span: Span, target: Conditions) -> Given? {
  Span { first, last, is_shared } = span
  if is_shared { return none }
  average = profiles.average(points[first..last + 1])
  if not likeness.are_within(average.conditions, target, 100) { return none }
  Given { moment: average, is_estimate: is_edge[first..last + 1].has(true) }
}

// The moment that's most like the target, from `reach` seconds before the span to as long after it.
fn closest_around(
  points: [Reading],
  is_edge: [Bool],
  span: Span,
  reach: Int,
  target: Conditions,
) -> Given {
  Span { first, last, .. } = span
  from = points.partition_point(point => point.second < points[first].second - reach)
  to = points.partition_point(point => point.second <= points[last].second + reach)
  spot = spots.nearest(points, from, to - 1, target, likeness.distance_between)
  (before, after) = (min(first, spot.at) - 1, max(last, spot.at) + 1)
  Given {
    moment: spot.reading(points),
    is_estimate: before < 0 or after == points.size or is_edge[before..after + 1].has(true),
  }
}

// What a batch read during a lapse of the reference's has no good match, so the path spreads it
// over the points for up to this many seconds around.
const spread_seconds = 600

// Whether each of the reference's points is that close to one of its lapses.
fn near_lapses(reference: Profile) -> List<Bool> {
  (points, lapse_threshold) = (reference.points, reference.lapse_threshold(reference))
  gaps = profiles.gaps(points, reference.seconds)
  var edges = List<Int>()
  for at, point in points {
    if max(gaps[at], gaps[at + 1]) > lapse_threshold { edges.push(point.second) }
  }

  points.map(point => edges.any(edge => (point.second - edge).abs() <= spread_seconds))
}
