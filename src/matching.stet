// Pairs a batch's points with the reference's, passing over the times when the batch was silent.
// Otherwise the readings on either side of a silence would be stretched across it, as if the pan
// had stood still and then jumped. The band passes over every lapse in the same way.
import ./open_end
import ./placing
import ./profiles { Profile }
import ./sensors { Reading, Second, max_seconds }
import ./warping { Pair }

// Each of the batch's points is in a pair, but some of the reference's may be in none. For an
// unfinished batch, `until` is the second that it has reached, and the rest of the reference is
// left out.
pub fn pairs(batch: Profile, reference: Profile, until: Second = max_seconds) -> List<Pair> {
  require reference.points[0].second <= until
  claim every pair in result {
    0 <= pair.batch < batch.points.size
      and 0 <= pair.reference < reference.points.size
      and reference.points[pair.reference].second <= until
  }

  claim goes_forward(result)

  size = reference.points.find_where(point => point.second > until) else reference.points.size
  pairs_in_segments(batch, reference.points[..size], reference.silence_threshold())
}

spec fn goes_forward(path: [Pair]) -> Bool {
  path.size > 0 and every at in 1..path.size { comes_no_later(path[at - 1], path[at]) }
}

spec fn comes_no_later(a: Pair, b: Pair) -> Bool {
  a.batch <= b.batch and a.reference <= b.reference
}

// Cuts the batch at each gap of over `threshold` seconds, and pairs each segment with its own part
// of the reference.
pub fn pairs_in_segments(batch: Profile, reference: [Reading], threshold: Int) -> List<Pair> {
  require not reference.is_empty()
  claim every pair in result {
    0 <= pair.batch < batch.points.size and 0 <= pair.reference < reference.size
  }

  claim goes_forward(result)

  var all = List<Pair>()
  found = segments(batch, reference, threshold)
  for at, Segment { first, last } in found {
    invariant if at == 0 {
      all.is_empty()
    } else {
      goes_forward(all) and all[all.size - 1] == found[at - 1].last
    }

    path = warping.best_path(
      batch.points[first.batch..last.batch + 1],
      reference[first.reference..last.reference + 1],
    )

    all.append(path.map(pair => Pair {
      batch: first.batch + pair.batch,
      reference: first.reference + pair.reference,
    }))
  }

  all
}

// How far along the reference an unfinished batch has come, which is the second of one of its
// points.
pub fn reached(batch: Profile, reference: Profile) -> Second {
  claim reference.points[0].second <= result <= reference.seconds

  kept = segments(batch, reference.points, reference.silence_threshold())
    .flat_map(one => copy reference.points[one.first.reference..one.last.reference + 1])
  kept[open_end.best_end(batch.points, kept)].second
}

// Some of the batch's points in a row, and the part of the reference that they cover.
data Segment { first: Pair, last: Pair }

spec fn are_in_order(all: [Segment]) -> Bool {
  all.size > 0 and every at in 1..all.size { comes_no_later(all[at - 1].last, all[at].first) }
}

// A segment ends at a cut that passes over some of the reference's points. The batch starts and
// ends with the reference, unless it's cut there too.
fn segments(batch: Profile, reference: [Reading], threshold: Int) -> List<Segment> {
  claim are_in_order(result)

  is_cut = profiles.gaps(batch.points, batch.seconds).map(gap => gap > threshold)
  start = Pair { batch: 0, reference: 0 }
  end = Pair { batch: batch.points.size - 1, reference: reference.size - 1 }
  if not is_cut.has(true) { return [Segment { first: start, last: end }] }

  var all = joined(between_cuts(batch.points, is_cut, reference))
  if not is_cut[0] { all[0].first = start }
  if not is_cut[batch.points.size] { all[all.size - 1].last = end }
  all
}

// Each run of points from one cut to the next. `is_cut` says whether there's one before each point.
fn between_cuts(points: [Reading], is_cut: [Bool], reference: [Reading]) -> List<Segment> {
  require not points.is_empty()
  claim are_in_order(result)

  places = placing.best_places(points, reference)
  var runs = List<Segment>(), from = 0
  for to in 1..points.size + 1 {
    invariant if runs.last() is some(run) {
      are_in_order(runs) and run.last.batch < from and run.last.reference <= places[from - 1]
    }

    if to < points.size and not is_cut[to] { continue }
    (run, placed) = (points[from..to], places[from..to])
    runs.push(Segment {
      first: Pair { batch: from, reference: place_of_edge(run, placed, reference, 0) },
      last: Pair { batch: to - 1, reference: place_of_edge(run, placed, reference, run.size - 1) },
    })

    from = to
  }

  runs
}

// A cut that holds none of the reference's points doesn't part anything.
fn joined(runs: [Segment]) -> List<Segment> {
  proved require are_in_order(runs)
  claim are_in_order(result)

  var all: List<Segment> = [runs[0]]
  for at in 1..runs.size {
    if runs[at].first.reference > runs[at - 1].last.reference + 1 {
      all.push(runs[at])
    } else {
      all[all.size - 1].last = runs[at].last
    }
  }

  all
}

// A point that seems to have moved at over this many times the reference's speed is a stray.
const max_speed = 3

// Where the point at one edge of a run belongs. The cut leaves it free to match wherever it likes,
// so it only keeps its own place if a point further in bears that out.
fn place_of_edge(run: [Reading], places: [Int], reference: [Reading], edge: Int) -> Int {
  claim if places.is_sorted() { places[0] <= result <= places[places.size - 1] }

  // A stray can drag one neighbor along, but not two. A short run is judged by its middle, and if
  // that's two points, by the one that's closer to being on time.
  witness = if run.size > 5 {
    if edge == 0 { 2 } else { edge - 2 }
  } else {
    [(run.size - 1) / 2, run.size / 2].min_by(
      at => (run[at].second - reference[places[at]].second).abs()
    ) else panic("there are two")
  }

  (own, known) = (places[edge], places[witness])
  elapsed = run[edge].second - run[witness].second
  moved = reference[own].second - reference[known].second
  if moved.abs() <= max_speed * elapsed.abs() { return own }

  expected = reference[known].second + elapsed
  (from, to) = (min(own, known), max(own, known))
  from
    + (reference[from..to + 1].find_min_by(point => (point.second - expected).abs())
      else panic("it has a point"))
}
