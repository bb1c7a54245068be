// Pairs a batch's points with the reference's, passing over the times when the batch was silent.
// Otherwise the readings on either side of a silence would be stretched across it, as if the pan
// had stood still and then jumped. The band passes over every lapse in the same way.
import ./open_end
import ./placing
import ./profiles { Profile }
import ./sensors { Reading, Second, max_seconds }
import ./warping { Pair }

// Each of the batch's points is in a pair, but some of the reference's may be in none. For an
// unfinished batch, `until` is the second that it has reached, and the rest of the reference is
// left out.
pub fn pairs(batch: Profile, reference: Profile, until: Second = max_seconds) -> List<Pair> {
  require reference.points[0].second <= until
  claim every pair in result {
    0 <= pair.batch < batch.points.size
      and 0 <= pair.reference < reference.points.size
      and reference.points[pair.reference].second <= until
  }

  claim goes_forward(result)

  size = reference.points.find_where(point => point.second > until) else reference.points.size
  pairs_in_segments(batch, reference.points[..size], reference.silence_threshold())
}

spec fn goes_forward(path: [Pair]) -> Bool {
  path.size > 0 and every at in 1..path.size { comes_no_later(path[at - 1], path[at]) }
}

spec fn comes_no_later(a: Pair, b: Pair) -> Bool {
  a.batch <= b.batch and a.reference <= b.reference
}

// Cuts the batch at each gap of over `threshold` seconds, and pairs the points between two cuts
// with their own part of the reference.
pub fn pairs_in_segments(batch: Profile, reference: [Reading], threshold: Int) -> List<Pair> {
  require not reference.is_empty()
  claim every pair in result {
    0 <= pair.batch < batch.points.size and 0 <= pair.reference < reference.size
  }

  claim goes_forward(result)

  var all = List<Pair>()
  found = sides(batch, reference, threshold)
  for at, Side { first, last } in found {
    invariant if at == 0 {
      all.is_empty()
    } else {
      goes_forward(all) and all[all.size - 1] == found[at - 1].last
    }

    path = warping.best_path(
      batch.points[first.batch..last.batch + 1],
      reference[first.reference..last.reference + 1],
    )

    all.append(path.map(pair => Pair {
      batch: first.batch + pair.batch,
      reference: first.reference + pair.reference,
    }))
  }

  all
}

// How far along the reference an unfinished batch has come, which is the second of one of its
// points.
pub fn reached(batch: Profile, reference: Profile) -> Second {
  claim reference.points[0].second <= result <= reference.seconds

  kept = sides(batch, reference.points, reference.silence_threshold())
    .flat_map(side => copy reference.points[side.first.reference..side.last.reference + 1])
  kept[open_end.best_end(batch.points, kept)].second
}

// A run of the batch's points between two cuts, and the part of the reference that it covers.
data Side { first: Pair, last: Pair }

fn sides(batch: Profile, reference: [Reading], threshold: Int) -> List<Side> {
  claim result.size > 0
  claim every at in 1..result.size { comes_no_later(result[at - 1].last, result[at].first) }

  points = batch.points
  is_cut = profiles.gaps(points, batch.seconds).map(gap => gap > threshold)
  end = Pair { batch: points.size - 1, reference: reference.size - 1 }
  var first = Pair { batch: 0, reference: 0 }
  if not is_cut.has(true) { return [Side { first, last: end }] }

  places = placing.best_places(points, reference)
  var all = List<Side>(), from = 0, last = first
  for to in 1..points.size + 1 {
    invariant if all.last() is some(side) { from > 0 and comes_no_later(side.last, first) }
    invariant if from > 0 {
      last.batch == from - 1 and last.reference <= places[from - 1]
    }

    if to < points.size and not is_cut[to] { continue }
    (run, placed) = (points[from..to], places[from..to])
    if is_cut[from] {
      next = Pair { batch: from, reference: place_of_edge(run, placed, reference, 0) }

      // A cut that holds none of the reference's points doesn't part anything.
      if from == 0 {
        first = next
      } else if next.reference > last.reference + 1 {
        all.push(Side { first, last })
        first = next
      }
    }

    last = Pair { batch: to - 1, reference: place_of_edge(run, placed, reference, run.size - 1) }
    from = to
  }

  all.push(Side { first, last: if is_cut[points.size] { last } else { end } })
  all
}

// A point that seems to have moved at over this many times the reference's speed is a stray.
const max_speed = 3

// Where the point at one edge of a side belongs. The cut leaves it free to match wherever it likes,
// so it only keeps its own place if a point further in bears that out.
fn place_of_edge(side: [Reading], places: [Int], reference: [Reading], edge: Int) -> Int {
  claim if places.is_sorted() { places[0] <= result <= places[places.size - 1] }

  // A stray can drag one neighbor along, but not two. A short side is judged by its middle, and if
  // that's two points, by the one that's closer to being on time.
  witness = if side.size > 5 {
    if edge == 0 { 2 } else { edge - 2 }
  } else {
    [(side.size - 1) / 2, side.size / 2].min_by(
      at => (side[at].second - reference[places[at]].second).abs()
    ) else panic("there are two")
  }

  (own, known) = (places[edge], places[witness])
  elapsed = side[edge].second - side[witness].second
  moved = reference[own].second - reference[known].second
  if moved.abs() <= max_speed * elapsed.abs() { return own }

  expected = reference[known].second + elapsed
  (from, to) = (min(own, known), max(own, known))
  from
    + (reference[from..to + 1].find_min_by(point => (point.second - expected).abs())
      else panic("it has a point"))
}
