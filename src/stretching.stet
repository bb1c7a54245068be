// Stretches a passed batch onto the reference, to find what it gives the band at each point.
import ./matching
import ./profiles { Profile }
import ./sensors { Reading }

// The batch's moment that's like a point of the reference. One that's beside a silence is only an
// estimate.
pub data Given { moment: Reading, is_estimate: Bool }

// There's none where the batch was silent.
pub fn onto(batch: Profile, reference: Profile) -> List<Given?> {
  points = batch.points
  gaps = profiles.gaps(points, batch.seconds)
  silence = reference.allowed_gap()

  // One of the two points beside a silence may be a stray, and the next be stretched to cover for
  // it.
  is_edge = List.filled_by(points.size, at => {
    gaps[max(at - 2, 0)..min(at + 4, gaps.size)].any(gap => gap > silence)
  })

  var history = List.filled_by<Given?>(reference.points.size, _ => none)
  for pairs in matching.pairs(batch, reference).chunks_by(pair => pair.reference) {
    (first, last) = (pairs[0].batch, pairs[pairs.size - 1].batch)
    history[pairs[0].reference] = Given {
      moment: profiles.average(points[first..last + 1]),
      is_estimate: is_edge[first..last + 1].has(true),
    }
  }

  history
}
