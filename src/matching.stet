// Pairs a batch's points with the reference's, passing over the times when the batch was silent.
// Otherwise the readings on either side of a silence would be stretched across it, as if the pan
// had stood still and then jumped.
import ./profiles { Profile }
import ./sensors { Reading, Second, max_seconds }
import ./warping { Pair }

// Each of the batch's points is in a pair, but some of the reference's may be in none. For an
// unfinished batch, `until` is the second that it has reached, and the rest of the reference is
// left out.
pub fn pairs(batch: Profile, reference: Profile, until: Second = max_seconds) -> List<Pair> {
  require reference.points[0].second <= until
  claim every pair in result {
    0 <= pair.batch < batch.points.size
      and 0 <= pair.reference < reference.points.size
      and reference.points[pair.reference].second <= until
  }

  claim every at in 1..result.size {
    result[at - 1].batch <= result[at].batch and result[at - 1].reference <= result[at].reference
  }

  size = reference.points.find_where(point => point.second > until) else reference.points.size
  kept = outside_silences(batch, reference.points[..size], reference.allowed_gap())
  warping.best_path(batch.points, kept.map(at => reference.points[at]))
    .map(pair => Pair { ..pair, reference: kept[pair.reference] })
}

// How far along the reference an unfinished batch has come, which is the second of one of its
// points.
pub fn reached(batch: Profile, reference: Profile) -> Second {
  claim reference.points[0].second <= result <= reference.seconds

  kept = outside_silences(batch, reference.points, reference.allowed_gap())
    .map(at => reference.points[at])
  kept[warping.best_end(batch.points, kept)].second
}

// The positions of the reference's points that don't fall in one of the batch's silences.
fn outside_silences(batch: Profile, reference: [Reading], allowed: Int) -> List<Int> {
  claim every at in result { 0 <= at < reference.size }
  claim result.is_sorted()

  size = reference.size
  var is_silent = List.filled(size, false)
  if profiles.longest_gap(batch.points, batch.seconds) > allowed {
    // A silence lies between the places of the points on its two sides.
    places = [-1] + warping.best_places(batch.points, reference) + [size]
    for at, gap in profiles.gaps(batch.points, batch.seconds) {
      if gap <= allowed { continue }
      for inside in places[at] + 1..places[at + 1] { is_silent[inside] = true }
    }
  }

  var kept = List<Int>()
  for at in 0..size {
    if not is_silent[at] { kept.push(at) }
  }

  kept
}
