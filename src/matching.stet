// Pairs a batch's points with the reference's, passing over the times when the batch was silent.
// Otherwise the readings on either side of a silence would be stretched across it, as if the pan
// had stood still and then jumped.
import ./profiles { Profile }
import ./sensors { Second }
import ./warping { Pair }

// Each of the batch's points is in a pair, but some of the reference's may be in none.
pub fn pairs(batch: Profile, reference: Profile) -> List<Pair> {
  claim every pair in result {
    0 <= pair.batch < batch.points.size and 0 <= pair.reference < reference.points.size
  }

  claim every at in 1..result.size {
    result[at - 1].batch <= result[at].batch and result[at - 1].reference <= result[at].reference
  }

  kept = outside_silences(batch, reference)
  warping.best_path(batch.points, kept.map(at => reference.points[at]))
    .map(pair => Pair { ..pair, reference: kept[pair.reference] })
}

// How far along the reference an unfinished batch has come, which is the second of one of its
// points.
pub fn reached(batch: Profile, reference: Profile) -> Second {
  claim reference.points[0].second <= result <= reference.seconds

  kept = outside_silences(batch, reference).map(at => reference.points[at])
  kept[warping.best_end(batch.points, kept)].second
}

// The positions of the reference's points that don't fall in one of the batch's silences.
fn outside_silences(batch: Profile, reference: Profile) -> List<Int> {
  claim every at in result { 0 <= at < reference.points.size }
  claim result.is_sorted()

  size = reference.points.size
  allowed = reference.allowed_gap()
  var is_silent = List.filled(size, false)
  if profiles.longest_gap(batch.points, batch.seconds) > allowed {
    // A silence lies between the places of the points on its two sides.
    places = [-1] + warping.best_places(batch.points, reference.points) + [size]
    for at, gap in profiles.gaps(batch.points, batch.seconds) {
      if gap <= allowed { continue }
      for inside in places[at] + 1..places[at + 1] { is_silent[inside] = true }
    }
  }

  var kept = List<Int>()
  for at in 0..size {
    if not is_silent[at] { kept.push(at) }
  }

  kept
}
