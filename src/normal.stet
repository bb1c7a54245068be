// Chooses the stored batches that make up a band.
import error
import ./band { Band }
import ./baseline { Baseline, was_passed }
import ./state { State }

// Normal follows the latest good batches, since syrup and pans change over a season.
const max_members = 100

// The product's band, made without the batch that it's going to judge.
pub fn band_without(state: State, base: Baseline, judged: Str?) -> Band {
  proved require base.reference.is_passed()
  claim if succeeds { result.reference == base.reference }
  claim if succeeds {
    every id in result.members { was_passed(state, id) }
  }

  claim if succeeds {
    if judged is some(id) { not result.members.has(id) }
  }

  latest = state.batches
    .all_by(it => it.passed)
    .under(base.product)
    .reversed()
    .limit(max_members + 1)
    .keys()
  var ids = latest.filter(id => judged != some(id[..]))
  ids.truncate(max_members)
  if ids.size < band.min_members {
    fail error.conflict(
      "The band needs {band.min_members} passed batches, not counting one that it judges.",
      code: "too_few_passed",
    )
  }

  Band(base.reference, ids.map(id => baseline.load(state, id)))
}
