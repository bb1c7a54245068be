// Chooses the stored batches that make up a band.
import error
import ./band { Band, each_once }
import ./baseline { Baseline, may_be_in_band, may_shape_band }
import ./state { Freeze, State }

// Normal follows the latest good batches, since syrup and pans change over a season.
const max_members = 100

// The product's band, made without the batch that it's going to judge.
pub fn band_without(state: State, base: Baseline, judged: Str?) -> Band {
  proved require base.reference.is_passed()
  claim if succeeds { result.reference == base.reference }
  claim if succeeds {
    every id in result.members { may_be_in_band(state, id, base.product) }
  }

  claim if succeeds {
    if judged is some(id) { not result.members.has(id) }
  }

  claim if succeeds { 5 <= result.members.size <= 100 }
  claim if succeeds { are_chosen(state, base.product, judged, result.members) }

  // What shapes the band is those batches' own stored histories.
  claim before Band.new(_, members) {
    every member in members { state.profiles.row(member.id) == member.profile }
  }

  ids = choose_members(state, base.product, judged)
  if ids.size < band.min_members {
    hint: Literal = if state.freezes.has(base.product) {
      " None can join it while it's frozen."
    } else {
      ""
    }

    fail error.conflict(
      "The band needs {band.min_members} passed batches, not counting one that it judges.{hint}",
      code: "too_few_passed",
    )
  }

  Band(base.reference, ids.map(id => baseline.load(state, id)))
}

// The batches that the product's band has now, or its refusal. Only making the whole band shows
// whether silences leave a point with too few values. Finished histories never change, so that's
// skipped if a band that was made earlier has the same reference and batches.
pub fn members_now(state: State, product: Str, earlier: Band?) -> List<Text> {
  claim if succeeds { are_members(state, product, result) }

  base = baseline.of_product(state, product)
  ids = choose_members(state, product, none)
  if earlier is some(made) and made.reference == base.reference and made.members == ids {
    return ids
  }

  band_without(state, base, none).members
}

fn choose_members(state: State, product: Str, judged: Str?) -> List<Text> {
  claim every id in result { may_be_in_band(state, id, product) }
  claim if judged is some(id) { not result.has(id) }
  claim each_once(result) and result.size <= 100
  claim are_chosen(state, product, judged, result)

  if state.freezes.get(product) is some(freeze) { return left_in(state, freeze, product, judged) }

  latest = latest_passed(state, product, max_members + 1)
  var ids = List<Text>()
  for at, id in latest {
    invariant every seen in latest[..at] { judged == some(seen[..]) or ids.has(seen) }

    if ids.size == max_members { break }

    // An index lists a batch once for each key that it's given, and doesn't promise just one.
    if judged != some(id[..]) { ids.push_unique(id) }
  }

  ids
}

// A batch may have been failed or withdrawn since the freeze. Nothing takes its place.
fn left_in(state: State, freeze: Freeze, product: Str, judged: Str?) -> List<Text> {
  freeze.batches.filter(id => {
    batch = state.batches.get(id) else panic("a batch is never removed")
    batch.product == product
      and batch.is_passed()
      and batch.withdrawn is none
      and judged != some(id[..])
  })
}

fn latest_passed(state: State, product: Str, count: Size) -> List<Text> {
  claim every id in result { may_shape_band(state, id, product) }
  claim every at, id in result { all_started_since(state, result[..at], id) }
  claim every other: Text {
    if may_shape_band(state, other, product) {
      result.has(other) or all_started_since(state, result, other)
    }
  }

  state.batches.all_by(it => it.passed).under(product).reversed().limit(count).keys()
}

pub spec fn are_members(state: State, product: Str, ids: [Text]) -> Bool {
  (every id in ids { may_be_in_band(state, id, product) }) and are_chosen(state, product, none, ids)
}

// A frozen band has all of its batches that may still shape it, but the judged one, in their order.
spec fn are_chosen(state: State, product: Str, judged: Str?, ids: [Text]) -> Bool {
  freeze = state.freezes.row(product) else return are_latest(state, product, judged, ids)
  ids == freeze.batches.filter(id => may_shape_band(state, id, product) and judged != some(id[..]))
}

// No batch that may shape the band, but the judged one, is left out in favor of an older one.
spec fn are_latest(state: State, product: Str, judged: Str?, ids: [Text]) -> Bool {
  every other: Text {
    if may_shape_band(state, other, product) and judged != some(other[..]) {
      ids.has(other) or all_started_since(state, ids, other)
    }
  }
}

spec fn all_started_since(state: State, ids: [Text], other: Str) -> Bool {
  every id in ids { start_of(state, id) >= start_of(state, other) }
}

spec fn start_of(state: State, id: Str) -> Moment {
  state.batches.row(id)?.started_at else Moment.epoch()
}
