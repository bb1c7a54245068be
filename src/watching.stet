// The routes by which a supervisor watches batches while they boil.
import error
import server/http { Request }
import server/verbs { Verbs }
import ./baseline { may_shape_band, was_passed }
import ./callers { Supervisor }
import ./progress { Progress }
import ./state { database, State }

pub fn add_routes(edit router: http.Router<Text>) {
  router.read("GET /batches/:id/progress", show_progress)
}

// It names its product's passed reference, and a band that the rules allow, and the batch is in
// neither.
spec fn is_fairly_judged(state: State, id: Str, shown: Progress) -> Bool {
  state.batches.row(id) is some(judged)
    and state.references.row(judged.product)?.batch == some(shown.reference)
    and shown.reference != id
    and was_passed(state, shown.reference)
    and every member in shown.band_batches {
      member != id and may_shape_band(state, member, judged.product)
    }
}

fn show_progress(_: Supervisor, request: Request, id: Str) -> Progress {
  database.read(request, state => {
    claim if succeeds { result.adds_up() and is_fairly_judged(state, id, result) }

    stored = error.found(state.batches.get(id))
    if stored.ending is not none {
      fail error.conflict("The batch has finished.", code: "finished")
    }

    batch = baseline.load_so_far(state, id)
    progress.of_batch(batch, stored.started_at, progress.standard_of(state, stored.product))
  })
}
