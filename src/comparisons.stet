// The routes that compare one batch with its product's reference.
import json { Json }
import server/http { Request }
import server/verbs { Verbs }
import ./alignment { Match }
import ./baseline { Baseline, Boiling }
import ./batches
import ./callers { Supervisor }
import ./stages { StageTime }
import ./state { database, State }

pub fn add_routes(edit router: http.Router<Text>) {
  router.read("GET /batches/:id/alignment", show_alignment)
  router.read("GET /batches/:id/stages", show_stages)
}

fn with_baseline(state: State, id: Str) -> (Boiling, Baseline) {
  batch = batches.finished_batch(state, id)
  (baseline.load(state, id), baseline.of_product(state, batch.product))
}

data AlignmentView is Json { reference: Text, matches: List<Match> }

fn show_alignment(_: Supervisor, request: Request, id: Str) -> AlignmentView {
  database.read(request, state => {
    (batch, base) = with_baseline(state, id)
    AlignmentView { reference: base.reference.id, matches: base.align(batch).matches }
  })
}

data StagesView {
  reference: Text,
  seconds: Int,
  lost_seconds: Int,
  longest_overrun: Text?,
  stages: List<StageTime>,
}

StagesView is Json { writes_null = true }

fn show_stages(_: Supervisor, request: Request, id: Str) -> StagesView {
  database.read(request, state => {
    (batch, base) = with_baseline(state, id)
    times = base.stage_times(batch)
    StagesView {
      reference: base.reference.id,
      seconds: batch.profile.seconds,
      lost_seconds: batch.profile.seconds - base.reference.profile.seconds,
      longest_overrun: stages.longest_overrun(times),
      stages: times,
    }
  })
}
