// The routes that compare one batch with its product's reference.
import json { Json }
import server/http { Request }
import server/verbs { Verbs }
import ./alignment { Match }
import ./baseline { Baseline, ProfiledBatch }
import ./batches
import ./callers { Supervisor }
import ./stages { StageTime }
import ./state { database, State }

pub fn add_routes(edit router: http.Router<Text>) {
  router.read("GET /batches/:id/alignment", show_alignment)
  router.read("GET /batches/:id/stages", show_stages)
}

fn with_baseline(state: State, id: Str) -> (ProfiledBatch, Baseline) {
  batch = batches.finished_batch(state, id)
  (baseline.load(state, id), baseline.of_product(state, batch.product))
}

data AlignmentView is Json { reference: Text, matches: List<Match> }

fn show_alignment(_: Supervisor, request: Request, id: Str) -> AlignmentView {
  database.read(request, state => {
    claim if succeeds { alignment.never_runs_backward(result.matches) }
    claim if succeeds and state.is_valid() {
      result.matches.first() == Match { batch_second: 0, reference_second: 0 }
        and result.matches.last()?.batch_second == state.length_of(id)
        and result.matches.last()?.reference_second == state.length_of(result.reference)
    }

    (batch, base) = with_baseline(state, id)
    AlignmentView { reference: base.reference.id, matches: base.align(batch).matches }
  })
}

data StagesView {
  reference: Text,
  seconds: Int,
  lost_seconds: Int,
  longest_overrun: Text?,
  stages: List<StageTime>,
}

StagesView is Json { writes_null = true }

fn show_stages(_: Supervisor, request: Request, id: Str) -> StagesView {
  database.read(request, state => {
    claim if succeeds {
      (every stage in result.stages { stage.seconds >= 0 })
        and result.stages.sum(stage => stage.seconds) == result.seconds
        and result.stages.sum(stage => stage.lost_seconds) == result.lost_seconds
        and stages.follow_one_another(result.stages)
        and result.longest_overrun == stages.longest_overrun(result.stages)
    }

    claim if succeeds and state.is_valid() {
      state.length_of(id) is some(length) and result.seconds == length
    }

    (batch, base) = with_baseline(state, id)
    times = base.stage_times(batch)
    StagesView {
      reference: base.reference.id,
      seconds: batch.profile.seconds,
      lost_seconds: batch.profile.seconds - base.reference.profile.seconds,
      longest_overrun: stages.longest_overrun(times),
      stages: times,
    }
  })
}
