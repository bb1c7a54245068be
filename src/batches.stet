// The routes that record a batch. Each write can be repeated safely.
import error
import json { Json }
import server/http { Request, Response }
import server/verbs { Verbs }
import ./callers { Pan }
import ./state { database, Batch, Name, State }

pub fn add_routes(edit router: http.Router<Text>) { router.write("PUT /batches/:id", start) }

pub fn own_batch(state: State, id: Str, pan: Str) -> Batch {
  batch = error.found(state.batches.get(id))
  if batch.pan != pan { fail error.forbidden("That batch is another pan's.") }
  batch
}

data BatchView { id: Text, pan: Text, product: Text, started_at: Moment }
BatchView is Json { writes_null = true }

fn view(id: Str, batch: Batch) -> BatchView {
  BatchView { id, pan: batch.pan, product: batch.product, started_at: batch.started_at }
}

data Start is Json { product: Name, started_at: Moment }

fn start(pan: Pan, request: Request, id: Str, new: Start) -> Response {
  _ = error.check_field("id", Name.of(id), "must be 1 to 64 letters, digits, - or _")
  database.write(request, pan.caller, (state, tx) => {
    batch = Batch { pan: tx.user_id, product: new.product, started_at: new.started_at }
    if state.batches.get(id) is some(known) {
      if known != batch {
        fail error.conflict("Another batch has that id.", code: "id_taken")
      }

      return http.json_of(200, view(id, known))
    }

    state.batches.insert(id, batch)
    http.json_of(201, view(id, batch))
  })
}
