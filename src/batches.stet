// The routes that record a batch. Each write can be repeated safely.
import error
import json { Json }
import server/http { Request, Response, SignedIn }
import server/verbs { Verbs }
import ./callers { Lab, Pan, Supervisor }
import ./profiles { Profile }
import ./sensors { Reading, Second }
import ./state { database, Batch, Ending, Grade, Name, Reason, State, Withdrawal }

pub fn add_routes(edit router: http.Router<Text>) {
  router.write("PUT /batches/:id", start)
  router.write("POST /batches/:id/finish", finish)
  router.write("PUT /batches/:id/grade", set_grade)
  router.write("PUT /batches/:id/withdrawal", set_withdrawal)
  router.write("DELETE /batches/:id/withdrawal", clear_withdrawal)
  router.read("GET /batches/:id", show)
}

pub fn own_batch(state: State, id: Str, pan: Str) -> Batch {
  batch = error.found(state.batches.get(id))
  if batch.pan != pan { fail error.forbidden("That batch is another pan's.") }
  batch
}

pub fn finished_batch(state: State, id: Str) -> Batch {
  batch = error.found(state.batches.get(id))
  if batch.ending is none {
    fail error.conflict("The batch hasn't finished.", code: "still_boiling")
  }

  batch
}

// All of the batch's readings, in order of time.
pub fn enough_readings(state: State, id: Str) -> List<Reading> {
  claim if succeeds {
    result.size >= 2 and state.is_latest_reading(id, result[result.size - 1].second)
  }

  rows = state.readings.all().under(id).to_list()
  readings = rows.map(((key, conditions)) => Reading { second: key.1, conditions })

  if readings.size < 2 {
    fail error.conflict("A batch needs at least two readings.", code: "too_few_readings")
  }

  readings
}

pub data BatchView {
  id: Text,
  pan: Text,
  product: Text,
  started_at: Moment,
  seconds: Int?,
  longest_gap_seconds: Int?,
  grade: Grade?,
  withdrawn: Withdrawal?,
}

pub BatchView is Json { writes_null = true }

pub fn view(id: Str, batch: Batch) -> BatchView {
  BatchView {
    id,
    pan: batch.pan,
    product: batch.product,
    started_at: batch.started_at,
    seconds: batch.ending?.seconds,
    longest_gap_seconds: batch.ending?.longest_gap,
    grade: batch.grade,
    withdrawn: batch.withdrawn,
  }
}

fn show(_: SignedIn<Text>, request: Request, id: Str) -> BatchView {
  view(id, error.found(database.read(request, state => state.batches.get(id))))
}

data Start is Json { product: Name, started_at: Moment }

fn start(pan: Pan, request: Request, id: Str, new: Start) -> Response {
  _ = error.check_field("id", Name.of(id), "must be 1 to 64 letters, digits, - or _")
  database.write(request, pan.caller, (state, tx) => {
    callers.require_role(tx, callers.pan_role)
    batch = Batch { pan: tx.user_id, product: new.product, started_at: new.started_at }
    if state.batches.get(id) is some(known) {
      if not known.has_same_start(batch) {
        fail error.conflict("Another batch has that id.", code: "id_taken")
      }

      return http.json_of(200, view(id, known))
    }

    if batch.started_at > tx.now + 24h {
      fail error.conflict(
        "The start is over 24 hours ahead of the service's clock.",
        code: "starts_in_future",
      )
    }

    state.batches.insert(id, batch)
    http.json_of(201, view(id, batch))
  })
}

data Finish is Json { seconds: Second }

fn finish(pan: Pan, request: Request, id: Str, given: Finish) -> Response {
  database.write(request, pan.caller, (state, tx) => {
    claim if succeeds { state.length_of(id) == given.seconds }

    callers.require_role(tx, callers.pan_role)
    var batch = own_batch(state, id, tx.user_id)
    if batch.ending is some(ending) {
      if ending.seconds == given.seconds { return http.json_of(200, view(id, batch)) }
      fail error.conflict("The batch finished at second {ending.seconds}.", code: "finished")
    }

    readings = enough_readings(state, id)
    last = readings[readings.size - 1].second
    if last > given.seconds {
      fail error.conflict("The batch has a reading at second {last}.", code: "ends_too_early")
    }

    longest_gap = profiles.longest_gap(readings, given.seconds)
    batch.ending = Ending { seconds: given.seconds, longest_gap }
    state.batches.put(id, batch)
    state.profiles.insert(id, Profile.of_readings(readings, given.seconds))
    http.json_of(200, view(id, batch))
  })
}

// A later grade replaces an earlier one, as after a retest.
fn set_grade(lab: Lab, request: Request, id: Str, grade: Grade) -> Response {
  database.write(request, lab.caller, (state, tx) => {
    claim if succeeds { state.batches.row(id)?.grade == grade }

    callers.require_role(tx, callers.lab_role)
    var batch = finished_batch(state, id)
    batch.grade = grade
    state.batches.put(id, batch)
    http.json_of(200, view(id, batch))
  })
}

data Why is Json { reason: Reason }

// A later withdrawal replaces an earlier one.
fn set_withdrawal(supervisor: Supervisor, request: Request, id: Str, why: Why) -> Response {
  database.write(request, supervisor.caller, (state, tx) => {
    claim if succeeds { state.batches.row(id)?.withdrawn?.reason == why.reason }

    callers.require_role(tx, callers.supervisor_role)
    var batch = error.found(state.batches.get(id))
    if state.is_reference(id, batch.product) {
      fail error.conflict("Choose another reference first.", code: "is_reference")
    }

    batch.withdrawn = Withdrawal { by: tx.user_id, reason: why.reason }
    state.batches.put(id, batch)
    http.json_of(200, view(id, batch))
  })
}

fn clear_withdrawal(supervisor: Supervisor, request: Request, id: Str) -> Response {
  database.write(request, supervisor.caller, (state, tx) => {
    claim if succeeds {
      state.batches.row(id) is some(stored) and stored.withdrawn is none
    }

    callers.require_role(tx, callers.supervisor_role)
    var batch = error.found(state.batches.get(id))
    batch.withdrawn = none
    state.batches.put(id, batch)
    http.json_of(200, view(id, batch))
  })
}
