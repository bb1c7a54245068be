// The routes by which a supervisor chooses each product's reference batch and marks its stages.
import error
import json { Json }
import server/http { Request, Response }
import server/verbs { Verbs }
import ./callers { Supervisor }
import ./profiles { Profile }
import ./stages { Stages }
import ./state { database, Name, Reference }

pub fn add_routes(edit router: http.Router<Text>) {
  router.write("PUT /products/:product/reference", choose)
  router.read("GET /products/:product/reference", show)
}

data Choice is Json { batch: Name, stages: Stages }

fn choose(supervisor: Supervisor, request: Request, product: Str, chosen: Choice) -> Response {
  database.write(request, supervisor.caller, (state, tx) => {
    callers.require_role(tx, callers.supervisor_role)
    batch = state.batches.get(chosen.batch)
      else fail error.conflict("There's no such batch.", code: "unknown_batch")
    if batch.product != product {
      fail error.conflict("The batch is of another product.", code: "other_product")
    }

    if batch.withdrawn is not none {
      fail error.conflict("The batch has been withdrawn.", code: "withdrawn")
    }

    if not batch.is_passed() { fail not_passed() }
    ending = batch.ending else panic("a graded batch has finished")
    if not stages.fit_within(chosen.stages, ending.seconds) {
      fail error.conflict(
        "Each stage has to start before second {ending.seconds}.",
        code: "stage_too_late",
      )
    }

    require_no_silence(state.profiles.get(chosen.batch) else panic("it has finished"))
    state.references.put(product, Reference { batch: chosen.batch, stages: chosen.stages })
    http.json_of(200, chosen)
  })
}

pub fn not_passed() -> error.Error {
  error.conflict(
    "The reference has to be a batch that the lab passed.",
    code: "reference_not_passed",
  )
}

// Other batches would have nothing to be matched with in a silence.
pub fn require_no_silence(reference: Profile) {
  if reference.has_silence() {
    fail error.conflict(
      "The reference can't go over {reference.silence_threshold()} seconds without a reading.",
      code: "reference_has_silence",
    )
  }
}

fn show(_: Supervisor, request: Request, product: Str) -> Reference {
  error.found(database.read(request, state => state.references.get(product)))
}
