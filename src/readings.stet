// The routes for a batch's sensor history.
import error
import json { Json }
import server/http { Request, Response, SignedIn }
import server/verbs { Verbs }
import ./batches
import ./callers { Pan }
import ./paging { PageWanted }
import ./sensors { Amount, Conditions, Second, Value }
import ./state { database }

pub fn add_routes(edit router: http.Router<Text>) {
  router.with(http.Options { max_body: 2_000_000 }, group => {
    group.write("POST /batches/:id/readings", add)
  })

  router.read("GET /batches/:id/readings", list)
}

// A pan may send any number of decimal places.
type Measured = F64 where -10.0 <= it <= 110.0, "must be -10 to 110"

fn rounded(measured: Measured) -> Value {
  amount = Amount.from_float(measured, :half_even) else panic("a measurement is finite and small")
  Value.of(amount) else panic("rounding stays within whole limits")
}

data Posted { second: Second, level: Measured, vacuum: Measured, concentration: Measured }

fn Posted.conditions(self) -> Conditions {
  Conditions {
    level: rounded(@level),
    vacuum: rounded(@vacuum),
    concentration: rounded(@concentration),
  }
}

type PostedList = List<Posted> where it.size <= 10_000, "must have at most 10,000 readings"
data NewReadings is Json { readings: PostedList }
data Added is Json { added: Int }

// Readings may come in any order, and more than once. Either all of them are taken, or none.
fn add(pan: Pan, request: Request, id: Str, new: NewReadings) -> Response {
  database.write(request, pan.caller, (state, tx) => {
    claim if succeeds {
      every posted in new.readings {
        state.readings.row((id, posted.second)) == posted.conditions()
      }
    }

    callers.require_role(tx, callers.pan_role)
    batch = batches.own_batch(state, id, tx.user_id)
    var added = 0
    for posted in new.readings {
      conditions = posted.conditions()
      if state.readings.get((id, posted.second)) is some(known) {
        if known == conditions { continue }
        fail error.conflict("Second {posted.second} has other values.", code: "reading_differs")
      }

      if batch.ending is not none {
        fail error.conflict("The batch has finished.", code: "finished")
      }

      state.readings.insert((id, posted.second), conditions)
      added += 1
    }

    http.json_of(200, Added { added })
  })
}

data ReadingView { second: Int, level: Value, vacuum: Value, concentration: Value }
data Readings { readings: List<ReadingView>, next: Text? }
Readings is Json { writes_null = true }

fn list(_: SignedIn<Text>, request: Request, id: Str, wanted: PageWanted) -> Readings {
  database.read(request, state => {
    if not state.batches.has(id) { fail error.not_found() }
    page = state.readings.all().under(id).page(wanted.cursor, wanted.limit, ((_, second), row) => {
      Conditions { level, vacuum, concentration } = row
      some(ReadingView { second, level, vacuum, concentration })
    })

    Readings { readings: page.items, next: page.next }
  })
}
