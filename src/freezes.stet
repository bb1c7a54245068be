// The routes by which a supervisor holds a product's band on the batches that it has, and lets go.
import json { Json }
import server/http { Request, Response }
import server/verbs { Verbs }
import ./baseline
import ./callers { Supervisor }
import ./membership
import ./state { database, Freeze, State }

pub fn add_routes(edit router: http.Router<Text>) {
  router.write("PUT /products/:product/band/freeze", freeze)
  router.write("DELETE /products/:product/band/freeze", unfreeze)
}

data FreezeView { frozen_by: Text? }
FreezeView is Json { writes_null = true }

spec fn changes_only_freeze(before: State, after: State, product: Str) -> Bool {
  identical(after, State { ..before, freezes: after.freezes }) and every other: Text {
    other == product or after.freezes.row(other) == before.freezes.row(other)
  }
}

fn freeze(supervisor: Supervisor, request: Request, product: Str) -> Response {
  // A band is slow to make, and the pans' posts would wait for that inside the change.
  earlier = database.read(request, state => {
    if state.freezes.has(product) { return none }
    some(membership.band_without(state, baseline.of_product(state, product), none))
  })

  database.write(request, supervisor.caller, (state, tx) => {
    claim changes_only_freeze(old state, state, product)
    claim if succeeds {
      state.freezes.row(product) is some(saved)
        and if (old state).freezes.row(product) is some(known) {
          saved == known
        } else {
          membership.are_members(old state, product, saved.batches)
        }
    }

    callers.require_role(tx, callers.supervisor_role)
    if state.freezes.get(product) is some(known) {
      return http.json_of(200, FreezeView { frozen_by: known.by })
    }

    batches = membership.members_now(state, product, earlier)
    state.freezes.insert(product, Freeze { by: tx.user_id, batches })
    http.json_of(200, FreezeView { frozen_by: tx.user_id })
  })
}

fn unfreeze(supervisor: Supervisor, request: Request, product: Str) -> Response {
  database.write(request, supervisor.caller, (state, tx) => {
    claim changes_only_freeze(old state, state, product)
    claim if succeeds { state.freezes.row(product) is none }

    callers.require_role(tx, callers.supervisor_role)
    state.freezes.remove(product)
    http.json_of(200, FreezeView { frozen_by: none })
  })
}
