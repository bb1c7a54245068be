// These break each rule in `State.rules` on purpose, as a route with a bug would.
import ./callers { lab_role, pan_role, supervisor_role }
import ./sensors { Reading }
import ./stages { Stage }

const steady = Conditions { level: 50, vacuum: 80, concentration: 70 }

fn boiling() -> Batch {
  Batch { pan: "pan-1", product: "white", started_at: Moment.epoch() }
}

fn finished(seconds: Second) -> Batch {
  Batch { ..boiling(), ending: Ending { seconds, longest_gap: seconds } }
}

fn profile(seconds: Second) -> Profile {
  Profile { seconds, points: [Reading { second: 0, conditions: steady }] }
}

fn finish(edit state: State, id: Str, seconds: Second) {
  state.batches.put(id, finished(seconds))
  state.profiles.put(id, profile(seconds))
}

// Returns whether the rules let this caller make the change.
fn allows(who: Str, role: Int, change: fn(edit State)) -> Bool {
  var before = State {}
  before.batches.insert("open", boiling())
  before.readings.insert(("open", 0), steady)
  before.batches.insert("done", finished(60))
  before.profiles.insert("done", profile(60))
  allows_from(before, who, role, change)
}

fn allows_from(before: State, who: Str, role: Int, change: fn(edit State)) -> Bool {
  var after = copy before, tx = saved_state.fake_tx(who, Moment.epoch(), role)
  change(edit after)
  saved_state.run_rules(before, after, edit tx)
  tx.broken_rule is none
}

fn allows_pan(change: fn(edit State)) -> Bool { allows("pan-1", pan_role, change) }

test "only its own pan writes a batch's history" {
  (who, role) = each(("pan-1", pan_role), ("pan-2", pan_role), ("pan-1", lab_role))
  is_own = who == "pan-1" and role == pan_role
  expect allows(who, role, state => state.batches.put("new", boiling())) == is_own
  expect allows(who, role, state => state.readings.put(("open", 1), steady)) == is_own
  expect allows(who, role, state => finish(edit state, "open", 9)) == is_own
}

test "no batch starts over 24 hours ahead" {
  (ahead, is_allowed) = each((-48h, true), (24h, true), (24h + 1ms, false))
  batch = Batch { ..boiling(), started_at: Moment.epoch() + ahead }
  expect allows_pan(state => state.batches.put("new", batch)) == is_allowed
}

test "only the lab grades a batch" {
  role = each(pan_role, lab_role, supervisor_role)
  graded = Batch { ..finished(60), grade: Grade { label: "A", passed: true } }
  expect allows("pan-1", role, state => state.batches.put("done", graded)) == (role == lab_role)
}

const by_sue = Withdrawal { by: "sue", reason: "steam failed" }

test "only a supervisor withdraws or restores a batch, in their own name" {
  (who, role) = (each("sue", "pan-1"), each(pan_role, lab_role, supervisor_role))
  withdrawn = Batch { ..boiling(), withdrawn: by_sue }
  expect allows(who, role, state => state.batches.put("open", withdrawn))
    == (who == "sue" and role == supervisor_role)
  expect not allows(who, role, state => state.batches.put("new", withdrawn))

  var before = State {}
  before.batches.insert("open", withdrawn)
  expect allows_from(before, who, role, state => state.batches.put("open", boiling()))
    == (role == supervisor_role)
}

test "a withdrawal changes no reading, length or grade" {
  change = each(0..4)
  is_allowed = allows("sue", supervisor_role, state => {
    var batch = Batch { ..finished(if change == 1 { 61 } else { 60 }), withdrawn: by_sue }
    if change == 2 { batch.grade = Grade { label: "A", passed: false } }
    if change == 3 { state.readings.put(("done", 0), steady) }
    state.batches.put("done", batch)
  })

  expect is_allowed == (change == 0)
}

test "a batch is never both withdrawn and a reference, whichever comes first" {
  passed = Batch { ..finished(60), grade: Grade { label: "A", passed: true } }
  withdrawn = Batch { ..passed, withdrawn: by_sue }
  chosen = Reference { batch: "b", stages: [Stage { name: "a", starts_at_second: 0 }] }
  var with_reference = State {}, with_withdrawal = State {}
  with_reference.batches.insert("b", passed)
  with_reference.references.insert("white", chosen)
  with_withdrawal.batches.insert("b", withdrawn)
  for before in [with_reference, with_withdrawal] {
    expect not allows_from(before, "sue", supervisor_role, state => {
      state.batches.put("b", withdrawn)
      state.references.put("white", chosen)
    })
  }
}

test "a supervisor picks a passed batch of the product as its reference" {
  (role, passed) = (each(lab_role, supervisor_role), each(false, true))
  product = each("white", "brown")
  last_start: Second = each(59, 60)
  var before = State {}
  before.batches.insert("b", Batch { ..finished(60), grade: Grade { label: "A", passed } })
  var after = copy before, tx = saved_state.fake_tx("sue", Moment.epoch(), role)
  marks: Stages = [
    Stage { name: "a", starts_at_second: 0 },
    Stage { name: "b", starts_at_second: last_start },
  ]
  after.references.put(product, Reference { batch: "b", stages: marks })
  saved_state.run_rules(before, after, edit tx)
  expect (tx.broken_rule is none)
    == (role == supervisor_role and passed and product == "white" and last_start == 59)
}

test "history isn't rewritten" {
  expect not allows_pan(state => state.readings.put(("open", 0), Conditions { ..steady, level: 1 }))
  expect not allows_pan(state => state.readings.remove(("open", 0)))
  expect not allows_pan(state => state.readings.put(("done", 1), steady))
  expect not allows_pan(state => state.batches.remove("open"))
  expect not allows_pan(state => state.batches.put("open", Batch { ..boiling(), product: "brown" }))
  expect not allows_pan(state => state.batches.put("done", finished(61)))
  expect not allows_pan(state => state.batches.put("done", boiling()))
  expect not allows_pan(state => finish(edit state, "done", 61))
  expect not allows_pan(state => state.profiles.remove("done"))
}

test "a profile is as long as its batch" {
  seconds: Second = each(9, 10)
  is_allowed = allows_pan(state => {
    state.batches.put("open", finished(9))
    state.profiles.put("open", profile(seconds))
  })

  expect is_allowed == (seconds == 9)
}

test "a batch finishes just when it gets a profile" {
  id = each("open", "new")
  expect allows_pan(state => finish(edit state, id, 9))
  expect not allows_pan(state => state.batches.put(id, finished(9)))
  expect not allows_pan(state => state.profiles.put(id, profile(9)))
}

const frozen = Freeze { by: "sue", batches: ["b"] }

// "b" is a passed batch.
fn with_white_frozen() -> State {
  var stored = State {}
  stored.batches.insert("b", Batch { ..finished(60), grade: Grade { label: "A", passed: true } })
  stored.freezes.insert("white", frozen)
  stored
}

test "only a supervisor freezes or unfreezes a band, in their own name" {
  (who, role) = (each("sue", "sam"), each(pan_role, lab_role, supervisor_role))
  expect allows(who, role, state => state.freezes.put("white", frozen))
    == (who == "sue" and role == supervisor_role)
  expect allows_from(with_white_frozen(), who, role, state => state.freezes.remove("white"))
    == (role == supervisor_role)
}

test "a freeze gets no other batches, and no other name" {
  other = each(Freeze { ..frozen, batches: ["b", "c"] }, Freeze { ..frozen, by: "sam" })
  expect not allows_from(with_white_frozen(), other.by, supervisor_role, state => {
    state.freezes.put("white", other)
  })
}

test "freezing or unfreezing changes no batch or reference" {
  (band_change, other_change) = (each("none", "freeze", "unfreeze"), each("withdraw", "choose"))
  chosen = Reference { batch: "b", stages: [Stage { name: "a", starts_at_second: 0 }] }
  is_allowed = allows_from(with_white_frozen(), "sue", supervisor_role, state => {
    if band_change == "freeze" { state.freezes.put("brown", frozen) }
    if band_change == "unfreeze" { state.freezes.remove("white") }
    if other_change == "choose" {
      state.references.put("white", chosen)
    } else {
      expect state.batches.update("b", batch => { batch.withdrawn = by_sue })
    }
  })

  expect is_allowed == (band_change == "none")
}
