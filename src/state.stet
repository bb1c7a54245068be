// The stored data, and the rules that every change to it has to keep.
import json { Json }
import server/saved_state { Tx }
import server/store
import ./callers
import ./profiles { Profile }
import ./sensors { Conditions, Second }
import ./stages { Stages }

const name_bytes = ascii_set_where(c => c is 'a'..='z' | 'A'..='Z' | '0'..='9' | '-' | '_')

// The name of a batch or a product. It can go in a path as it is.
pub type Name = Text where is_name(it), "must be 1 to 64 letters, digits, - or _"

fn is_name(text: Str) -> Bool {
  1 <= text.size <= 64 and text.bytes.all(c => name_bytes.has(c))
}

pub data Ending { seconds: Second, longest_gap: Int }

pub type GradeLabel = Text where 1 <= it.size <= 64

// The label is the lab's own, such as "A2". Only `passed` has a meaning here.
pub data Grade is Json { label: GradeLabel, passed: Bool }

pub type Reason = Text where 1 <= it.size <= 200

// `by` is the supervisor's name.
pub data Withdrawal is Json { by: Text, reason: Reason }

// A batch has no ending while it's boiling.
pub data Batch {
  pan: Text,
  product: Text,
  started_at: Moment,
  ending: Ending? = none,
  grade: Grade? = none,
  withdrawn: Withdrawal? = none,
} where @grade is none or @ending is not none

pub fn Batch.has_same_start(self, other: Batch) -> Bool {
  @pan == other.pan and @product == other.product and @started_at == other.started_at
}

pub fn Batch.is_passed(self) -> Bool { @grade is some(grade) and grade.passed }

// Each is by product and start, but `boiling` has all products together. A withdrawn batch is only
// in `started`.
pub data BatchIndexes {
  started: store.Index<(Text, Moment)>,
  boiling: store.Index<Moment>,
  finished: store.Index<(Text, Moment)>,
  passed: store.Index<(Text, Moment)>,
  failed: store.Index<(Text, Moment)>,
}

BatchIndexes is store.Indexes<Text, Batch> {
  fn add_keys(edit self, _id: Text, batch: Batch) {
    key = (batch.product, batch.started_at)
    @started.add(key)
    if batch.withdrawn is not none { return }
    if batch.ending is not none { @finished.add(key) } else { @boiling.add(batch.started_at) }
    if batch.grade is some(grade) {
      if grade.passed { @passed.add(key) } else { @failed.add(key) }
    }
  }
}

pub data Reference is Json { batch: Name, stages: Stages }

// `by` is the supervisor's name, and `batches` are those that the band had then, in its order.
pub data Freeze { by: Text, batches: List<Text> }
  where @batches.size <= 100 and every later in 0..@batches.size {
    every earlier in 0..later { @batches[earlier] != @batches[later] }
  }

pub type State {
  pub batches: store.Table<Text, Batch, store.InMemory, BatchIndexes> = store.Table(),

  // By batch and second.
  pub readings: store.Table<(Text, Int), Conditions, store.OnDisk> = store.Table(),

  // By batch. Each is made from the readings when its batch finishes.
  pub profiles: store.Table<Text, Profile, store.OnDisk> = store.Table(),

  // By product.
  pub references: store.Table<Text, Reference> = store.Table(),

  // By product, while its band is frozen.
  pub freezes: store.Table<Text, Freeze> = store.Table(),
}

pub State is store.Tables

pub const database = saved_state.Database<State>.new()

pub State is saved_state.Stored {
  // Each rule guards every change as it's made, and is also proved for every route.
  fn rules(before: State, after: State, edit tx: Tx) {
    State { batches, readings, profiles, references, freezes } = after

    by_own_pan = batches.all_changes(before.batches, (_, old_batch, new_batch) => {
      batch = new_batch else return false
      was = old_batch else return is_pan(tx, batch.pan)
      was.has_same_start(batch) and (was.ending == batch.ending or is_pan(tx, batch.pan))
    })

    kept_by_own_pan = tx.keeps_rule("only its own pan starts or finishes a batch", by_own_pan)
    proved require kept_by_own_pan

    // Batches that are already stored may be further ahead, and can still be written to.
    starts_soon =
      batches.all_new_values(before.batches, batch => batch.started_at, at => at <= tx.now + 24h)
    kept_starts_soon = tx.keeps_rule("no batch starts over 24 hours ahead", starts_soon)
    proved require kept_starts_soon

    graded_by_lab = batches.all_changes(before.batches, (_, old_batch, new_batch) => {
      old_batch?.grade == new_batch?.grade or tx.role == callers.lab_role
    })

    kept_graded_by_lab = tx.keeps_rule("only the lab grades a batch", graded_by_lab)
    proved require kept_graded_by_lab

    // The other rules keep a supervisor from changing a batch's readings, length or grade.
    withdrawn_by_supervisor = batches.all_changes(before.batches, (_, old_batch, new_batch) => {
      if old_batch?.withdrawn == new_batch?.withdrawn { return true }
      tx.role == callers.supervisor_role
        and (new_batch?.withdrawn?.by else tx.user_id) == tx.user_id
    })

    kept_withdrawn_by_supervisor = tx.keeps_rule(
      "only a supervisor withdraws or restores a batch, in their own name",
      withdrawn_by_supervisor,
    )
    proved require kept_withdrawn_by_supervisor

    readings_stay = readings.all_old_rows(before.readings, _ => false)
    kept_readings_stay = tx.keeps_rule("a reading is never changed or removed", readings_stay)
    proved require kept_readings_stay

    posted_while_boiling = readings.all_changes(before.readings, ((id, _), _, _) => {
      batches.get(id) is some(batch) and is_pan(tx, batch.pan) and batch.ending is none
    })

    kept_posted_while_boiling =
      tx.keeps_rule("only its own pan adds to a batch, while it's boiling", posted_while_boiling)
    proved require kept_posted_while_boiling

    endings_stay = batches.all_changes(before.batches, (_, old_batch, new_batch) => {
      old_batch?.ending is none or old_batch?.ending == new_batch?.ending
    })

    profiles_stay = profiles.all_old_rows(before.profiles, _ => false)
    kept_as_ended =
      tx.keeps_rule("a finished batch stays as it ended", endings_stay and profiles_stay)
    proved require kept_as_ended

    lengths_agree = profiles.all_changes(before.profiles, (id, _, profile) => {
      profile?.seconds == batches.get(id)?.ending?.seconds
    })

    kept_lengths_agree = tx.keeps_rule("a profile is as long as its batch", lengths_agree)
    proved require kept_lengths_agree

    has_profile = batches.all_changes(before.batches, (id, old_batch, new_batch) => {
      old_batch?.ending == new_batch?.ending or profiles.has(id)
    })

    kept_has_profile = tx.keeps_rule("a batch gets its profile as it finishes", has_profile)
    proved require kept_has_profile

    well_chosen = references.all_changes(before.references, (product, _, chosen) => {
      tx.role == callers.supervisor_role
        and chosen is some(reference)
        and batches.get(reference.batch) is some(batch)
        and batch.product == product
        and batch.is_passed()
        and batch.withdrawn is none
        and batch.ending is some(ending)
        and stages.fit_within(reference.stages, ending.seconds)
    })

    kept_well_chosen = tx.keeps_rule(
      "a supervisor picks a passed batch of the product as its reference",
      well_chosen,
    )
    proved require kept_well_chosen

    references_stay = batches.all_changes(before.batches, (id, old_batch, new_batch) => {
      batch = new_batch else return true
      batch.withdrawn is none
        or old_batch?.withdrawn is not none
        or not after.is_reference(id, batch.product)
    })

    kept_references_stay = tx.keeps_rule("a reference isn't withdrawn", references_stay)
    proved require kept_references_stay

    frozen_by_supervisor = freezes.all_changes(before.freezes, (_, _, freeze) => {
      tx.role == callers.supervisor_role and (freeze?.by else tx.user_id) == tx.user_id
    })

    kept_frozen_by_supervisor = tx.keeps_rule(
      "only a supervisor freezes or unfreezes a band, in their own name",
      frozen_by_supervisor,
    )
    proved require kept_frozen_by_supervisor

    freezes_stay = freezes.all_changes(before.freezes, (_, old_freeze, new_freeze) => {
      old_freeze is none or new_freeze is none
    })

    kept_freezes_stay = tx.keeps_rule("a freeze stays as it was made", freezes_stay)
    proved require kept_freezes_stay

    // The other rules keep a supervisor from changing a batch's readings or profile.
    frozen_alone = freezes.all_changes(before.freezes, (_, _, _) => false)
      or (batches.all_changes(before.batches, (_, _, _) => false)
        and references.all_changes(before.references, (_, _, _) => false))

    kept_frozen_alone =
      tx.keeps_rule("freezing or unfreezing changes no batch or reference", frozen_alone)
    proved require kept_frozen_alone

    if not tx.skips_proof {
      proved require if before.is_valid() { after.is_valid() }
    }
  }
}

pub fn State.is_reference(self, id: Str, product: Str) -> Bool {
  @references.get(product) is some(reference) and reference.batch == id
}

// The length that its pan gave, if the batch has finished.
pub spec fn State.length_of(self, id: Str) -> Second? { @batches.row(id)?.ending?.seconds }

pub spec fn State.is_latest_reading(self, id: Str, second: Int) -> Bool {
  @readings.row((id, second)) is not none and every other: Int {
    if @readings.row((id, other)) is not none { other <= second }
  }
}

// A new store is valid, and every change keeps it so.
pub spec fn State.is_valid(self) -> Bool {
  // The finished batches, and no others, have a profile, which is as long as the batch.
  (every id: Text { @profiles.row(id)?.seconds == @length_of(id) })
    // A product's reference is one of its finished batches, and isn't withdrawn.
    and every product: Text {
      if @references.row(product) is some(reference) {
        @batches.row(reference.batch) is some(batch)
          and batch.product == product
          and batch.ending is not none
          and batch.withdrawn is none
      }
    }
}

pub proof fn new_state_is_valid() { claim State {}.is_valid() }

fn is_pan(tx: Tx, pan: Str) -> Bool { tx.role == callers.pan_role and tx.user_id == pan }
