// Reads what a comparison needs from the store. Nothing that's worked out from it is saved, so a
// new grade or reference takes effect at once.
import error
import ./alignment { Alignment }
import ./batches
import ./profiles { Profile }
import ./references
import ./stages { Stages, StageTime }
import ./state { Grade, State }

// A batch as it's compared. One that's still boiling is taken to have ended at its latest reading.
pub data ProfiledBatch { id: Text, grade: Grade?, profile: Profile }

pub fn ProfiledBatch.is_passed(self) -> Bool { @grade is some(grade) and grade.passed }

pub spec fn was_passed(state: State, id: Str) -> Bool {
  state.batches.row(id) is some(batch) and batch.grade is some(grade) and grade.passed
}

pub spec fn is_of(state: State, id: Str, product: Str) -> Bool {
  state.batches.row(id) is some(batch) and batch.product == product
}

pub spec fn is_withdrawn(state: State, id: Str) -> Bool {
  state.batches.row(id) is some(batch) and batch.withdrawn is not none
}

pub spec fn may_shape_band(state: State, id: Str, product: Str) -> Bool {
  was_passed(state, id) and is_of(state, id, product) and not is_withdrawn(state, id)
}

// While the product is frozen, a batch also has to have been in its band at the freeze.
pub spec fn may_be_in_band(state: State, id: Str, product: Str) -> Bool {
  may_shape_band(state, id, product)
    and if state.freezes.row(product) is some(freeze) { freeze.batches.has(id) }
}

pub fn load(state: State, id: Str) -> ProfiledBatch {
  claim result.id == id and state.profiles.row(id) == some(result.profile)
  claim state.batches.row(id) is some(stored) and result.grade == stored.grade
  claim if state.is_valid() { state.length_of(id) == result.profile.seconds }

  batch = state.batches.get(id) else panic("the batch exists")
  profile = state.profiles.get(id) else panic("a finished batch has a profile")
  ProfiledBatch { id, grade: batch.grade, profile }
}

pub fn load_so_far(state: State, id: Str) -> ProfiledBatch {
  claim if succeeds {
    state.batches.row(id) is some(stored) and stored.grade is none
  }

  claim if succeeds {
    result.id == id and state.is_latest_reading(id, result.profile.seconds)
  }

  stored = state.batches.get(id) else panic("the batch exists")
  if stored.ending is not none {
    fail error.conflict("The batch has finished.", code: "finished")
  }

  readings = batches.enough_readings(state, id)
  ProfiledBatch {
    id,
    grade: none,
    profile: Profile.of_readings(readings, readings[readings.size - 1].second),
  }
}

// What a product's batches are compared with.
pub data Baseline { product: Text, reference: ProfiledBatch, stages: Stages }

pub fn of_product(state: State, product: Str) -> Baseline {
  claim if succeeds {
    result.reference.is_passed() and was_passed(state, result.reference.id)
  }

  claim if succeeds and state.is_valid() { may_shape_band(state, result.reference.id, product) }
  claim if succeeds {
    result.product == product
      and state.references.row(product) is some(saved)
      and result.reference.id == saved.batch
      and result.stages == saved.stages
      and state.profiles.row(saved.batch) == result.reference.profile
  }

  chosen = state.references.get(product)
    else fail error.conflict("The product has no reference batch yet.", code: "no_reference")

  // The lab may have failed the reference since it was chosen.
  reference = load(state, chosen.batch)
  if not reference.is_passed() { fail references.not_passed() }

  // Earlier releases let a supervisor choose one with a silence.
  references.require_no_silence(reference.profile)
  Baseline { product, reference, stages: chosen.stages }
}

pub fn Baseline.align(self, batch: ProfiledBatch) -> Alignment {
  Alignment(batch.profile, @reference.profile)
}

pub fn Baseline.stage_times(self, batch: ProfiledBatch) -> List<StageTime> {
  claim result.sum(time => time.seconds) == batch.profile.seconds
  claim result.sum(time => time.lost_seconds) == batch.profile.seconds - @reference.profile.seconds
  claim every time in result { time.seconds >= 0 }
  claim stages.follow_one_another(result)

  stages.stage_times(@align(batch), @stages)
}
