// Compares a boiling batch's readings so far with as much of the reference as it has got through.
import json { Json }
import ./alignment { Alignment }
import ./band { Band }
import ./baseline { Baseline, ProfiledBatch, may_be_in_band, was_passed }
import ./departure
import ./departure_routes { DepartureView }
import ./matching
import ./membership
import ./stages { StageTime }
import ./state { State }

// What a product's boiling batches are judged by. None of them has a grade, so none is in any band,
// and one band serves for them all.
pub data Standard { base: Baseline, band: Band }

pub spec fn Standard.is_allowed(self, state: State, product: Str) -> Bool {
  @band.reference == @base.reference
    and state.references.row(product)?.batch == some(@base.reference.id)
    and was_passed(state, @base.reference.id)
    and every id in @band.members { may_be_in_band(state, id, product) }
}

pub fn standard_of(state: State, product: Str) -> Standard {
  claim if succeeds { result.is_allowed(state, product) }

  base = baseline.of_product(state, product)
  band = membership.band_without(state, base, none)
  Standard { base, band }
}

pub data Progress {
  reference: Text,
  band_batches: List<Text>,
  second: Int,
  reference_second: Int,
  lost_seconds: Int,
  expected_end: Moment,
  stage: Text,
  stages: List<StageTime>,
  departure: DepartureView?,
  unjudged_seconds: Int,
  out_now: List<DepartureView>,
}

pub Progress is Json { writes_null = true }

pub spec fn Progress.adds_up(self) -> Bool {
  (every time in @stages { time.seconds >= 0 })
    and @stages.sum(time => time.seconds) == @second
    and @stages.sum(time => time.lost_seconds) == @lost_seconds
    and @lost_seconds == @second - @reference_second
    and stages.follow_one_another(@stages)
}

pub fn of_batch(batch: ProfiledBatch, started_at: Moment, standard: Standard) -> Progress {
  proved require not standard.band.includes(batch.id)
  claim result.adds_up() and result.second == batch.profile.seconds
  claim result.reference == standard.base.reference.id
    and result.band_batches == standard.band.members

  Standard { base, band } = standard
  reference = base.reference.profile
  reached = matching.reached(batch.profile, reference)
  lost_seconds = batch.profile.seconds - reached
  aligned = Alignment.up_to(batch.profile, reference, reached)
  times = stages.stage_times(aligned, stages.begun_by(base.stages, reached))
  lasting = departure.all_lasting(band, batch, reached)
  Progress {
    reference: base.reference.id,
    band_batches: band.members,
    second: batch.profile.seconds,
    reference_second: reached,
    lost_seconds,
    expected_end: started_at + Duration.from_seconds(reference.seconds + lost_seconds),
    stage: times[times.size - 1].name,
    departure: departure.first_of(lasting)
      .map(found => departure_routes.view(found, times, started_at)),
    unjudged_seconds: batch.profile.silent_seconds(reference),
    out_now: departure.going_on(lasting, batch)
      .map(found => departure_routes.view(found, times, started_at)),
    stages: times,
  }
}
