// The routes that judge batches against the normal band.
import error
import format
import json { Json }
import server/http { Request }
import server/verbs { Verbs }
import ./band { Band }
import ./baseline { Baseline, ProfiledBatch, may_be_in_band }
import ./batches { BatchView }
import ./callers { Supervisor }
import ./departure { Departure }
import ./membership
import ./paging { PageWanted, Period }
import ./stages { StageTime }
import ./state { database, Batch }

pub fn add_routes(edit router: http.Router<Text>) {
  router.read("GET /batches/:id/departure", show)
  router.read("GET /products/:product/departures", list_poor_batches)
}

pub data DepartureView is Json { at: Moment, stage: Text, found: format.Flat<Departure> }

pub fn view(found: Departure, times: [StageTime], started_at: Moment) -> DepartureView {
  DepartureView {
    at: started_at + Duration.from_seconds(found.second),
    stage: stages.stage_at(times, found.second),
    found: format.Flat(found),
  }
}

fn judge(base: Baseline, band: Band, batch: ProfiledBatch, started_at: Moment) -> DepartureView? {
  proved require not band.includes(batch.id)

  found = try departure.first_lasting(band, batch)
  view(found, base.stage_times(batch), started_at)
}

data Judgment {
  reference: Text,
  band_batches: List<Text>,
  departure: DepartureView?,
  unjudged_seconds: Int,
}

Judgment is Json { writes_null = true }

// Any finished batch can be judged, so a supervisor needn't wait for the lab.
fn show(_: Supervisor, request: Request, id: Str) -> Judgment {
  database.read(request, state => {
    claim if succeeds {
      state.batches.row(id) is some(judged)
        and result.reference != id
        and every member in result.band_batches {
          member != id and may_be_in_band(state, member, judged.product)
        }
    }

    stored = batches.finished_batch(state, id)
    base = baseline.of_product(state, stored.product)
    if base.reference.id == id {
      fail error.conflict("The band is built around this batch.", code: "is_reference")
    }

    band = membership.band_without(state, base, id)
    batch = baseline.load(state, id)
    Judgment {
      reference: base.reference.id,
      band_batches: band.members,
      departure: judge(base, band, batch, stored.started_at),
      unjudged_seconds: batch.profile.silent_seconds(base.reference.profile),
    }
  })
}

data PoorBatch { batch: BatchView, departure: DepartureView?, unjudged_seconds: Int }
PoorBatch is Json { writes_null = true }

data PoorBatches {
  reference: Text,
  band_batches: List<Text>,
  batches: List<PoorBatch>,
  next: Text?,
}

PoorBatches is Json { writes_null = true }

fn list_poor_batches(
  _: Supervisor,
  request: Request,
  product: Str,
  period: Period,
  wanted: PageWanted,
) -> PoorBatches {
  (from, to) = period.keys(product)
  database.read(request, state => {
    claim if succeeds {
      every member in result.band_batches { may_be_in_band(state, member, product) }
    }

    base = baseline.of_product(state, product)

    // No failed batch is in any band, so one serves for them all.
    band = membership.band_without(state, base, none)
    newest_first = state.batches.all_by(it => it.failed).from(from).before(to).reversed()
    page =
      newest_first.page(wanted.cursor, wanted.limit, (id, stored) => some((copy id, copy stored)))
    var poor = List<PoorBatch>()
    for (id, stored) in page.items {
      batch = baseline.load(state, id)
      if batch.is_passed() { panic("the index has only failed batches") }
      poor.push(PoorBatch {
        batch: batches.view(id, stored),
        departure: judge(base, band, batch, stored.started_at),
        unjudged_seconds: batch.profile.silent_seconds(base.reference.profile),
      })
    }

    PoorBatches {
      reference: base.reference.id,
      band_batches: band.members,
      batches: poor,
      next: page.next,
    }
  })
}
