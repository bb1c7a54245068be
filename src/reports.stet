// The routes that look at a product's batches together.
import error
import json { Json }
import server/http { Request, SignedIn }
import server/verbs { Verbs }
import ./band { BandPoint }
import ./baseline
import ./batches { BatchView }
import ./callers { Supervisor }
import ./membership
import ./paging { PageWanted, Period }
import ./state { database, Batch, State }
import ./time_lost { Loss, PanLoss, Tally }

pub fn add_routes(edit router: http.Router<Text>) {
  router.read("GET /products/:product/batches", list_batches)
  router.read("GET /products/:product/time-lost", show_time_lost)
  router.read("GET /products/:product/band", show_band)
}

data Batches { batches: List<BatchView>, next: Text? }
Batches is Json { writes_null = true }

fn list_batches(
  _: SignedIn<Text>,
  request: Request,
  product: Str,
  period: Period,
  wanted: PageWanted,
) -> Batches {
  (from, to) = period.keys(product)
  database.read(request, state => {
    newest_first = state.batches.all_by(it => it.started).from(from).before(to).reversed()
    page =
      newest_first.page(wanted.cursor, wanted.limit, (id, batch) => some(batches.view(id, batch)))
    Batches { batches: page.items, next: page.next }
  })
}

// Each batch in a report is aligned afresh, so this bounds one request's work.
const max_report_batches = 5_000

data TimeLost is Json { reference: Text, all_pans: Loss, pans: List<PanLoss> }

fn show_time_lost(_: Supervisor, request: Request, product: Str, period: Period) -> TimeLost {
  database.read(request, state => add_up_time_lost(state, product, period, max_report_batches))
}

fn add_up_time_lost(state: State, product: Str, period: Period, max_batches: Int) -> TimeLost {
  claim if succeeds {
    time_lost.add_up_to(result.pans.map(row => row.loss.value), result.all_pans)
  }

  claim if succeeds { time_lost.is_worst_first(result.pans) }

  // The total is how much longer the batches that were found took than the reference did.
  claim if succeeds and state.is_valid() {
    any finished_in(_, _, _, _) returned found {
      result.all_pans.batches == found.size
        and result.all_pans.lost_seconds
          == found.sum(row => seconds_over(state, row.0, result.reference))
    }
  }

  (from, to) = period.keys(product)
  base = baseline.of_product(state, product)
  found = finished_in(state, from, to, max_batches)
  var tally = Tally(base.stages)
  for at, (id, batch) in found {
    invariant if state.is_valid() {
      tally.all_pans.lost_seconds
        == found[..at].sum(row => seconds_over(state, row.0, base.reference.id))
    }

    tally.add(batch.pan, base.stage_times(baseline.load(state, id)))
  }

  TimeLost { reference: base.reference.id, all_pans: tally.all_pans, pans: tally.worst_first() }
}

spec fn seconds_over(state: State, id: Str, reference: Str) -> Int {
  (state.length_of(id) else 0) - (state.length_of(reference) else 0)
}

fn finished_in(
  state: State,
  from: (Text, Moment),
  to: (Text, Moment),
  max_batches: Int,
) -> List<(Text, Batch)> {
  claim if succeeds {
    every (id, batch) in result {
      state.batches.row(id) == batch and batch.ending is not none and batch.withdrawn is none
    }
  }

  found =
    state.batches.all_by(it => it.finished).from(from).before(to).limit(max_batches + 1).to_list()
  if found.size > max_batches {
    fail error.new(
      422,
      "Ask for a period with at most {max_batches} batches.",
      code: "period_too_long",
    )
  }

  found
}

data BandView { reference: Text, batches: List<Text>, frozen_by: Text?, points: List<BandPoint> }
BandView is Json { writes_null = true }

fn show_band(_: Supervisor, request: Request, product: Str) -> BandView {
  database.read(request, state => {
    claim if succeeds {
      membership.are_members(state, product, result.batches)
        and result.frozen_by == state.freezes.row(product)?.by
    }

    band = membership.band_without(state, baseline.of_product(state, product), none)
    BandView {
      reference: band.reference.id,
      batches: band.members,
      frozen_by: state.freezes.get(product)?.by,
      points: band.points,
    }
  })
}
