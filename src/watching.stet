// The routes by which a supervisor watches batches while they boil.
import error
import json { Json }
import server/http { Request }
import server/verbs { Verbs }
import ./baseline { may_be_in_band, was_passed }
import ./batches { BatchView }
import ./callers { Supervisor }
import ./paging { PageWanted }
import ./progress { Progress, Standard }
import ./state { database, Batch, State }

pub fn add_routes(edit router: http.Router<Text>) {
  router.read("GET /batches/:id/progress", show_progress)
  router.read("GET /boiling", list_boiling)
}

// It names its product's passed reference, and a band that the rules allow, and the batch is in
// neither.
spec fn is_fairly_judged(state: State, id: Str, shown: Progress) -> Bool {
  state.batches.row(id) is some(judged)
    and state.references.row(judged.product)?.batch == some(shown.reference)
    and shown.reference != id
    and was_passed(state, shown.reference)
    and every member in shown.band_batches {
      member != id and may_be_in_band(state, member, judged.product)
    }
}

spec fn is_sound(state: State, id: Str, shown: Progress) -> Bool {
  shown.adds_up()
    and state.is_latest_reading(id, shown.second)
    and is_fairly_judged(state, id, shown)
}

fn show_progress(_: Supervisor, request: Request, id: Str) -> Progress {
  database.read(request, state => {
    claim if succeeds { is_sound(state, id, result) }

    stored = error.found(state.batches.get(id))
    batch = baseline.load_so_far(state, id)
    progress.of_batch(batch, stored.started_at, progress.standard_of(state, stored.product))
  })
}

// It has either its progress, or the code with which that would be refused.
data Entry {
  batch: BatchView,
  quiet_seconds: Int,
  progress: Progress? = none,
  problem: Text? = none,
}

Entry is Json { writes_null = true }

data Floor { batches: List<Entry>, next: Text? }
Floor is Json { writes_null = true }

// A refusal is kept as a value, so that it can't keep any batch off the list.
type Prepared = ready(Standard) | refused(code: Text)

spec fn Prepared.is_allowed(self, state: State, product: Str) -> Bool {
  if self is :ready(standard) { standard.is_allowed(state, product) }
}

spec fn Entry.is_sound(self, state: State) -> Bool {
  @quiet_seconds >= 0
    and (@progress is none) != (@problem is none)
    and if @progress is some(shown) { is_sound(state, @batch.id, shown) }
}

fn list_boiling(_: Supervisor, request: Request, wanted: PageWanted) -> Floor {
  now = Clock.now()
  database.read(request, state => floor_page(state, wanted, now))
}

fn floor_page(state: State, wanted: PageWanted, now: Moment) -> Floor {
  // No refusal of a batch or a product refuses the list.
  claim succeeds and every entry in result.batches { entry.is_sound(state) }

  newest_first = state.batches.all_by(it => it.boiling).reversed()
  page =
    newest_first.page(wanted.cursor, wanted.limit, (id, stored) => some((copy id, copy stored)))

  // A band takes far longer to make than a batch does to judge, so each is made once.
  var by_product = Map<Text, Prepared>(), entries = List<Entry>()
  for (id, stored) in page.items {
    invariant every product, prepared in by_product { prepared.is_allowed(state, product) }

    if not by_product.has(stored.product) {
      by_product[stored.product] = prepare(state, stored.product)
    }

    entries.push(entry_of(state, id, stored, by_product[stored.product], now))
  }

  Floor { batches: entries, next: page.next }
}

fn prepare(state: State, product: Str) -> Prepared {
  claim result.is_allowed(state, product)

  :ready(progress.standard_of(state, product) catch e { return :refused(e.client_code()) })
}

fn entry_of(state: State, id: Str, stored: Batch, prepared: Prepared, now: Moment) -> Entry {
  proved require state.batches.row(id) == stored
  proved require prepared.is_allowed(state, stored.product)
  claim result.batch.id == id and result.is_sound(state)

  entry = Entry {
    batch: batches.view(id, stored),
    quiet_seconds: quiet_seconds(state, id, stored.started_at, now),
  }

  batch = baseline.load_so_far(state, id) catch e {
    return Entry { ..entry, problem: e.client_code() }
  }

  match prepared {
    :ready(standard) => Entry {
      ..entry,
      progress: progress.of_batch(batch, stored.started_at, standard),
    }
    :refused(code) => Entry { ..entry, problem: code }
  }
}

fn quiet_seconds(state: State, id: Str, started_at: Moment, now: Moment) -> Int {
  latest = state.readings.all().under(id).reversed().limit(1).map(row => row.key().1).first() else 0

  // A pan's clock may be ahead of the service's.
  max((now - started_at).seconds() - latest, 0)
}
