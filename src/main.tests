import json
import random
import server/access_test { Customer }
import server/request_search
import server/scenarios { Reply, anonymous, power_loss }
import ./answers { ask, progress_of }
import ./plain_server { Action, Kept, PlainServer, random_action }
import ./refinery {
  boil, caller, choose_reference, finish_batch, grade_batch, post_levels, restore, start_batch,
  freeze_band, unfreeze_band, with_server, withdraw,
}
import ./stages { Stage }
import ./synthetic { Plan }

fn set_up(name: Str) -> Customer {
  for i in 0..7 { boil("{name}-{i}", Plan { seed: i, interval: 1200 }, i < 6) }
  _ = choose_reference("{name}-0")
  _ = start_batch("pan-1", "{name}-open")
  _ = post_levels("pan-1", "{name}-open", [(0, 1.0), (30, 2.0)])
  _ = withdraw("{name}-open")
  _ = start_batch("pan-2", "{name}-watched")
  _ = post_levels("pan-2", "{name}-watched", [(0, 1.0), (30, 2.0)])
  _ = ask("/batches/{name}-6/departure")
  Customer { people: [caller("sue"), caller("lab"), caller("pan-1"), caller("pan-2")] }
}

test "no sequence of requests breaks a rule or gets a 500" (seed: request_search.Seed)
    with scenarios {
  set_time_limit(120s)
  request_search.run(with_server, seed, set_up)
}

fn set_up_roles(name: Str) -> Customer {
  Customer {
    ..set_up(name),
    refused: [
      (caller("sue"), "PUT POST DELETE /batches/* except /batches/:id/withdrawal"),
      (
        caller("lab"),
        "GET /* except /healthz /batches/:id /batches/:id/readings /products/:product/batches",
      ),
      (caller("lab"), "PUT POST DELETE /* except /batches/:id/grade"),
      (
        caller("pan-1"),
        "GET /* except /healthz /batches/:id /batches/:id/readings /products/:product/batches",
      ),
      (
        caller("pan-1"),
        "PUT POST DELETE /* except /batches/:id /batches/:id/readings /batches/:id/finish",
      ),
    ],
  }
}

test "each route, including any new one, refuses the roles that it isn't for" with scenarios {
  set_time_limit(5m)
  access_test.run(with_server, set_up_roles, [:shared("/*")])
}

test "any caller may read a batch, only a supervisor may compare, and a stranger gets nothing"
    with scenarios {
  with_server(() => {
    _ = set_up("b")
    for (path, is_for_all) in [
      ("/batches/b-1", true),
      ("/batches/b-1/readings", true),
      ("/products/white/batches", true),
      ("/batches/b-1/alignment", false),
      ("/batches/b-1/stages", false),
      ("/batches/b-1/departure", false),
      ("/batches/b-open/progress", false),
      ("/boiling", false),
      ("/products/white/reference", false),
      ("/products/white/band", false),
      ("/products/white/time-lost", false),
      ("/products/white/departures", false),
    ] {
      expect ask(path).status() == 200
      for name in ["lab", "pan-1", "pan-2"] {
        expect caller(name).get(path).status() == if is_for_all { 200 } else { 403 }
      }

      expect anonymous().get(path).status() == 401 and caller("stranger").get(path).status() == 401
    }
  })
}

fn send(action: Action) -> Reply {
  match action {
    :start(id, batch) => start_batch(batch.pan, id, "2027-02-0{batch.day}T00:00:00Z", batch.product)
    :post(id, pan, levels) => post_levels(pan, id, levels.map(((at, level)) => (at, F64(level))))
    :finish(id, pan, seconds) => finish_batch(pan, id, seconds)
    :grade(id, passed) => grade_batch(id, passed)
    :choose(id) => choose_reference(id, [Stage { name: "all", starts_at_second: 0 }])
    :withdraw(id, by, reason) => withdraw(id, reason, by)
    :restore(id, by) => restore(id, by)
    :freeze(product, by) => freeze_band(by, product)
    :unfreeze(product, by) => unfreeze_band(by, product)
  }
}

fn sorted_texts(reply: Reply, list: Str, field: Str = "") -> List<Text> {
  List.filled_by(reply.int_at("{list}.size"), at => reply.text_at("{list}.{at}{field}")).sorted()
}

fn expect_same_histories(plain: PlainServer) {
  for id, batch in plain.batches {
    stored = ask("/batches/{id}/readings")
    expect List.filled_by(stored.int_at("readings.size"), at => {
      (stored.int_at("readings.{at}.second"), stored.json_at("readings.{at}.level"))
    }) == batch.levels.map((second, level) => (second, "{level}.00")).sorted()
  }
}

// A product's list has its withdrawn batches too.
fn expect_same_list(plain: PlainServer) {
  listed = ask("/products/white/batches")
  expect listed.int_at("batches.size")
    == plain.batches.count((_, batch) => batch.product == "white")
  for at in 0..listed.int_at("batches.size") {
    batch = plain.batches[listed.text_at("batches.{at}.id")]
    withdrawn = batch.withdrawn.map(
      ((by, reason)) => json.object().put("by", by).put("reason", reason).finish()
    )
    expect listed.json_at("batches.{at}.withdrawn") == (withdrawn else "null")
    expect listed.json_at("batches.{at}.seconds") == json.encode(batch.seconds)
  }
}

fn expect_same_floor(plain: PlainServer) {
  expected = plain.floor()
  var cursor = ""
  for at, (id, problem) in expected {
    page = ask("/boiling?limit=1&cursor={cursor}")
    expect sorted_texts(page, "batches", ".batch.id") == [id]
    expect page.json_at("batches.0.problem") == json.encode(problem)
    own = progress_of(id)
    if problem is some(code) {
      expect own.text_at("error") == code and page.json_at("batches.0.progress") == "null"
    } else {
      expect page.json_at("batches.0.progress") == own.body
      expect own.int_at("second") == plain.batches[id].levels.keys().max()
      expect sorted_texts(own, "band_batches") == plain.band()
    }

    if at + 1 < expected.size {
      cursor = page.text_at("next")
    } else {
      expect page.json_at("next") == "null"
    }
  }

  expect ask("/boiling").int_at("batches.size") == expected.size
}

fn expect_same_reports(plain: PlainServer) {
  lost = ask("/products/white/time-lost?from=2027-02-02T00:00:00Z")
  poor = ask("/products/white/departures")
  usual_seconds = plain.reference_seconds() else {
    expect lost.status() == 409 and poor.status() == 409
    return
  }

  counted =
    plain.white(batch => batch.seconds is not none and batch.day >= 2).map(id => plain.batches[id])
  expect lost.int_at("all_pans.batches") == counted.size
  for at in 0..lost.int_at("pans.size") {
    own = counted.filter(batch => batch.pan == lost.text_at("pans.{at}.pan"))
    expect lost.int_at("pans.{at}.batches") == own.size
    expect lost.int_at("pans.{at}.lost_seconds")
      == own.sum(batch => (batch.seconds else panic("it has finished")) - usual_seconds)
  }

  members = plain.band()
  band = ask("/products/white/band")
  if members.size < 5 {
    expect poor.text_at("error") == "too_few_passed" and band.text_at("error") == "too_few_passed"
  } else {
    newest_first = members.sorted_by(id => (plain.batches[id].day, id[..])).reversed()
    expect band.json_at("batches") == json.encode(newest_first)
    expect band.json_at("frozen_by") == json.encode(plain.frozen_by)
    expect sorted_texts(poor, "band_batches") == members
    expect sorted_texts(poor, "batches", ".batch.id") == plain.white(batch => batch.passed == false)
  }
}

test "the server agrees with a plain version, through power failures" (seed: Int) with scenarios {
  set_time_limit(120s)
  var rng = random.new(seed), actions = List<Action>()
  for i in 0..6 {
    (id, pan) = ("good-{i}", "pan-{1 + i % 2}")
    actions.push(:start(id, Kept { pan, product: "white", day: 1 + i % 3 }))
    actions.push(:post(id, pan, [(0, 0), (10, 1)]))
    actions.push(:finish(id, pan, 20 + i))
    actions.push(:grade(id, true))
  }

  // No later action names this one, so there's always a batch to watch.
  actions.push(:start("open", Kept { pan: "pan-1", product: "white", day: 2 }))
  actions.push(:post("open", "pan-1", [(0, 0), (10, 1)]))
  for _ in 0..100 { actions.push(random_action(edit rng)) }
  with_server(() => {
    var plain = PlainServer {}
    for done, action in actions {
      expect send(action).status() == plain.apply(action)
      if done % 40 == 39 {
        power_loss()
        scenarios.start([])
      }

      if done % 4 == 3 {
        expect_same_reports(plain)
        expect_same_list(plain)
        expect_same_floor(plain)
      }
    }

    expect_same_histories(plain)
  })
}
