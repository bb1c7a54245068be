import tasks
import server/scenarios { Reply, kill, power_loss, start }
import ./answers { ask, departure_of, expect_refused, fields, of_each, progress_of }
import ./refinery {
  begin, boil, choose_reference, freeze_band, grade_batch, on_day, restore, unfreeze_band,
  with_good_batches, with_server, withdraw,
}
import ./synthetic { Fault, Outage, Plan, usual }

with scenarios

const six_good = `["g6","g5","g4","g3","g2","g1"]`

fn weak() -> Plan {
  Plan { ..usual(), faults: [Fault { sensor: :vacuum, offset: -3.0, from: 3000, to: 6001 }] }
}

fn shown_band(product: Str = "white") -> Reply { ask("/products/{product}/band") }

fn expect_frozen_by(reply: Reply, name: Str?) {
  expect reply.status() == 200 and reply.body == `{"frozen_by":` + json.encode(name) + "}"
}

fn vacuum_at_3000() -> Text {
  fields(shown_band(), "reference_second vacuum.low vacuum.high", "points.100.")
}

fn expect_poor_departs() {
  judged = departure_of("poor")
  expect judged.json_at("band_batches") == six_good
  expect fields(judged, "sensor side stage second until_second", "departure.")
    == "vacuum below grow 3000 6000"
  expect fields(judged, "value normal.low normal.high", "departure.") == "77.50 79.50 81.50"

  listed = ask("/products/white/departures")
  expect fields(listed, "band_batches batches.0.batch.id") == "{six_good} poor"
  expect listed.json_at("batches.0.departure") == judged.json_at("departure")
}

test "freezing a band changes only who it's frozen by" {
  with_good_batches(() => {
    before = shown_band()
    expect fields(before, "batches frozen_by") == "{six_good} null"
    expect vacuum_at_3000() == "3000 79.50 81.50"
    expect_frozen_by(freeze_band("sue"), "sue")
    expect shown_band().body == before.body.replace(`"frozen_by":null`, `"frozen_by":"sue"`)
  })
}

// sue froze the band on g1 to g6, and the scene is given it as it was then. Of four weak batches,
// "old" and "new" have passed since, "poor" has failed, and "live" is boiling.
fn with_weak_batches(scene: fn(Reply)) {
  with_good_batches(() => {
    boil("old", weak(), none, at: "2027-01-31T06:00:00Z")
    expect_frozen_by(freeze_band("sue"), "sue")
    frozen = shown_band()
    expect grade_batch("old", true).status() == 200
    boil("new", weak(), true, at: on_day(7))
    boil("poor", weak(), false, at: on_day(8))
    begin("live", 9, weak(), 4200)
    scene(frozen)
  })
}

test "no batch joins a frozen band, whenever it started" {
  with_weak_batches(frozen => {
    expect shown_band().body == frozen.body
    expect_poor_departs()
  })
}

test "a boiling batch is judged by the frozen band" {
  with_weak_batches(_ => {
    live = progress_of("live")
    expect live.json_at("band_batches") == six_good
    expect of_each(live, "out_now", "sensor side second until_second") == ["vacuum below 3000 4200"]
    expect ask("/boiling").json_at("batches.0.progress") == live.body
  })
}

test "a freeze lasts through a restart, a second freeze and a new reference" {
  with_weak_batches(frozen => {
    kill()
    start([])
    expect_frozen_by(freeze_band("sam"), "sue")
    expect shown_band().body == frozen.body
    expect choose_reference("g2").status() == 200
    expect fields(shown_band(), "reference batches frozen_by") == "g2 {six_good} sue"
    expect_poor_departs()
  })
}

test "another product's band isn't frozen while it's refused, and goes on following its batches" {
  with_weak_batches(frozen => {
    for day in 1..=4 {
      boil("b{day}", usual(), true, at: on_day(day), product: "brown")
    }

    expect_refused(freeze_band("sue", "brown"), "no_reference")
    expect choose_reference("b1", product: "brown").status() == 200
    expect_refused(freeze_band("sue", "brown"), "too_few_passed")
    begin("b-live", 10, usual(), 30, "brown")
    expect of_each(ask("/boiling"), "batches", "batch.id problem")
      == ["b-live too_few_passed", "live null"]

    for day in 5..=6 {
      boil("b{day}", usual(), true, at: on_day(day), product: "brown")
    }

    expect fields(shown_band("brown"), "batches frozen_by")
      == `["b6","b5","b4","b3","b2","b1"] null`
    expect shown_band().body == frozen.body
  })
}

test "only a supervisor unfreezes a band, and unfreezing another product doesn't" {
  with_weak_batches(_ => {
    for name in ["pan-1", "lab"] {
      expect freeze_band(name).status() == 403 and unfreeze_band(name).status() == 403
    }

    expect_frozen_by(unfreeze_band("sue", "nothing"), none)
    expect fields(shown_band(), "batches frozen_by") == "{six_good} sue"
  })
}

test "once a band is unfrozen, the weak batches that passed are normal" {
  with_weak_batches(_ => {
    kill()
    start([])
    expect choose_reference("g2").status() == 200
    for _ in 0..2 { expect_frozen_by(unfreeze_band("sam"), none) }
    eight = `["new","g6","g5","g4","g3","g2","g1","old"]`
    expect fields(shown_band(), "batches frozen_by") == "{eight} null"
    expect vacuum_at_3000() == "3000 76.50 81.50"
    expect departure_of("poor").json_at("departure") == "null"
    expect progress_of("live").json_at("out_now") == "[]"
    expect_frozen_by(freeze_band("sam"), "sam")
    expect fields(shown_band(), "batches frozen_by") == "{eight} sam"
  })
}

test "a frozen batch is out while it's failed, withdrawn or judged, and the band stays frozen" {
  with_good_batches(() => {
    expect_frozen_by(freeze_band("sue"), "sue")
    frozen = shown_band()
    boil("new", weak(), true, at: on_day(7))
    five = `["g6","g5","g3","g2","g1"]`
    expect departure_of("g4").json_at("band_batches") == five
    expect grade_batch("g4", false).status() == 200
    expect shown_band().json_at("batches") == five

    expect withdraw("g6").status() == 200
    expect_refused(shown_band(), "too_few_passed")
    expect shown_band().text_at("message").ends_with("None can join it while it's frozen.")
    expect_frozen_by(freeze_band("sam"), "sue")

    expect restore("g6").status() == 200 and grade_batch("g4", true).status() == 200
    expect shown_band().body == frozen.body
  })
}

test "a batch that was out of the band at the freeze stays out, even as its reference" {
  with_good_batches(() => {
    boil("away", weak(), true, at: on_day(7))
    boil("retested", weak(), false, at: on_day(8))
    expect withdraw("away").status() == 200
    expect_frozen_by(freeze_band("sue"), "sue")
    expect restore("away").status() == 200 and grade_batch("retested", true).status() == 200
    expect choose_reference("away").status() == 200
    expect fields(shown_band(), "reference batches") == "away {six_good}"
    expect vacuum_at_3000() == "3000 79.50 81.50"
  })
}

test "a freeze gets the band's own refusal, and then freezes nothing" {
  code = each("too_few_passed", "reference_not_passed")
  with_server(() => {
    for day in 1..=4 { boil("g{day}", usual(), true, at: on_day(day)) }
    boil("patchy", Plan { outages: [Outage { from: 3000, to: 6000 }] }, true, at: on_day(5))
    expect choose_reference("g1").status() == 200
    expect grade_batch("g1", code != "reference_not_passed").status() == 200
    refused = freeze_band("sue")
    expect_refused(refused, code)
    expect refused.body == shown_band().body

    expect grade_batch("g1", true).status() == 200
    boil("g6", usual(), true, at: on_day(6))
    expect fields(shown_band(), "batches.0 frozen_by") == "g6 null"
  })
}

test "a name that no product could have is just a product that isn't known" {
  product = each("a%20b", "x".repeat(4000))  // The server refuses a path of over 4,096 bytes.
  with_server(() => {
    expect_refused(freeze_band("sue", product), "no_reference")
    expect_frozen_by(unfreeze_band("sue", product), none)
  })
}

// g1 to g5 have three readings each, so that many orders can be tried. g6 has no grade yet.
fn with_small_band(scene: fn()) {
  with_server(() => {
    for day in 1..=6 {
      boil("g{day}", Plan { interval: 4200 }, if day < 6 { true } else { none }, at: on_day(day))
    }

    expect choose_reference("g1").status() == 200
    scene()
  })
}

test "of two supervisors who freeze together, both are told the one who did" {
  with_small_band(() => {
    (sues, sams) =
      simulate(only: [], () => tasks.all(() => freeze_band("sue"), () => freeze_band("sam")))
    for reply in [sues, sams] { expect_frozen_by(reply, shown_band().text_at("frozen_by")) }
  })
}

test "a batch that passes during a freeze is in it just if it was in the band by then" {
  with_small_band(() => {
    (frozen, seen) = simulate(
      only: [],
      () => tasks.all(
        () => freeze_band("sue"),
        () => {
          expect grade_batch("g6", true).status() == 200
          shown_band()
        },
      ),
    )

    expect_frozen_by(frozen, "sue")
    expect shown_band().json_at("batches") == seen.json_at("batches")
  })
}

test "whatever fails, a freeze that was answered lasts" {
  with_small_band(() => {
    reply = simulate(() => freeze_band("sue"))
    power_loss()
    start([])
    expect grade_batch("g6", true).status() == 200
    shown = fields(shown_band(), "frozen_by batches.0")
    expect shown == "sue g5" or (shown == "null g6" and reply.end is not :status(200))
  })
}
