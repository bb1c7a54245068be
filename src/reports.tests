import server/scenarios
import ./answers { ask }
import ./refinery {
  boil, caller, choose_reference, grade_batch, start_batch, with_clock_at, with_server,
}
import ./synthetic { Fault, Plan, with_passed_batches, withdraw_stored }

with scenarios

fn growing_for(seconds: Int) -> Plan {
  Plan { seed: seconds, stage_seconds: [600, 1200, 600, seconds, 900, 300] }
}

fn boil_a_week() {
  boil("ref", Plan {}, true, at: "2027-02-01T00:00:00Z")
  boil("slow", growing_for(6000), false, pan: "pan-2", at: "2027-02-02T00:00:00Z")
  boil("quick", growing_for(4200), none, pan: "pan-2", at: "2027-02-03T00:00:00Z")
  boil("brown", growing_for(9000), true, at: "2027-02-03T00:00:00Z", product: "brown")
  _ = start_batch("pan-1", "open", "2027-02-04T00:00:00Z")
}

test "time lost is added up by stage and by pan, worst pan first" {
  with_server(() => {
    boil_a_week()
    expect ask("/products/white/time-lost").text_at("error") == "no_reference"
    _ = choose_reference("ref")
    lost = ask("/products/white/time-lost")
    expect lost.int_at("all_pans.batches") == 3 and lost.int_at("all_pans.lost_seconds") == 600
    expect List.filled_by(6, i => lost.int_at("all_pans.stages.{i}.lost_seconds")).sum() == 600
    expect lost.text_at("pans.0.pan") == "pan-2" and lost.int_at("pans.0.batches") == 2
    expect lost.text_at("pans.1.pan") == "pan-1" and lost.int_at("pans.1.lost_seconds") == 0

    grow = ["slow", "quick"].map(id => ask("/batches/{id}/stages").int_at("stages.3.lost_seconds"))
    expect lost.int_at("pans.0.stages.3.lost_seconds") == grow[0] + grow[1]
    expect lost.int_at("pans.0.stages.3.overrun_seconds") == grow[0]
    expect caller("lab").get("/products/white/time-lost").status() == 403
  })
}

test "a period includes its start and not its end" {
  with_server(() => {
    boil_a_week()
    _ = choose_reference("ref")
    one_day = "from=2027-02-02T00:00:00Z&to=2027-02-03T00:00:00Z"
    expect ask("/products/white/time-lost?{one_day}").int_at("all_pans.lost_seconds") == 1200
    expect ask("/products/white/batches?{one_day}").int_at("batches.size") == 1
    expect ask("/products/white/time-lost?from=2030-01-01T00:00:00Z").json_at("pans") == "[]"
    expect ask("/products/white/time-lost?from=2030-01-01T00:00:00Z&to=2029-01-01T00:00:00Z")
        .status()
      == 400
  })
}

test "a misspelled query name is ignored" {
  with_server(() => {
    boil_a_week()
    expect ask("/products/white/batches").int_at("batches.size") == 4
    expect ask("/products/white/batches?form=2030-01-01T00:00:00Z").body
      == ask("/products/white/batches").body
    expect ask("/products/white/batches?from=2030-01-01T00:00:00Z").json_at("batches") == "[]"
  })
}

test "batches are listed newest first, however odd their dates" {
  with_server(() => {
    _ = start_batch("pan-1", "now")
    far = "2199-12-31T23:59:59Z"
    with_clock_at(far, () => { expect start_batch("pan-1", "future", far).status() == 201 })
    expect start_batch("pan-1", "past", "0001-01-01T00:00:00Z").status() == 201
    first = ask("/products/white/batches?limit=2")
    expect first.text_at("batches.0.id") == "future" and first.text_at("batches.1.id") == "now"
    expect ask("/products/white/batches?cursor={first.text_at("next")}").text_at("batches.0.id")
      == "past"
  })
}

test "the band follows the lab's grades, and nothing else changes it" {
  with_server(() => {
    for i in 0..4 { boil("good-{i}", Plan { seed: i, interval: 120 }, true) }
    _ = choose_reference("good-0")
    expect ask("/products/white/band").text_at("error") == "too_few_passed"
    boil("good-4", Plan { seed: 4, interval: 120 }, true)
    first = ask("/products/white/band")
    expect first.int_at("batches.size") == 5 and first.int_at("points.size") == 71
    expect first.json_at("frozen_by") == "null"

    leak = Plan {
      interval: 120,
      faults: [Fault { sensor: :vacuum, offset: -9.0, from: 0, to: 9000 }],
    }

    boil("failed", leak, false)
    boil("ungraded", leak, none)
    boil("brown", leak, true, product: "brown")
    expect ask("/products/white/band").body == first.body

    for id in ["failed", "ungraded"] { _ = grade_batch(id, true) }
    expect ask("/products/white/band").json_at("points") != first.json_at("points")
    for id in ["failed", "ungraded"] { _ = grade_batch(id, false) }
    expect ask("/products/white/band").body == first.body
  })
}

test "a period with too many batches is refused, and not cut short" {
  stored = with_passed_batches(4)
  expect add_up_time_lost(stored, "white", Period {}, 4).all_pans.batches == 4
  expect add_up_time_lost(stored, "white", Period {}, 3) fails error.Error { status: 422, .. }
}

test "a withdrawn batch doesn't count toward a period's limit" {
  var stored = with_passed_batches(4)
  withdraw_stored(edit stored, "1")
  expect add_up_time_lost(stored, "white", Period {}, 3).all_pans.batches == 3
}
