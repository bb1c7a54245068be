import server/scenarios { kill, start }
import ./answers { ask }
import ./refinery { boil, caller, choose_reference, grade_batch, start_batch, with_server }
import ./stages { Stage }
import ./synthetic { Outage, Plan }

with scenarios

test "a supervisor sees which stage ran long, after a crash too" {
  with_server(() => {
    boil("ref", Plan {}, true)
    boil("slow", Plan { seed: 1, stage_seconds: [600, 1200, 600, 6000, 900, 307] }, none)
    expect choose_reference("ref").status() == 200
    kill()
    start([])

    reply = ask("/batches/slow/stages")
    expect reply.text_at("longest_overrun") == "grow" and reply.text_at("reference") == "ref"
    expect reply.int_at("seconds") == 9607 and reply.int_at("lost_seconds") == 1207
    expect (reply.int_at("stages.3.lost_seconds") - 1200).abs() <= 120
    expect List.filled_by(6, i => reply.int_at("stages.{i}.seconds")).sum() == 9607

    aligned = ask("/batches/slow/alignment")
    expect aligned.json_at("matches.0") == `{"batch_second":0,"reference_second":0}`
    expect aligned.json_at("matches.{aligned.int_at("matches.size") - 1}")
      == `{"batch_second":9607,"reference_second":8400}`
    expect caller(each("lab", "pan-1")).get("/batches/slow/stages").status() == 403
  })
}

test "a reference is a passed batch of the product, with its stages in order" {
  with_server(() => {
    boil("ref", Plan { interval: 600 }, none)
    boil("other", Plan { interval: 600 }, true, product: "brown")
    expect choose_reference("nothing").text_at("error") == "unknown_batch"
    expect choose_reference("other").text_at("error") == "other_product"
    expect choose_reference("ref").text_at("error") == "reference_not_passed"
    _ = grade_batch("ref", true)
    expect choose_reference("ref", by: "lab").status() == 403
    too_late = [
      Stage { name: "a", starts_at_second: 0 },
      Stage { name: "b", starts_at_second: 8400 },
    ]
    expect choose_reference("ref", copy too_late).text_at("error") == "stage_too_late"
    for marks in [
      "",
      `{"name":"a","starts_at_second":1}`,
      `{"name":"a","starts_at_second":0},{"name":"b","starts_at_second":0}`,
      `{"name":"a","starts_at_second":0},{"name":"a","starts_at_second":9}`,
    ] {
      body = `{"batch":"ref","stages":[` + marks + "]}"
      expect caller("sue").put("/products/white/reference", body).status() == 400
    }

    expect ask("/products/white/reference").status() == 404
    _ = choose_reference("ref")
    expect ask("/products/white/reference").text_at("stages.3.name") == "grow"
  })
}

test "nothing is compared without a passed reference, or before it has finished" {
  with_server(() => {
    boil("ref", Plan { interval: 600 }, true)
    _ = start_batch("pan-1", "open")
    expect ask("/batches/ref/stages").text_at("error") == "no_reference"
    _ = choose_reference("ref")
    expect ask("/batches/open/stages").text_at("error") == "still_boiling"
    expect ask("/batches/nothing/stages").status() == 404
    _ = grade_batch("ref", false)
    expect ask("/batches/ref/stages").text_at("error") == "reference_not_passed"
    _ = grade_batch("ref", true)
    expect ask("/batches/ref/stages").json_at("longest_overrun") == "null"
  })
}

test "each product is compared with its own reference, which can be replaced" {
  with_server(() => {
    for (id, product) in [("w", "white"), ("b1", "brown"), ("b2", "brown")] {
      boil(id, Plan { interval: 600 }, true, product: product)
      expect choose_reference(id, product: product).status() == 200
    }

    view = each("stages", "alignment")
    expect ask("/batches/w/{view}").text_at("reference") == "w"
    expect ask("/batches/b1/{view}").text_at("reference") == "b2"
  })
}

test "an outage doesn't move time from one stage to another" {
  outage =
    each(Outage { from: 1500, to: 2700 }, Outage { to: 3000 }, Outage { from: 6000, to: 9000 })
  with_server(() => {
    boil("ref", Plan {}, true)
    boil("same", Plan { seed: 1, outages: [outage] }, none)
    _ = choose_reference("ref")
    reply = ask("/batches/same/stages")
    for i in 0..6 { expect reply.int_at("stages.{i}.lost_seconds").abs() <= 120 }
  })
}
