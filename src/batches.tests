import tasks
import server/scenarios { anonymous, kill }
import ./refinery { caller, finish_batch, grade_batch, post_levels, start_batch, with_server }

with scenarios

test "a batch outlasts a crash, and only a repeat may use its id" {
  with_server(() => {
    expect start_batch("pan-1", "b1").status() == 201
    kill()
    scenarios.start([])
    again = start_batch("pan-1", "b1")
    expect again.status() == 200 and again.text_at("pan") == "pan-1"
    expect start_batch("pan-2", "b1").text_at("error") == "id_taken"
    expect start_batch("pan-1", "b1", product: "brown").status() == 409
    expect start_batch("pan-1", "b1", at: "2027-02-01T07:00:00Z").status() == 409
  })
}

test "only a pan starts a batch, and only with plain names" {
  with_server(() => {
    expect anonymous().put("/batches/b1", `{}`).status() == 401
    expect start_batch("stranger", "b1").status() == 401
    expect start_batch("lab", "b1").status() == 403
    expect start_batch("sue", "b1").status() == 403
    expect start_batch("pan-1", "b%201").status() == 400
    expect start_batch("pan-1", "b1", product: "").status() == 400
    expect start_batch("pan-1", "b1", at: "yesterday").status() == 400
  })
}

test "a batch finishes once, after its last reading" {
  with_server(() => {
    _ = start_batch("pan-1", "b1")
    _ = post_levels("pan-1", "b1", [(0, 1.0)])
    expect finish_batch("pan-1", "b1", 100).text_at("error") == "too_few_readings"
    _ = post_levels("pan-1", "b1", [(60, 2.0)])
    expect finish_batch("pan-1", "b1", 59).text_at("error") == "ends_too_early"
    expect finish_batch("pan-2", "b1", 100).status() == 403
    expect caller("sue").get("/batches/b1").json_at("seconds") == "null"

    expect finish_batch("pan-1", "b1", 100).int_at("longest_gap_seconds") == 60
    expect finish_batch("pan-1", "b1", 100).status() == 200
    expect finish_batch("pan-1", "b1", 101).text_at("error") == "finished"
    expect post_levels("pan-1", "b1", [(90, 3.0)]).text_at("error") == "finished"
    expect post_levels("pan-1", "b1", [(60, 2.0)]).int_at("added") == 0
    expect start_batch("pan-1", "b1").int_at("seconds") == 100
  })
}

test "a reading that races the finish is either in the batch or refused" {
  with_server(() => {
    _ = start_batch("pan-1", "b1")
    _ = post_levels("pan-1", "b1", [(0, 1.0), (10, 2.0)])
    (posted, finished) = simulate(
      only: [],
      () => tasks.all(
        () => post_levels("pan-1", "b1", [(60, 3.0)]),
        () => finish_batch("pan-1", "b1", 100),
      ),
    )

    expect [(200, 50), (409, 90)].has((posted.status(), finished.int_at("longest_gap_seconds")))
  })
}

test "only the lab grades a batch, once it has finished, and it may grade it again" {
  with_server(() => {
    _ = start_batch("pan-1", "b1")
    _ = post_levels("pan-1", "b1", [(0, 1.0), (10, 2.0)])
    expect grade_batch("b1", true).text_at("error") == "still_boiling"
    _ = finish_batch("pan-1", "b1", 10)
    expect grade_batch("b1", true, by: "pan-1").status() == 403
    expect grade_batch("b1", true, by: "sue").status() == 403
    expect grade_batch("b2", true).status() == 404
    expect caller("lab").put("/batches/b1/grade", `{"label":"A"}`).status() == 400
    expect grade_batch("b1", true).json_at("grade.passed") == "true"
    expect grade_batch("b1", false).status() == 200
    expect caller("sue").get("/batches/b1").json_at("grade") == `{"label":"A","passed":false}`
  })
}
