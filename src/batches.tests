import tasks
import server/scenarios { anonymous, kill, move_clock, power_loss }
import ./answers { ask }
import ./refinery {
  caller, choose_reference, finish_batch, grade_batch, post_levels, restore, start_batch,
  with_server, withdraw,
}
import ./stages { Stage }

with scenarios

test "a batch outlasts a crash, and only a repeat may use its id" {
  with_server(() => {
    expect start_batch("pan-1", "b1").status() == 201
    kill()
    scenarios.start([])
    again = start_batch("pan-1", "b1")
    expect again.status() == 200 and again.text_at("pan") == "pan-1"
    expect start_batch("pan-2", "b1").text_at("error") == "id_taken"
    expect start_batch("pan-1", "b1", product: "brown").status() == 409
    expect start_batch("pan-1", "b1", at: "2027-02-01T07:00:00Z").status() == 409
  })
}

test "only a pan starts a batch, and only with plain names" {
  with_server(() => {
    expect anonymous().put("/batches/b1", `{}`).status() == 401
    expect start_batch("stranger", "b1").status() == 401
    expect start_batch("lab", "b1").status() == 403
    expect start_batch("sue", "b1").status() == 403
    expect start_batch("pan-1", "b%201").status() == 400
    expect start_batch("pan-1", "b1", product: "").status() == 400
    expect start_batch("pan-1", "b1", at: "yesterday").status() == 400
  })
}

test "a batch finishes once, after its last reading" {
  with_server(() => {
    _ = start_batch("pan-1", "b1")
    _ = post_levels("pan-1", "b1", [(0, 1.0)])
    expect finish_batch("pan-1", "b1", 100).text_at("error") == "too_few_readings"
    _ = post_levels("pan-1", "b1", [(60, 2.0)])
    expect finish_batch("pan-1", "b1", 59).text_at("error") == "ends_too_early"
    expect finish_batch("pan-2", "b1", 100).status() == 403
    expect ask("/batches/b1").json_at("seconds") == "null"

    expect finish_batch("pan-1", "b1", 100).int_at("longest_gap_seconds") == 60
    expect finish_batch("pan-1", "b1", 100).status() == 200
    expect finish_batch("pan-1", "b1", 101).text_at("error") == "finished"
    expect post_levels("pan-1", "b1", [(90, 3.0)]).text_at("error") == "finished"
    expect post_levels("pan-1", "b1", [(60, 2.0)]).int_at("added") == 0
    expect start_batch("pan-1", "b1").int_at("seconds") == 100
  })
}

test "a reading that races the finish is either in the batch or refused" {
  with_server(() => {
    _ = start_batch("pan-1", "b1")
    _ = post_levels("pan-1", "b1", [(0, 1.0), (10, 2.0)])
    (posted, finished) = simulate(
      only: [],
      () => tasks.all(
        () => post_levels("pan-1", "b1", [(60, 3.0)]),
        () => finish_batch("pan-1", "b1", 100),
      ),
    )

    expect [(200, 50), (409, 90)].has((posted.status(), finished.int_at("longest_gap_seconds")))
  })
}

test "only the lab grades a batch, once it has finished, and it may grade it again" {
  with_server(() => {
    _ = start_batch("pan-1", "b1")
    _ = post_levels("pan-1", "b1", [(0, 1.0), (10, 2.0)])
    expect grade_batch("b1", true).text_at("error") == "still_boiling"
    _ = finish_batch("pan-1", "b1", 10)
    expect grade_batch("b1", true, by: "pan-1").status() == 403
    expect grade_batch("b1", true, by: "sue").status() == 403
    expect grade_batch("b2", true).status() == 404
    expect caller("lab").put("/batches/b1/grade", `{"label":"A"}`).status() == 400
    expect grade_batch("b1", true).json_at("grade.passed") == "true"
    expect grade_batch("b1", false).status() == 200
    expect ask("/batches/b1").json_at("grade") == `{"label":"A","passed":false}`
  })
}

test "whatever fails, a batch is either still boiling or finished with its history" {
  with_server(() => {
    _ = start_batch("pan-1", "b1")
    _ = post_levels("pan-1", "b1", [(0, 1.0), (10, 2.0)])
    reply = simulate(() => finish_batch("pan-1", "b1", 100))
    power_loss()
    scenarios.start([])
    is_finished = ask("/batches/b1").json_at("seconds") != "null"
    if reply.end is :status(200) { expect is_finished }
    expect post_levels("pan-1", "b1", [(60, 3.0)]).status() == if is_finished { 409 } else { 200 }

    expect finish_batch("pan-1", "b1", 100).status() == 200
    _ = grade_batch("b1", true)
    _ = choose_reference("b1", [Stage { name: "all", starts_at_second: 0 }])
    aligned = ask("/batches/b1/alignment")
    seconds = List.filled_by(
      aligned.int_at("matches.size"),
      at => aligned.int_at("matches.{at}.batch_second"),
    )
    expect seconds == [0, 10, 60, 100].filter(second => second != 60 or not is_finished)
  })
}

test "a start to the microsecond can be repeated after a crash" {
  with_server(() => {
    at = "2027-02-01T07:00:00.123456+01:00"
    expect start_batch("pan-1", "b1", at).status() == 201
    kill()
    scenarios.start([])
    expect start_batch("pan-1", "b1", at).status() == 200
  })
}

test "a batch has none of the readings of one whose id begins with its own" {
  with_server(() => {
    for id in ["b1", "b10"] { _ = start_batch("pan-1", id) }
    _ = post_levels("pan-1", "b1", [(0, 1.0), (100, 2.0)])
    _ = post_levels("pan-1", "b10", [(50, 3.0), (200, 4.0)])
    expect ask("/batches/b1/readings").int_at("readings.size") == 2
    expect finish_batch("pan-1", "b1", 100).int_at("longest_gap_seconds") == 100
  })
}

test "an id or a product has at most 64 bytes" {
  (name, status) = each(("x".repeat(64), 201), ("x".repeat(65), 400))
  with_server(() => {
    expect start_batch("pan-1", name).status() == status
    expect start_batch("pan-1", "b1", product: name).status() == status
  })
}

test "only a supervisor withdraws or restores a batch, and a refusal changes nothing" {
  with_server(() => {
    _ = start_batch("pan-2", "b1")
    if each(false, true) { expect withdraw("b1", "é".repeat(100)).status() == 200 }
    before = ask("/batches/b1")
    for name in ["pan-2", "lab"] {
      expect withdraw("b1", by: name).status() == 403 and restore("b1", by: name).status() == 403
    }

    for reason in ["", "x" + "é".repeat(100)] { expect withdraw("b1", reason).status() == 400 }
    expect caller("sue").put("/batches/b1/withdrawal", `{"reason":"x","by":"sam"}`).status() == 400
    expect withdraw("b2").status() == 404 and restore("b2").status() == 404
    expect ask("/batches/b1").body == before.body
  })
}

test "a later withdrawal replaces an earlier one, and the pan and the lab don't undo it" {
  with_server(() => {
    expect start_batch("pan-1", "b1").json_at("withdrawn") == "null"
    _ = withdraw("b1")
    _ = withdraw("b1", "x", by: "sam")
    expect post_levels("pan-1", "b1", [(0, 1.0), (10, 2.0)]).int_at("added") == 2
    for reply in [
      start_batch("pan-1", "b1"),
      finish_batch("pan-1", "b1", 10),
      grade_batch("b1", false),
    ] {
      expect reply.status() == 200 and reply.json_at("withdrawn") == `{"by":"sam","reason":"x"}`
    }

    expect choose_reference("b1").text_at("error") == "withdrawn"
  })
}

test "if a batch is withdrawn and chosen as reference at once, one of the two is refused" {
  with_server(() => {
    _ = start_batch("pan-1", "b1")
    _ = post_levels("pan-1", "b1", [(0, 1.0), (10, 2.0)])
    _ = finish_batch("pan-1", "b1", 10)
    _ = grade_batch("b1", true)
    (withdrawn, chosen) = simulate(
      only: [],
      () => tasks.all(
        () => withdraw("b1", by: "sam"),
        () => choose_reference("b1", [Stage { name: "all", starts_at_second: 0 }]),
      ),
    )

    expect [(200, 409), (409, 200)].has((withdrawn.status(), chosen.status()))
  })
}

// A scene begins on 2027-03-01, just after 09:00.
test "a start over 24 hours ahead is refused, and stores nothing" {
  with_server(() => {
    for at in ["2037-03-01T09:00:00Z", "2027-03-02T10:00:00Z", "2027-03-01T11:00:00-23:00"] {
      refused = start_batch("pan-1", "b1", at)
      expect refused.status() == 409 and refused.text_at("error") == "starts_in_future"
      expect ask("/batches/b1").status() == 404
    }

    expect start_batch("pan-1", "b1", "2027-03-02T08:00:00Z").status() == 201
  })
}

test "a start that's stored can be repeated, and its batch finished, however far ahead it is" {
  with_server(() => {
    at = "2027-03-01T09:00:00Z"
    expect start_batch("pan-1", "b1", at).status() == 201
    move_clock(-48h)
    expect start_batch("pan-1", "b1", at).status() == 200
    expect start_batch("pan-2", "b1", at).text_at("error") == "id_taken"
    _ = post_levels("pan-1", "b1", [(0, 1.0), (10, 2.0)])
    expect finish_batch("pan-1", "b1", 10).status() == 200 and withdraw("b1").status() == 200
  })
}
