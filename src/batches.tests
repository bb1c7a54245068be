import server/scenarios { anonymous, kill }
import ./refinery { start_batch, with_server }

with scenarios

test "a batch outlasts a crash, and only a repeat may use its id" {
  with_server(() => {
    expect start_batch("pan-1", "b1").status() == 201
    kill()
    scenarios.start([])
    again = start_batch("pan-1", "b1")
    expect again.status() == 200 and again.text_at("pan") == "pan-1"
    expect start_batch("pan-2", "b1").text_at("error") == "id_taken"
    expect start_batch("pan-1", "b1", product: "brown").status() == 409
    expect start_batch("pan-1", "b1", at: "2027-02-01T07:00:00Z").status() == 409
  })
}

test "only a pan starts a batch, and only with plain names" {
  with_server(() => {
    expect anonymous().put("/batches/b1", `{}`).status() == 401
    expect start_batch("stranger", "b1").status() == 401
    expect start_batch("lab", "b1").status() == 403
    expect start_batch("sue", "b1").status() == 403
    expect start_batch("pan-1", "b%201").status() == 400
    expect start_batch("pan-1", "b1", product: "").status() == 400
    expect start_batch("pan-1", "b1", at: "yesterday").status() == 400
  })
}
