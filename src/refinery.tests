// The server and its callers, for the scenario tests.
import json { Json }
import time
import server/scenarios { Reply, TestClient, as_user, move_clock }
import ./main
import ./sensors { Reading }
import ./stages { Stages }
import ./synthetic { Plan, usual, usual_stages }

fn token(name: Str) -> Text { "{name}-token-0123456789abcdef" }

fn listed(names: [Str]) -> Text { names.map(name => "{name}:{token(name)}").join(",") }

pub fn with_server(scene: fn()) {
  settings = [
    "PAN_TOKENS={listed(["pan-1", "pan-2"])}",
    "LAB_TOKENS={listed(["lab"])}",
    "SUPERVISOR_TOKENS={listed(["sue", "sam"])}",
  ]

  scenarios.run(main.main, settings: settings, scene)
}

pub fn caller(name: Str) -> TestClient {
  as_user(name).with_header("authorization", "Bearer {token(name)}")
}

pub fn on_day(day: Int) -> Text { "2027-02-{day.zero_pad(2)}T06:00:00Z" }

pub fn start_batch(
  pan: Str,
  id: Str,
  at: Str = "2027-02-01T06:00:00Z",
  product: Str = "white",
) -> Reply {
  body = json.object().put("product", product).put("started_at", at).finish()
  caller(pan).put("/batches/{id}", body)
}

// Earlier releases took any start, so a store may have batches from far in the future. A scene's
// clock can't go much past the year 2200.
pub fn with_clock_at(date: Str, scene: fn()) {
  ahead = (time.parse(date) else panic("the date is valid")) - Clock.now()
  move_clock(ahead)
  scene()
  move_clock(-ahead)
}

// Posts readings that differ only in their second and level.
pub fn post_levels(pan: Str, id: Str, levels: [(Int, F64)]) -> Reply {
  readings = levels.map(((second, level)) => {
    `{"second":` + "{second}" + `,"level":` + "{level}" + `,"vacuum":80,"concentration":70}`
  })

  caller(pan).post("/batches/{id}/readings", `{"readings":[` + readings.join(",") + "]}")
}

pub fn finish_batch(pan: Str, id: Str, seconds: Int) -> Reply {
  caller(pan).post("/batches/{id}/finish", json.object().put("seconds", seconds).finish())
}

pub fn grade_batch(id: Str, passed: Bool, by: Str = "lab") -> Reply {
  caller(by)
    .put("/batches/{id}/grade", json.object().put("label", "A").put("passed", passed).finish())
}

pub fn withdraw(id: Str, reason: Str = "steam failed", by: Str = "sue") -> Reply {
  caller(by).put("/batches/{id}/withdrawal", json.object().put("reason", reason).finish())
}

pub fn restore(id: Str, by: Str = "sue") -> Reply { caller(by).delete("/batches/{id}/withdrawal") }

data Posted is Json { second: Int, level: F64, vacuum: F64, concentration: F64 }

pub fn post_readings(id: Str, readings: [Reading], pan: Str = "pan-1") {
  posted = readings.map(one => Posted {
    second: one.second,
    level: F64(one.conditions.level),
    vacuum: F64(one.conditions.vacuum),
    concentration: F64(one.conditions.concentration),
  })

  body = json.object().put("readings", posted).finish()
  expect caller(pan).post("/batches/{id}/readings", body).status() == 200
}

pub fn post_until(id: Str, plan: Plan, second: Int) {
  post_readings(id, plan.readings().filter(one => one.second <= second))
}

// Starts a batch, and leaves it boiling with its readings up to this second.
pub fn begin(id: Str, day: Int, plan: Plan, second: Int, product: Str = "white") {
  expect start_batch("pan-1", id, on_day(day), product).status() == 201
  post_until(id, plan, second)
}

// Runs a whole batch through the server, and grades it unless `passed` is none.
pub fn boil(
  id: Str,
  plan: Plan,
  passed: Bool?,
  pan: Str = "pan-1",
  at: Str = "2027-02-01T06:00:00Z",
  product: Str = "white",
  abandoned_at: Int? = none,
) {
  expect start_batch(pan, id, at, product).status() == 201
  post_readings(id, plan.readings(), pan)
  expect finish_batch(pan, id, abandoned_at else plan.seconds()).status() == 200
  if passed is some(result) { expect grade_batch(id, result).status() == 200 }
}

pub fn choose_reference(
  id: Str,
  stages: Stages = usual_stages(),
  by: Str = "sue",
  product: Str = "white",
) -> Reply {
  body = json.object().put("batch", id).put("stages", stages).finish()
  caller(by).put("/products/{product}/reference", body)
}

// g1 to g6 are usual, and g1 is the reference.
pub fn with_good_batches(scene: fn()) {
  with_server(() => {
    for day in 1..=6 { boil("g{day}", usual(), true, at: on_day(day)) }
    expect choose_reference("g1").status() == 200
    scene()
  })
}

pub fn freeze_band(by: Str, product: Str = "white") -> Reply {
  caller(by).put("/products/{product}/band/freeze", "")
}

pub fn unfreeze_band(by: Str, product: Str = "white") -> Reply {
  caller(by).delete("/products/{product}/band/freeze")
}
