// How the scenario tests ask for a supervisor's answers, and read them.
import server/scenarios { Reply }
import ./refinery { begin, boil, caller, on_day }
import ./synthetic { Plan }

pub fn ask(path: Str) -> Reply { caller("sue").get(path) }

pub fn departure_of(id: Str) -> Reply { ask("/batches/{id}/departure") }

pub fn progress_of(id: Str) -> Reply { ask("/batches/{id}/progress") }

// The values of these fields, with spaces between them.
pub fn fields(reply: Reply, names: Str, under: Str = "") -> Text {
  names.words().map(name => copy reply.json_at("{under}{name}").trim_chars("\"")).join(" ")
}

pub fn of_each(reply: Reply, list: Str, names: Str) -> List<Text> {
  List.filled_by(reply.int_at("{list}.size"), at => fields(reply, names, "{list}.{at}."))
}

pub fn expect_refused(reply: Reply, code: Str) {
  expect reply.status() == 409 and reply.text_at("error") == code
}

// The lab fails the batch, and this returns its departure, with which the poor batches agree.
pub fn judge_poor(
  id: Str,
  plan: Plan,
  names: Str = "sensor side stage second until_second",
) -> Text {
  boil(id, plan, false, at: on_day(20))
  own = departure_of(id)
  listed = of_each(ask("/products/white/departures"), "batches", "batch.id departure")
  expect listed.has("{id} {own.json_at("departure")}")
  if own.json_at("departure") == "null" { "null" } else { fields(own, names, "departure.") }
}

// The batch's progress with its readings up to this second, with which /boiling agrees.
pub fn watch(id: Str, plan: Plan, second: Int) -> Reply {
  begin(id, 21, plan, second)
  own = progress_of(id)
  expect of_each(ask("/boiling"), "batches", "batch.id progress").has("{id} {own.body}")
  own
}
