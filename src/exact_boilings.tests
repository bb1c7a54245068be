// Boilings without noise, for which the owner has given the exact answers.
import server/scenarios { Reply }
import ./refinery { boil, caller, choose_reference, with_server }
import ./synthetic { Fault, Outage, Plan }

with scenarios

// It has a reading every 30 seconds, from 0 to 8370.
fn usual() -> Plan { Plan { noise: 0.0, outage: Outage { from: 8400, to: 8401 } } }

fn on_day(day: Int) -> Text { "2027-02-{day.zero_pad(2)}T06:00:00Z" }

fn ask(path: Str) -> Reply { caller("sue").get(path) }

// g1 to g6 are usual, and g1 is the reference.
fn with_good_batches(scene: fn()) {
  with_server(() => {
    for day in 1..=6 { boil("g{day}", usual(), true, at: on_day(day)) }
    expect choose_reference("g1").status() == 200
    scene()
  })
}

fn departure_of(id: Str, fields: [Str]) -> List<Text> {
  reply = ask("/batches/{id}/departure")
  fields.map(field => reply.json_at("departure.{field}").trim_chars("\""))
}

test "a level that's too high while growing isn't blamed on concentration" {
  with_good_batches(() => {
    fault = Fault { sensor: :level, offset: 8.0, from: 3000, to: 6000 }
    boil("high", Plan { ..usual(), faults: [fault] }, false, at: on_day(7))
    expect departure_of("high", ["sensor", "side", "stage", "second", "until_second", "value"])
      == ["level", "above", "grow", "3000", "5970", "45.75"]
  })
}

test "a concentration that's too low while growing isn't blamed on level" {
  with_good_batches(() => {
    fault = Fault { sensor: :concentration, offset: -2.0, from: 3000, to: 6000 }
    boil("thin", Plan { ..usual(), faults: [fault] }, false, at: on_day(7))
    expect departure_of("thin", ["sensor", "side", "second", "until_second"])
      == ["concentration", "below", "3000", "5970"]
  })
}
