// What a withdrawal does to the reports and the band. batches.tests has the routes that make one.
import server/scenarios { kill, start }
import ./answers { ask, departure_of }
import ./refinery {
  boil, choose_reference, grade_batch, on_day, restore, with_good_batches, withdraw,
}
import ./synthetic { Outage, Plan, usual }

with scenarios

// pan-2 loses 20 minutes on `slow`, and abandons `dropped`.
fn boil_slow_and_dropped() {
  slow = Plan { ..usual(), stage_seconds: [600, 1200, 600, 6000, 900, 300] }
  dropped = Plan { ..usual(), outages: [Outage { from: 2700, to: 8401 }] }
  boil("slow", slow, true, pan: "pan-2", at: on_day(11))
  boil("dropped", dropped, false, pan: "pan-2", at: on_day(12), abandoned_at: 2700)
}

// Each pan's batches and seconds, in the report's order.
fn time_lost_by_pan() -> List<(Text, Int, Int)> {
  lost = ask("/products/white/time-lost")
  List.filled_by(lost.int_at("pans.size"), at => {
    (
      lost.text_at("pans.{at}.pan"),
      lost.int_at("pans.{at}.batches"),
      lost.int_at("pans.{at}.lost_seconds"),
    )
  })
}

test "an abandoned batch doesn't flatter its pan while it's withdrawn" {
  with_good_batches(() => {
    boil_slow_and_dropped()
    expect time_lost_by_pan() == [("pan-1", 6, 0), ("pan-2", 2, -4500)]
    withdrawn = withdraw("dropped", "steam failed")
    expect time_lost_by_pan() == [("pan-2", 1, 1200), ("pan-1", 6, 0)]

    by_sue = `{"by":"sue","reason":"steam failed"}`
    expect withdrawn.status() == 200 and withdrawn.json_at("withdrawn") == by_sue
    expect ask("/products/white/departures").json_at("batches") == "[]"
    expect ask("/products/white/batches").json_at("batches.0.withdrawn") == by_sue
    expect ask("/batches/dropped/readings").int_at("readings.size") == 90
    expect ask("/batches/dropped/stages").int_at("seconds") == 2700

    expect grade_batch("dropped", false).json_at("withdrawn") == by_sue
    kill()
    start([])
    expect ask("/batches/dropped").json_at("withdrawn") == by_sue
    for _ in 0..2 {
      restored = restore("dropped")
      expect restored.status() == 200 and restored.json_at("withdrawn") == "null"
    }

    expect time_lost_by_pan() == [("pan-1", 6, 0), ("pan-2", 2, -4500)]
  })
}

test "a withdrawn batch is in no band, and isn't a reference" {
  with_good_batches(() => {
    boil_slow_and_dropped()
    for id in ["g6", "g5"] { expect withdraw(id).status() == 200 }
    members = `["slow","g4","g3","g2","g1"]`
    expect ask("/products/white/band").json_at("batches") == members
    expect departure_of("g6").json_at("band_batches") == members
    for (reply, code) in [
      (departure_of("g2"), "too_few_passed"),
      (choose_reference("g6"), "withdrawn"),
      (withdraw("g1"), "is_reference"),
    ] {
      expect reply.status() == 409 and reply.text_at("error") == code
    }
  })
}
