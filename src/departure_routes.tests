import random
import tasks
import server/scenarios { Reply }
import ./answers { ask, departure_of }
import ./refinery {
  boil, caller, choose_reference, grade_batch, on_day, with_clock_at, with_good_batches,
  with_server,
}
import ./synthetic { Fault, Outage, Plan, usual, with_passed_batches }

with scenarios

fn poor_batches(query: Str = "") -> Reply { ask("/products/white/departures{query}") }

fn boil_good_batches(count: Int, interval: Int = 120) {
  for i in 0..count { boil("good-{i}", Plan { seed: i, interval }, true) }
  expect choose_reference("good-0").status() == 200
}

fn leaking() -> Plan {
  Plan {
    seed: 99,
    interval: 120,
    faults: [Fault { sensor: :vacuum, offset: -6.0, from: 3600, to: 4800 }],
  }
}

test "each poor batch is listed with its first lasting departure, if it has one" {
  with_server(() => {
    boil_good_batches(5)
    boil("leak", leaking(), false, pan: "pan-2", at: "2027-02-03T06:00:00Z")
    boil("puzzle", Plan { seed: 98, interval: 120 }, false, at: "2027-02-02T06:00:00Z")
    boil("ungraded", leaking(), none)

    first = poor_batches("?limit=1")
    expect first.text_at("batches.0.batch.pan") == "pan-2"
    expect first.json_at("batches.0.departure") == departure_of("leak").json_at("departure")
    expect ["at", "stage", "sensor", "side"].map(
      field => first.text_at("batches.0.departure.{field}")
    ) == ["2027-02-03T07:00:00.000Z", "grow", "vacuum", "below"]

    rest = poor_batches("?cursor={first.text_at("next")}")
    expect rest.int_at("batches.size") == 1 and rest.json_at("batches.0.departure") == "null"
    expect poor_batches("?to=2027-02-03T00:00:00Z").text_at("batches.0.batch.id") == "puzzle"
    expect departure_of("ungraded").int_at("departure.second") == 3600
    expect caller("lab").get("/products/white/departures").status() == 403
    expect caller("pan-2").get("/batches/leak/departure").status() == 403
  })
}

test "a passed batch can't vouch for itself" {
  with_server(() => {
    boil_good_batches(5)
    expect departure_of("good-1").text_at("error") == "too_few_passed"
    expect departure_of("good-0").text_at("error") == "is_reference"

    // With both of these in it, the band would be wide enough to hide their leak.
    for id in ["leak", "twin"] { boil(id, leaking(), true) }
    judged = departure_of("leak")
    expect judged.int_at("departure.second") == 3600
    expect judged.contains("twin") and not judged.json_at("band_batches").contains("leak")
  })
}

test "a batch that's regraded during a report is either in the band or judged, never both" {
  with_server(() => {
    boil_good_batches(5, interval: 4200)
    boil("leak", Plan { ..leaking(), interval: 4200 }, false)
    (regraded, listed) =
      simulate(only: [], () => tasks.all(() => grade_batch("leak", true), () => poor_batches()))
    expect regraded.status() == 200
    expect listed.json_at("band_batches").contains("leak")
      != listed.json_at("batches").contains("leak")
  })
}

test "a pan's wrong clock doesn't spoil the list" {
  at = each("2199-12-31T23:59:59Z", "2199-12-31T23:59:59-23:00", "0000-01-01T00:00:00+23:00")
  with_server(() => {
    boil_good_batches(5)
    with_clock_at("2199-12-31T23:00:00Z", () => boil("leak", leaking(), false, at: at))
    expect poor_batches().int_at("batches.0.departure.second") == 3600
  })
}

test "a start in the year 9999, which an earlier release may have stored, can be listed" {
  at = json.decode<Moment>(each(`"9999-12-31T23:59:59Z"`, `"9999-12-31T23:59:59-23:00"`))
  (from, to) = Period {}.keys("white")
  expect from.1 <= at < to.1

  stored = with_passed_batches(5)
  base = baseline.of_product(stored, "white")
  leak = Fault { sensor: :vacuum, offset: -6.0, from: 3600, to: 6001 }
  batch = Plan { interval: 1200, faults: [leak] }.graded("leak", false)
  listed = PoorBatch {
    batch: batches.view("leak", Batch { pan: "pan-1", product: "white", started_at: at }),
    departure: judge(base, membership.band_without(stored, base, "leak"), batch, at),
    unjudged_seconds: 0,
  }

  expect json.parse(json.encode(listed)).at("departure").at("second").int() == 3600
}

test "a departure is in the stage where it began, by the batch's own clock" {
  with_server(() => {
    boil_good_batches(5)

    // This one grows until second 9600, by when the reference has long finished.
    boil(
      "late",
      Plan {
        ..leaking(),
        stage_seconds: [600, 1200, 600, 7200, 900, 300],
        faults: [Fault { sensor: :vacuum, offset: -9.0, from: 8400, to: 10_200 }],
      },
      false,
    )

    found = departure_of("late")
    expect found.int_at("departure.second") == 8400
      and found.int_at("departure.until_second") > 9900
    expect found.text_at("departure.stage") == "grow"
  })
}

test "a period of poor batches includes its start and not its end" {
  with_server(() => {
    boil_good_batches(5, interval: 4200)
    for day in 1..=3 {
      boil("day-{day}", Plan { interval: 4200 }, false, at: "2027-02-0{day}T00:00:00Z")
    }

    listed = poor_batches("?from=2027-02-02T00:00:00Z&to=2027-02-03T00:00:00Z")
    expect listed.int_at("batches.size") == 1 and listed.text_at("batches.0.batch.id") == "day-2"
  })
}

test "an outage in the batch that's chosen as reference doesn't make a good batch depart" {
  with_server(() => {
    boil_good_batches(6)
    boil("patchy", Plan { interval: 120, outages: [Outage { from: 3000, to: 6000 }] }, true)
    chosen = choose_reference("patchy")
    expect departure_of("good-1").json_at("departure") == "null"
    expect chosen.text_at("error") == "reference_has_silence"
  })
}

test "passed batches whose sensors went silent don't hide a leak" {
  with_server(() => {
    boil_good_batches(5)
    boil("leak", leaking(), false)
    for id in ["cut-off", "twin"] {
      boil(id, Plan { interval: 120, outages: [Outage { from: 300, to: 9000 }] }, true)
    }

    expect poor_batches().int_at("batches.0.departure.second") == 3600
  })
}

test "a batch that nobody watched says how long it went unjudged" {
  with_good_batches(() => {
    quiet = [Outage { from: 3001, to: 6000 }]
    patchy = [
      Outage { from: 3001, to: 3300 },
      Outage { from: 4201, to: 4530 },
      Outage { from: 7801, to: 8400 },
    ]

    boil("quiet", Plan { ..usual(), outages: quiet }, false, at: on_day(9))
    boil("patchy", Plan { ..usual(), outages: patchy }, false, at: on_day(10))
    boil("watched", usual(), false, at: on_day(11))
    poor = ask("/products/white/departures")
    for at, (id, seconds) in [("watched", 0), ("patchy", 930), ("quiet", 3000)] {
      own = departure_of(id)
      expect own.json_at("departure") == "null" and own.int_at("unjudged_seconds") == seconds
      expect poor.text_at("batches.{at}.batch.id") == id
        and poor.json_at("batches.{at}.departure") == "null"
        and poor.int_at("batches.{at}.unjudged_seconds") == seconds
    }
  })
}

test "whatever its outages, a batch's unjudged time is all of its silences" (seed: Int) {
  set_time_limit(120s)
  var rng = random.new(seed)
  (reference_interval, threshold) = [(60, 300), (120, 360), (600, 1800)][rng.below(3)]

  // Outages may overlap or take in either end, and their gaps are often just about a silence.
  outages = List.filled_by(rng.below(5), _ => {
    from = [0, 8400 - threshold, rng.below(140) * 60][rng.below(3)]
    Outage { from, to: from + [threshold - 60, threshold, 60 + rng.below(1500)][rng.below(3)] }
  })

  plan = Plan { ..leaking(), interval: 60, outages }
  seen = [0] + plan.readings().map(one => Int(one.second)) + [plan.seconds()]
  var silent = 0
  for at in 1..seen.size {
    if seen[at] - seen[at - 1] > threshold { silent += seen[at] - seen[at - 1] }
  }

  with_server(() => {
    boil_good_batches(5, reference_interval)
    boil("poor", plan, false)
    expect departure_of("poor").int_at("unjudged_seconds") == silent
    expect poor_batches().int_at("batches.0.unjudged_seconds") == silent
  })
}
