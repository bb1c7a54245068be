import tasks
import time
import server/scenarios { kill, start, wait }
import ./answers { ask, expect_refused, fields, of_each, progress_of, watch }
import ./refinery {
  begin, boil, choose_reference, finish_batch, grade_batch, on_day, post_readings, post_until,
  restore, start_batch, with_good_batches, with_server, withdraw,
}
import ./sensors { Reading }
import ./stages { Stage }
import ./state { Reference }
import ./synthetic { Fault, Outage, Plan, odd_profile, usual, with_passed_batches }

with scenarios

const place = "second reference_second lost_seconds stage"
const times = "name starts_at_second seconds reference_seconds lost_seconds"
const found = "sensor side stage second until_second"

fn stall(id: Str) {
  held = usual().readings()[4200 / 30]
  post_readings(id, List.filled_by(40, at => Reading { ..held, second: 4230 + at * 30 }))
}

test "a batch is on time until it stalls, and then loses time without departing" {
  with_good_batches(() => {
    begin("steady", 7, usual(), 4200)
    before = progress_of("steady")
    expect fields(before, "reference band_batches") == `g1 ["g6","g5","g4","g3","g2","g1"]`
    expect fields(before, "{place} expected_end") == "4200 4200 0 grow 2027-02-07T08:20:00.000Z"
    expect of_each(before, "stages", times) == [
      "charge 0 600 600 0",
      "concentrate 600 1200 1200 0",
      "seed 1800 600 600 0",
      "grow 2400 1800 1800 0",
    ]

    stall("steady")
    after = progress_of("steady")
    expect fields(after, "{place} expected_end") == "5400 4200 1200 grow 2027-02-07T08:40:00.000Z"
    expect fields(after, times, "stages.3.") == "grow 2400 3000 1800 1200"
    for reply in [before, after] {
      expect fields(reply, "departure out_now unjudged_seconds") == "null [] 0"
    }
  })
}

fn concentrating_for(seconds: Int) -> Plan {
  Plan { ..usual(), stage_seconds: [600, seconds, 600, 4800, 900, 300] }
}

test "time that was lost or gained is put down to its stage" {
  with_good_batches(() => {
    begin("late", 8, concentrating_for(1800), 4800)
    begin("early", 9, concentrating_for(900), 3900)
    expect fields(progress_of("late"), place) == "4800 4200 600 grow"
    expect of_each(progress_of("late"), "stages", "lost_seconds") == ["0", "600", "0", "0"]
    expect fields(progress_of("early"), place) == "3900 4200 -300 grow"
    expect of_each(progress_of("early"), "stages", "lost_seconds") == ["0", "-300", "0", "0"]
  })
}

test "a boiling batch that was quick is ahead, though it reports less often than the reference" {
  with_server(() => {
    for day in 1..=6 {
      boil("g{day}", Plan { ..usual(), interval: 10 }, true, at: on_day(day))
    }

    expect choose_reference("g1").status() == 200
    for (stage, seconds, until, reached) in [(0, 240, 540, 900), (1, 300, 1500, 2400)] {
      var quick = Plan { ..usual(), interval: 60 }
      quick.stage_seconds[stage] = seconds
      so_far = watch("quick-{stage}", quick, until)
      expect (so_far.int_at("reference_second") - reached).abs() <= 60
      expect fields(so_far, "departure out_now") == "null []"
    }

    expect progress_of("quick-0").text_at("stage") == "concentrate"
  })
}

fn leaky() -> Plan {
  Plan {
    ..usual(),
    faults: [
      Fault { sensor: :vacuum, offset: -6.0, from: 3000, to: 3571 },
      Fault { sensor: :level, offset: 8.0, from: 4500, to: 5401 },
      Fault { sensor: :vacuum, offset: -6.0, from: 4800, to: 5401 },
    ],
  }
}

test "a leak shows once it has lasted, and doesn't hide later faults once it's put right" {
  with_good_batches(() => {
    begin("leaky", 10, leaky(), 3270)
    expect fields(progress_of("leaky"), "departure out_now") == "null []"

    post_until("leaky", leaky(), 3300)
    leaking = progress_of("leaky")
    expect fields(leaking, "{found} at value normal.low normal.high", "departure.")
      == "vacuum below grow 3000 3300 2027-02-10T06:50:00.000Z 74.50 79.50 81.50"
    expect leaking.json_at("out_now") == "[{leaking.json_at("departure")}]"

    post_until("leaky", leaky(), 4200)
    expect fields(progress_of("leaky"), "departure.until_second out_now") == "3570 []"

    post_until("leaky", leaky(), 5400)
    worse = progress_of("leaky")
    expect worse.int_at("reference_second") == 5400
    expect fields(worse, found, "departure.") == "vacuum below grow 3000 3570"
    expect of_each(worse, "out_now", found)
      == ["level above grow 4500 5400", "vacuum below grow 4800 5400"]
  })
}

fn gappy() -> Plan {
  Plan { ..usual(), outages: [Outage { from: 3001, to: 4200 }] }
}

test "a silence goes unjudged until its readings arrive" {
  with_good_batches(() => {
    begin("gappy", 11, gappy(), 4800)
    judged = "reference_second unjudged_seconds departure"
    expect fields(progress_of("gappy"), judged) == "4800 1200 null"
    post_until("gappy", usual(), 4800)
    expect fields(progress_of("gappy"), judged) == "4800 0 null"
  })
}

test "progress is refused for the batch's own reasons first, and then for its product's" {
  with_good_batches(() => {
    begin("steady", 7, usual(), 4200)
    for route in ["alignment", "stages", "departure"] {
      expect_refused(ask("/batches/steady/{route}"), "still_boiling")
    }

    expect progress_of("brown1").status() == 404
    begin("brown1", 8, usual(), 0, "brown")
    expect_refused(progress_of("brown1"), "too_few_readings")
    post_until("brown1", usual(), 30)
    expect_refused(progress_of("brown1"), "no_reference")
    expect finish_batch("pan-1", "brown1", 30).status() == 200
    expect_refused(progress_of("brown1"), "finished")

    expect withdraw("g6").status() == 200 and grade_batch("g5", false).status() == 200
    expect_refused(progress_of("steady"), "too_few_passed")
    expect grade_batch("g5", true).status() == 200
    expect progress_of("steady").json_at("band_batches") == `["g5","g4","g3","g2","g1"]`
    expect grade_batch("g1", false).status() == 200
    expect_refused(progress_of("steady"), "reference_not_passed")
  })
}

fn floor(query: Str = "") -> List<Text> {
  of_each(ask("/boiling{query}"), "batches", "batch.id problem")
}

fn begin_all() {
  begin("steady", 7, usual(), 4200)
  stall("steady")
  begin("late", 8, concentrating_for(1800), 4800)
  begin("early", 9, concentrating_for(900), 3900)
  begin("leaky", 10, leaky(), 5400)
  begin("gappy", 11, usual(), 4800)
  begin("bare", 12, usual(), 0)
  begin("brown1", 13, usual(), 30, "brown")
}

test "the floor has each boiling batch with its progress or its problem, newest first and in pages" {
  with_good_batches(() => {
    begin_all()
    ids = ["brown1", "bare", "gappy", "leaky", "early", "late", "steady"]
    all = ask("/boiling")
    expect all.int_at("batches.size") == 7 and all.json_at("next") == "null"
    expect of_each(all, "batches", "progress problem")[..2]
      == ["null no_reference", "null too_few_readings"]
    for at, id in ids {
      expect all.json_at("batches.{at}.batch") == ask("/batches/{id}").body
      if at >= 2 {
        expect fields(all, "progress problem", "batches.{at}.") == "{progress_of(id).body} null"
      }
    }

    var cursor = ""
    for expected in ids.chunks(3) {
      page = ask("/boiling?limit=3&cursor={cursor}")
      expect of_each(page, "batches", "batch.id").join(" ") == expected.join(" ")
      cursor = fields(page, "next")
    }

    expect cursor == "null"
  })
}

test "a batch leaves the floor when it finishes or is withdrawn, and a product's trouble takes none off" {
  with_good_batches(() => {
    begin_all()
    expect withdraw("late").status() == 200 and finish_batch("pan-1", "early", 3900).status() == 200
    kill()
    start([])
    unjudged: List<Text> = ["brown1 no_reference", "bare too_few_readings"]
    expect floor() == unjudged + ["gappy null", "leaky null", "steady null"]
    expect progress_of("late").int_at("lost_seconds") == 600
    expect_refused(progress_of("early"), "finished")

    expect restore("late").status() == 200
    white = ["gappy", "leaky", "late", "steady"]
    expect floor() == unjudged + white.map(id => "{id} null")
    expect grade_batch("g1", false).status() == 200
    expect floor() == unjudged + white.map(id => "{id} reference_not_passed")
  })
}

test "a pan is quiet since its latest reading, or since its start, but not before that" {
  with_good_batches(() => {
    now = Clock.now()
    for (id, ahead) in [("stopped", -2h), ("mute", -1h), ("booked", 1h)] {
      expect start_batch("pan-1", id, time.format(now + ahead)).status() == 201
    }

    post_until("stopped", usual(), 3000)
    expect of_each(ask("/boiling"), "batches", "quiet_seconds") == ["0", "3600", "4200"]

    // One reading is too few for progress, but it still counts here. So does the latest one, and
    // not the last to arrive.
    wait(90s + 600ms)
    post_readings("mute", [usual().readings()[20]])
    post_readings("stopped", [Reading { ..usual().readings()[0], second: 1 }])
    expect of_each(ask("/boiling"), "batches", "quiet_seconds") == ["0", "3090", "4290"]
  })
}

test "each product's batches are judged by its own reference and band" {
  with_good_batches(() => {
    for day in 1..=5 {
      boil("b{day}", concentrating_for(1800), true, at: on_day(day), product: "brown")
    }

    expect choose_reference("b1", product: "brown").status() == 200
    for at, product in ["white", "brown", "white"] {
      begin("open-{at}", 7 + at, usual(), 4200, product)
    }

    expect of_each(
      ask("/boiling"),
      "batches",
      "progress.reference progress.band_batches.0 progress.lost_seconds",
    ) == ["g1 g6 0", "b1 b5 -600", "g1 g6 0"]
  })
}

test "a batch that finishes and passes while it's watched is never in its own band" {
  // These have three readings each, so that many orders can be tried.
  with_server(() => {
    for day in 2..=6 {
      boil("g{day}", Plan { interval: 4200 }, true, at: on_day(day))
    }

    expect choose_reference("g2").status() == 200
    begin("steady", 7, usual(), 60)
    (_, listed) = simulate(
      only: [],
      () => tasks.all(
        () => {
          post_until("steady", usual(), 90)
          expect finish_batch("pan-1", "steady", 90).status() == 200
          expect grade_batch("steady", true).status() == 200
        },
        () => List.filled_by(2, _ => ask("/boiling")),
      ),
    )

    for reply in listed {
      seen = of_each(reply, "batches", "progress.second progress.band_batches.0").join(",")
      expect ["60 g6", "90 g6", ""].has(seen)
    }
  })
}

fn store_boiling(edit stored: State, id: Str, started_at: Moment, readings: [Reading]) {
  stored.batches.insert(id, Batch { pan: "pan-1", product: "white", started_at })
  for one in readings { stored.readings.put((id, one.second), one.conditions) }
}

test "a start in the year 0 or 9999, which an earlier release may have stored, doesn't spoil the floor" {
  at = json.decode<Moment>(each(`"9999-12-31T23:59:59-23:00"`, `"0000-01-01T00:00:00+23:00"`))
  var stored = with_passed_batches(5)
  store_boiling(edit stored, "odd", at, leaky().readings()[..180])
  listed = json.parse(json.encode(floor_page(stored, PageWanted {}, Clock.now())))
  expect listed.at("batches").item(0).at("progress").at("second").int() == 5370
}

test "any readings are listed against any reference, with stages that add up" (
  readings: List<Reading>,
  good: (Reading, List<Reading>, u8),
  marks: List<sensors.Second>,
) {
  var stored = with_passed_batches(5)
  reference = odd_profile(good.0, good.1, good.2)
  if reference.seconds == 0 { return }
  for i in 0..5 { stored.profiles.put("{i}", reference) }
  var starts = (marks.first_items(40).map(mark => mark % reference.seconds) + [0]).sorted()
  starts.dedup()
  stages = starts.map(start => Stage { name: "from {start}", starts_at_second: start })
  stored.references.put("white", Reference { batch: "0", stages })
  store_boiling(edit stored, "odd", Moment.epoch(), readings)

  [entry] = floor_page(stored, PageWanted {}, Moment.epoch()).batches else panic("it's listed once")
  if Set.of(readings.map(one => one.second)).size < 2 {
    expect entry.problem == "too_few_readings"
  } else if reference.has_silence() {
    expect entry.problem == "reference_has_silence"
  } else {
    expect entry.progress is some(shown)
      and shown.second == readings.map(one => Int(one.second)).max()
      and shown.stages.size == starts.count(start => start <= shown.reference_second)
      and shown.stages.all(one => one.seconds >= 0 and one.reference_seconds >= 0)
      and shown.stages.sum(one => one.seconds) == shown.second
      and shown.stages.sum(one => one.lost_seconds) == shown.lost_seconds
  }
}
