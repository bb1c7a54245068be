// The owner's cases of departures that were false or hidden, which have exact answers.
import server/scenarios
import ./answers { ask, departure_of, fields, judge_poor, of_each, progress_of, watch }
import ./refinery { boil, choose_reference, on_day, with_good_batches, with_server }
import ./sensors { Conditions, Reading, Sensor }
import ./synthetic { Outage, Plan, Wait, usual, zeros }

with scenarios

// The band's range, where the reference has a reading every 30 seconds.
fn range_at(second: Int, sensor: Sensor) -> Text {
  band = ask("/products/white/band")
  expect band.int_at("points.{second / 30}.reference_second") == second
  fields(band, "low high", "points.{second / 30}.{sensor.name}.")
}

fn expect_on_time(id: Str) {
  stages = ask("/batches/{id}/stages")
  for at in 0..6 { expect stages.int_at("stages.{at}.lost_seconds").abs() <= 30 }
}

test "batches that read zeros as they lost power are on time, and hide no leak" {
  with_good_batches(() => {
    cut_off = Plan {
      ..usual(),
      strays: [Reading { second: 2700, conditions: zeros }],
      outages: [Outage { from: 2701, to: 8401 }],
    }

    for id in ["cut", "twin"] {
      boil(id, cut_off, true, at: on_day(7))
      expect_on_time(id)
      expect departure_of(id).int_at("unjudged_seconds") == 5700
    }

    expect range_at(6000, :level) == "69.50 73.50"
    expect judge_poor("leak", usual().with_fault(:vacuum, -3.0, 5400, 6901))
      == "vacuum below grow 5400 6900"
  })
}

test "a stale reading after a silence hides no fault" {
  with_good_batches(() => {
    stale = Plan {
      ..usual(),
      strays: [Reading { ..usual().readings()[2700 / 30], second: 6300 }],
      outages: [Outage { from: 2701, to: 6300 }],
    }

    for id in ["stale", "twin"] { boil(id, stale, true, at: on_day(7)) }
    expect range_at(4200, :level) == "49.25 53.25"
    expect judge_poor("low", usual().with_fault(:level, -8.0, 3600, 4501))
      == "level below grow 3600 4500"
  })
}

test "a batch whose late first reading is zeros is on time" {
  with_good_batches(() => {
    late = Plan {
      ..usual(),
      strays: [Reading { second: 3000, conditions: zeros }],
      outages: [Outage { to: 3000 }],
    }

    boil("late", late, false)
    expect_on_time("late")
  })
}

test "a gap of five minutes in two passed batches neither widens the band nor gets it refused" {
  with_server(() => {
    gappy = Plan { ..usual(), outages: [Outage { from: 151, to: 450 }] }
    for day in 1..=6 {
      boil("g{day}", if day <= 4 { usual() } else { gappy }, true, at: on_day(day))
    }

    expect choose_reference("g1").status() == 200
    expect range_at(300, :vacuum) == "50.00 52.00"
    expect judge_poor("leak", usual().with_fault(:vacuum, -8.0, 120, 481))
      == "vacuum below charge 120 480"
  })
}

test "a fault while growing is found on its own sensor, whether or not the batch has finished" {
  with_good_batches(() => {
    for (sensor, offset, side, value) in [
      (Sensor.level, 8.0, "above", "45.75"),
      (Sensor.vacuum, -3.0, "below", "77.50"),
      (Sensor.concentration, -2.0, "below", "80.88"),
    ] {
      plan = usual().with_fault(sensor, offset, 3000, 6001)
      expect judge_poor(sensor.name, plan, "sensor side stage second until_second value")
        == "{sensor.name} {side} grow 3000 6000 {value}"
      so_far = watch("open-{sensor.name}", plan, 4200)
      expect so_far.int_at("reference_second") == 4200
      expect of_each(so_far, "out_now", "sensor second") == ["{sensor.name} 3000"]
    }
  })
}

test "a batch that waits doesn't depart, even between the reference's readings or after its last" {
  with_good_batches(() => {
    for (from, seconds) in [(8400, 360), (315, 600), (8115, 600)] {
      waiting = Plan { ..usual(), wait: Wait { from, seconds } }
      expect judge_poor("wait-{from}", waiting) == "null"
    }
  })
}

test "a batch that's read between the reference's readings only departs if it leaks" {
  with_good_batches(() => {
    between = Plan { ..usual(), first_second: 15 }
    expect judge_poor("between", between) == "null"
    expect fields(watch("open", between, 555), "departure out_now") == "null []"
    expect judge_poor("leak", between.with_fault(:vacuum, -3.0, 3000, 6001))
      == "vacuum below grow 3015 5985"
  })
}

test "a slow charge doesn't depart before the reference's first reading" {
  with_good_batches(() => {
    boil("g7", Plan { ..usual(), first_second: 300 }, true, at: on_day(7))
    expect choose_reference("g7").status() == 200
    slow = Plan { ..usual(), stage_seconds: [1500, 1200, 600, 4800, 900, 300] }
    expect judge_poor("slow", slow) == "null"
  })
}

test "a pan whose sensors are within tolerance only departs if it leaks" {
  with_good_batches(() => {
    high = usual().with_offsets([0.6, 0.6, 0.6])
    expect judge_poor("high", high) == "null"
    expect fields(watch("open", high, 2250), "departure out_now") == "null []"
    expect judge_poor("leak", high.with_fault(:vacuum, -6.0, 3000, 6001))
      == "vacuum below grow 3000 6000"
    for signs in 0..8 {
      var offsets = [0.8; 3]
      for at in 0..3 {
        if ((signs >> at) & 1) == 0 { offsets[at] = -0.8 }
      }

      expect judge_poor("off-{signs}", usual().with_offsets(offsets)) == "null"
    }
  })
}

test "a boiling batch that was quick is ahead, though it reports less often than the reference" {
  with_server(() => {
    for day in 1..=6 {
      boil("g{day}", Plan { ..usual(), interval: 10 }, true, at: on_day(day))
    }

    expect choose_reference("g1").status() == 200
    for (stage, seconds, until, place) in [(0, 240, 540, 900), (1, 300, 1500, 2400)] {
      var quick = Plan { ..usual(), interval: 60 }
      quick.stage_seconds[stage] = seconds
      so_far = watch("quick-{stage}", quick, until)
      expect (so_far.int_at("reference_second") - place).abs() <= 60
      expect fields(so_far, "departure out_now") == "null []"
    }

    expect progress_of("quick-0").text_at("stage") == "concentrate"
  })
}

test "a pan that idles with no vacuum before charging loses that time, and doesn't depart" {
  with_good_batches(() => {
    idle = Conditions { level: 0, vacuum: 0, concentration: 66 }
    plan = Plan {
      ..usual(),
      wait: Wait { seconds: 600 },
      strays: List.filled_by(20, at => Reading { second: 30 * at, conditions: idle }),
    }

    expect judge_poor("idle", plan) == "null"
    expect departure_of("idle").int_at("unjudged_seconds") == 0
    expect of_each(ask("/batches/idle/stages"), "stages", "lost_seconds")
      == ["600", "0", "0", "0", "0", "0"]
  })
}

// Judges a poor batch that has no silence by the usual boilings.
fn expect_departure(plan: Plan, expected: Str) {
  with_good_batches(() => {
    expect judge_poor("poor", plan, "sensor side stage second until_second value") == expected
    expect departure_of("poor").int_at("unjudged_seconds") == 0
  })
}

test "a batch that runs backward along the course departs" {
  readings = usual().readings()
  strays = readings
    .filter(one => 3000 <= one.second <= 4200)
    .map(one => Reading { ..readings[(7200 - one.second) / 30], second: one.second })
  expect_departure(Plan { ..usual(), strays }, "level below grow 3840 4200 41.80")
}

test "two sensors that are out from the start until well into the boiling are judged" {
  plan = usual().with_fault(:level, 8.0, 0, 901).with_fault(:vacuum, -8.0, 0, 901)
  expect_departure(plan, "level above charge 0 900 8.00")
}

test "one sensor that's out at the start of a slow charge is judged" {
  slow = Plan { ..usual(), stage_seconds: [1500, 1200, 600, 4800, 900, 300] }
  expect_departure(slow.with_fault(:vacuum, -8.0, 0, 601), "vacuum below charge 30 600 13.24")
}

test "a brief fault doesn't stop a batch from being on time" {
  var plan = usual().with_fault(:vacuum, -6.0, 900, 1021)
  for sensor in Sensor.all {
    plan = plan.with_fault(sensor, -0.8 * F64(sensor.tolerance), 1500, 2401)
  }

  expect_departure(plan, "null")
}

test "an offset that's no more than noise doesn't hide a small fault" {
  plan = usual().with_offsets([0.1, 0.0, 0.0]).with_fault(:vacuum, -1.2, 120, 481)
  expect_departure(plan, "vacuum below charge 120 480 31.20")
}

test "a pan that reports more often than the reference is judged to its last reading" {
  plan = Plan { ..usual(), interval: 20 }.with_fault(:concentration, -2.0, 7500, 8400)
  expect_departure(plan, "concentration below tighten 7500 8380 88.33")
}
