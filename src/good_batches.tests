// A batch that does nothing wrong mustn't depart, since that would also hide its real faults.
import random
import server/scenarios
import ./answers { ask, departure_of, fields, judge_poor, of_each, watch }
import ./band { Band }
import ./baseline { ProfiledBatch }
import ./departure { Departure }
import ./matching
import ./profiles { Profile }
import ./refinery { boil, choose_reference, on_day, with_good_batches }
import ./sensors { Amount, Conditions, Reading, Sensor }
import ./synthetic { Fault, Plan, Wait, any_pace, band_of, exact_band, usual, zeros }

// Its six batches have their own speeds and rates of readings, and the reference may have a gap.
fn any_band(edit rng: random.Rng) -> Band {
  var plans = List.filled_by(6, _ => any_pace(edit rng, 15))
  if rng.below(2) == 0 { plans[0] = plans[0].with_gap(edit rng) }
  band_of(plans[0], plans)
}

// The departure that it would have while boiling, with its readings up to this second.
fn departure_at(band: Band, plan: Plan, second: Int) -> Departure? {
  batch = ProfiledBatch { id: "b", grade: none, profile: plan.profile_at(second) }
  reached = matching.reached(batch.profile, band.reference.profile)
  departure.first_of(departure.all_lasting(band, batch, reached))
}

fn expect_no_departure(edit rng: random.Rng, band: Band, plan: Plan) {
  expect departure.first_lasting(band, plan.graded("b", false)) is none
  expect departure_at(band, plan, 120 + rng.below(plan.seconds())) is none
}

test "a batch that goes through good conditions doesn't depart, wherever it's read or waits" (
  seed: Int,
) {
  var rng = random.new(seed)
  band = any_band(edit rng)
  for _ in 0..3 {
    var plan = any_pace(edit rng, 70)
    corner = plan.stage_seconds[..rng.below(7)].sum()
    from = [corner, plan.any_second(edit rng)][rng.below(2)]
    plan.wait = Wait { from, seconds: rng.below(1500) }
    expect_no_departure(edit rng, band, plan)
    expect departure_at(band, plan, max(from + plan.wait.seconds, 120)) is none
  }
}

test "what a batch reads before the reference's start or after its end makes no departure" (
  seed: Int,
) {
  var rng = random.new(seed), plan = any_pace(edit rng, 15)
  band = any_band(edit rng)
  plan.wait = Wait { from: [0, plan.seconds()][rng.below(2)], seconds: 300 + rng.below(900) }

  // The pan is switched off, or washed with water.
  washing = Conditions {
    level: Amount(rng.below(100)),
    vacuum: 0,
    concentration: Amount(rng.below(50)),
  }

  conditions = [zeros, washing][rng.below(2)]
  plan.strays = plan.readings()
    .filter(one => plan.wait.from <= one.second < plan.wait.from + plan.wait.seconds)
    .map(one => Reading { ..one, conditions })
  expect departure.first_lasting(band, plan.graded("b", false)) is none
}

test "a leak is the first departure, wherever its batch was read or waited before it" (seed: Int) {
  var rng = random.new(seed), plan = any_pace(edit rng, 15)
  band = any_band(edit rng)
  plan.wait = Wait { from: rng.below(2000), seconds: rng.below(900) }
  from = 3900 + rng.below(1500)
  plan.faults = [Fault { sensor: :vacuum, offset: -3.0, from, to: from + 900 }]
  expect departure.first_lasting(band, plan.graded("b", false)) is some(found)
    and (found.sensor, found.side) == (:vacuum, :below)
    and (found.second - from).abs() <= 60
}

test "a fault in charging isn't blamed on a sensor that was only read between two points" {
  sensor = each(Sensor.all)
  offset = F64(sensor.tolerance) * each(-8.0, 8.0)
  plan = Plan { noise: 0.0, first_second: each(10, 15) }.with_fault(sensor, offset, 120, 540)
  expect departure.first_lasting(exact_band(), plan.graded("b", false)) is some(found)
    and (found.sensor, found.second) == (sensor, 120 + plan.first_second)
}

test "a batch whose every reading is inside the band at its own second doesn't depart" (seed: Int) {
  var rng = random.new(seed)
  band = any_band(edit rng)
  for _ in 0..3 {
    // Each sensor keeps to some part of its range for a while, and that's often an edge.
    var quarters = [0; 3], readings = List<Reading>()
    for at, point in band.points {
      if at == 0 or rng.below(30) == 0 {
        for edit quarter in quarters { quarter = (rng.below(9) - 2).clamp(0, 4) }
      }

      values = Sensor.all.map(sensor => {
        range = point.range(sensor)
        range.low + ((range.high - range.low) * quarters[Int(sensor)]).div(4, :half_even)
      })

      conditions = Conditions { level: values[0], vacuum: values[1], concentration: values[2] }
      readings.push(Reading { second: point.reference_second, conditions })
    }

    profile = Profile { seconds: band.reference.profile.seconds, points: readings }
    expect departure.first_lasting(band, ProfiledBatch { id: "b", grade: none, profile }) is none
  }
}

test "a noisy pan that's within tolerance has only its leak, at any speed" (seed: Int) {
  var rng = random.new(seed)
  members = List.filled_by(6, _ => {
    plan = Plan { ..any_pace(edit rng, 15), interval: 30, first_second: 0 }
    Plan { ..plan, noise: 0.1, seed: rng.below(1_000_000) }
  })

  band = band_of(members[0], members)
  for _ in 0..3 {
    var offsets = [0.0; 3]
    for edit offset in offsets { offset = [-0.8, 0.8, rng.float() * 1.6 - 0.8][rng.below(3)] }
    var plan = Plan {
      ..any_pace(edit rng, 15),
      noise: 0.1,
      seed: rng.below(1_000_000),
    }.with_offsets(offsets)

    expect_no_departure(edit rng, band, plan)

    plan.faults.push(Fault { sensor: :vacuum, offset: -6.0, from: 3600, to: 4800 })
    expect departure.first_lasting(band, plan.graded("b", false)) is some(found)
      and (found.sensor, found.side) == (:vacuum, :below)
      and (found.second - 3600).abs() <= 120
  }
}

test "a batch that waits doesn't depart, even between the reference's readings or after its last"
    with scenarios {
  with_good_batches(() => {
    for (from, seconds) in [(8400, 360), (315, 600), (8115, 600)] {
      waiting = Plan { ..usual(), wait: Wait { from, seconds } }
      expect judge_poor("wait-{from}", waiting) == "null"
    }
  })
}

test "a batch that's read between the reference's readings only departs if it leaks"
    with scenarios {
  with_good_batches(() => {
    between = Plan { ..usual(), first_second: 15 }
    expect judge_poor("between", between) == "null"
    expect fields(watch("open", between, 555), "departure out_now") == "null []"
    expect judge_poor("leak", between.with_fault(:vacuum, -3.0, 3000, 6001))
      == "vacuum below grow 3015 5985"
  })
}

test "a slow charge doesn't depart before the reference's first reading" with scenarios {
  with_good_batches(() => {
    boil("g7", Plan { ..usual(), first_second: 300 }, true, at: on_day(7))
    expect choose_reference("g7").status() == 200
    slow = Plan { ..usual(), stage_seconds: [1500, 1200, 600, 4800, 900, 300] }
    expect judge_poor("slow", slow) == "null"
  })
}

test "a pan whose sensors are within tolerance only departs if it leaks" with scenarios {
  with_good_batches(() => {
    high = usual().with_offsets([0.6, 0.6, 0.6])
    expect judge_poor("high", high) == "null"
    expect fields(watch("open", high, 2250), "departure out_now") == "null []"
    expect judge_poor("leak", high.with_fault(:vacuum, -6.0, 3000, 6001))
      == "vacuum below grow 3000 6000"
    for signs in 0..8 {
      var offsets = [0.8; 3]
      for at in 0..3 {
        if ((signs >> at) & 1) == 0 { offsets[at] = -0.8 }
      }

      expect judge_poor("off-{signs}", usual().with_offsets(offsets)) == "null"
    }
  })
}

test "a pan that idles with no vacuum before charging loses that time, and doesn't depart"
    with scenarios {
  with_good_batches(() => {
    idle = Conditions { level: 0, vacuum: 0, concentration: 66 }
    plan = Plan {
      ..usual(),
      wait: Wait { seconds: 600 },
      strays: List.filled_by(20, at => Reading { second: 30 * at, conditions: idle }),
    }

    expect judge_poor("idle", plan) == "null"
    expect departure_of("idle").int_at("unjudged_seconds") == 0
    expect of_each(ask("/batches/idle/stages"), "stages", "lost_seconds")
      == ["600", "0", "0", "0", "0", "0"]
  })
}
