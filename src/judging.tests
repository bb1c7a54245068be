import random
import server/scenarios
import ./answers { departure_of, fields, judge_poor, of_each, watch }
import ./departure
import ./plain_judging { PlainVerdict, plain_verdicts }
import ./refinery { boil, choose_reference, on_day, with_good_batches }
import ./synthetic {
  Fault, Plan, Wait, a_little_off, any_pace, band_of, exact_band, hand_made_band, random_values,
  usual, zeros,
}

fn expect_plain_verdicts(band: Band, batch: Profile, until: Second) {
  found = verdicts(band, batch, until).map(verdict => PlainVerdict {
    point: verdict.point,
    ranges: Sensor.all.map(sensor => verdict.ranges.range(sensor)),
    blamed: verdict.blamed,
  })

  expect found == plain_verdicts(band, batch, until)
}

// It has no silence, but may wait, run backward, read off and have faults, often at an end.
fn any_poor_batch(edit rng: random.Rng) -> Plan {
  var plan = any_pace(edit rng, [0, 15, 70][rng.below(3)])
  (plan.seed, plan.noise) = (rng.below(1_000_000), [0.0, 0.1][rng.below(2)])
  plan.interval = [20, 30, 60, 120][rng.below(4)]
  plan.wait = Wait { from: plan.any_second(edit rng), seconds: rng.below(2) * rng.below(900) }
  for _ in 0..rng.below(5) {
    (sensor, seconds) = (Sensor.all[rng.below(3)], 60 + rng.below(1500))
    from = [0, plan.seconds() + 1 - seconds, plan.any_second(edit rng)][rng.below(3)]
    offset = F64(sensor.tolerance) * (rng.float() * 2.0 - 1.0) * [2.0, 8.0][rng.below(2)]
    plan.faults.push(Fault { sensor, offset, from, to: from + seconds })
  }

  readings = plan.readings()
  turn = rng.below(readings.size)
  for back in 0..min(rng.below(2) * rng.below(40), min(turn, readings.size - turn)) {
    plan.strays.push(Reading { ..readings[turn - back], second: readings[turn + back].second })
  }

  offset = [0.0, 0.2, 0.9][rng.below(3)]
  plan.with_offsets([offset * rng.float(), -offset * rng.float(), offset * rng.float()])
}

test "a made-up boiling gets the plain version's verdicts, whether or not it has finished" (
  seed: Int,
) {
  var rng = random.new(seed)
  with_lapse = Plan { noise: 0.0, interval: 60 }.with_gap(edit rng)
  band = band_of(with_lapse, List.filled_by(5, _ => any_pace(edit rng, 15)))
  reference = band.reference.profile
  for _ in 0..3 {
    plan = any_poor_batch(edit rng)
    expect_plain_verdicts(band, plan.profile(), reference.seconds)
    so_far = plan.profile_at(120 + rng.below(plan.seconds()))
    expect_plain_verdicts(band, so_far, matching.reached(so_far, reference))
  }
}

test "a small random history gets the plain version's verdicts" (seed: Int) {
  var rng = random.new(seed)
  band = hand_made_band(random_values(edit rng, 10))
  for _ in 0..20 {
    expect_plain_verdicts(band, a_little_off(edit rng).profile, rng.below(band.points.size) * 150)
  }
}

// Each of these would be inside the band if it were a little earlier or later in the boiling.
test "a small fault in a pan whose sensors are right doesn't pass for a change of speed" {
  (sensor, offset, from, until) = each(
    (Sensor.concentration, -0.6, 3000, 6000),
    (Sensor.concentration, 0.7, 3000, 6000),
    (Sensor.vacuum, -1.1, 3000, 6000),
    (Sensor.vacuum, 1.2, 7260, 8040),
    (Sensor.vacuum, -2.2, 0, 540),
    (Sensor.level, 2.5, 0, 540),
    (Sensor.vacuum, -3.0, 7800, 8400),
  )

  batch = Plan { noise: 0.0 }.with_fault(sensor, offset, from, until + 1)
  expect departure.first_lasting(exact_band(), batch.graded("b", false)) is some(found)
    and (found.sensor, found.second, found.until_second) == (sensor, from, until)
}

test "a batch that goes through usual conditions in the wrong order departs" {
  readings = Plan { noise: 0.0 }.readings()
  jump = each(-1500, 1500)
  strays =
    List.filled_by(20, i => Reading { ..readings[140 + jump / 30 + i], second: 4200 + 30 * i })
  found = departure.first_lasting(exact_band(), Plan { noise: 0.0, strays }.graded("b", false))
  expect found?.second == 4200
}

test "sensors that go dead and stay dead are found, though zeros are like the end" {
  strays = List.filled_by(181, i => Reading { second: 3000 + 30 * i, conditions: zeros })
  found = departure.first_lasting(exact_band(), Plan { noise: 0.0, strays }.graded("b", false))
  expect found?.second == 3000
}

test "a value that no point of the band allows is never let off" (seed: Int) {
  var rng = random.new(seed)
  band = hand_made_band(random_values(edit rng, 10))
  for _ in 0..20 {
    for verdict in verdicts(band, a_little_off(edit rng).profile, sensors.max_seconds) {
      for sensor in Sensor.all {
        value = verdict.point.conditions.value(sensor)
        is_beyond = band.points.all(point => value < point.range(sensor).low)
          or band.points.all(point => value > point.range(sensor).high)
        if is_beyond { expect verdict.blamed.has(sensor) }
      }
    }
  }
}

test "a level that's too high while growing isn't blamed on concentration" with scenarios {
  with_good_batches(() => {
    fault = Fault { sensor: :level, offset: 8.0, from: 3000, to: 6000 }
    boil("high", Plan { ..usual(), faults: [fault] }, false, at: on_day(7))
    expect fields(departure_of("high"), "sensor side stage second until_second value", "departure.")
      == "level above grow 3000 5970 45.75"
    expect departure_of("high").int_at("unjudged_seconds") == 0
  })
}

test "a concentration that's too low while growing isn't blamed on level" with scenarios {
  with_good_batches(() => {
    fault = Fault { sensor: :concentration, offset: -2.0, from: 3000, to: 6000 }
    boil("thin", Plan { ..usual(), faults: [fault] }, false, at: on_day(7))
    expect fields(departure_of("thin"), "sensor side second until_second", "departure.")
      == "concentration below 3000 5970"
  })
}

test "a fault while growing is found on its own sensor, whether or not the batch has finished"
    with scenarios {
  with_good_batches(() => {
    for (sensor, offset, side, value) in [
      (Sensor.level, 8.0, "above", "45.75"),
      (Sensor.vacuum, -3.0, "below", "77.50"),
      (Sensor.concentration, -2.0, "below", "80.88"),
    ] {
      plan = usual().with_fault(sensor, offset, 3000, 6001)
      expect judge_poor(sensor.name, plan, "sensor side stage second until_second value")
        == "{sensor.name} {side} grow 3000 6000 {value}"
      so_far = watch("open-{sensor.name}", plan, 4200)
      expect so_far.int_at("reference_second") == 4200
      expect of_each(so_far, "out_now", "sensor second") == ["{sensor.name} 3000"]
    }
  })
}

// Judges a poor batch that has no silence by the usual boilings.
fn expect_departure(plan: Plan, expected: Str) {
  with_good_batches(() => {
    expect judge_poor("poor", plan, "sensor side stage second until_second value") == expected
    expect departure_of("poor").int_at("unjudged_seconds") == 0
  })
}

test "a batch that runs backward along the course departs" with scenarios {
  readings = usual().readings()
  strays = readings
    .filter(one => 3000 <= one.second <= 4200)
    .map(one => Reading { ..readings[(7200 - one.second) / 30], second: one.second })
  expect_departure(Plan { ..usual(), strays }, "level below grow 3840 4200 41.80")
}

test "two sensors that are out from the start until well into the boiling are judged"
    with scenarios {
  plan = usual().with_fault(:level, 8.0, 0, 901).with_fault(:vacuum, -8.0, 0, 901)
  expect_departure(plan, "level above charge 0 900 8.00")
}

test "one sensor that's out at the start of a slow charge is judged" with scenarios {
  slow = Plan { ..usual(), stage_seconds: [1500, 1200, 600, 4800, 900, 300] }
  expect_departure(slow.with_fault(:vacuum, -8.0, 0, 601), "vacuum below charge 30 600 13.24")
}

test "a brief fault doesn't stop a batch from being on time" with scenarios {
  var plan = usual().with_fault(:vacuum, -6.0, 900, 1021)
  for sensor in Sensor.all {
    plan = plan.with_fault(sensor, -0.8 * F64(sensor.tolerance), 1500, 2401)
  }

  expect_departure(plan, "null")
}

test "an offset that's no more than noise doesn't hide a small fault" with scenarios {
  plan = usual().with_offsets([0.1, 0.0, 0.0]).with_fault(:vacuum, -1.2, 120, 481)
  expect_departure(plan, "vacuum below charge 120 480 31.20")
}

test "a pan that reports more often than the reference is judged to its last reading"
    with scenarios {
  plan = Plan { ..usual(), interval: 20 }.with_fault(:concentration, -2.0, 7500, 8400)
  expect_departure(plan, "concentration below tighten 7500 8380 88.33")
}

// README.md gives this as a limit.
test "a far-off level is blamed on concentration if the reference's vacuum is a little off"
    with scenarios {
  with_good_batches(() => {
    boil("worn", usual().with_offsets([0.0, -0.5, 0.0]), true, at: on_day(7))
    expect choose_reference("worn").status() == 200
    expect judge_poor("high", usual().with_fault(:level, 8.0, 3000, 6001), "sensor side")
      == "concentration below"
  })
}
