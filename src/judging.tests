import random
import server/scenarios
import ./answers { departure_of, fields }
import ./plain_judging { PlainVerdict, plain_verdicts }
import ./refinery { boil, on_day, with_good_batches }
import ./synthetic { Fault, Plan, Wait, any_pace, band_of, usual }

fn expect_plain_verdicts(band: Band, batch: Profile, until: Second) {
  found = verdicts(band, batch, until).map(verdict => PlainVerdict {
    point: verdict.point,
    ranges: Sensor.all.map(sensor => verdict.ranges.range(sensor)),
    blamed: verdict.blamed,
  })

  expect found == plain_verdicts(band, batch, until)
}

// It has no silence, but may wait, run backward, read off and have faults, often at an end.
fn any_poor_batch(edit rng: random.Rng) -> Plan {
  var plan = any_pace(edit rng, [0, 15, 70][rng.below(3)])
  (plan.seed, plan.noise) = (rng.below(1_000_000), [0.0, 0.1][rng.below(2)])
  plan.interval = [20, 30, 60, 120][rng.below(4)]
  plan.wait = Wait { from: plan.any_second(edit rng), seconds: rng.below(2) * rng.below(900) }
  for _ in 0..rng.below(5) {
    (sensor, seconds) = (Sensor.all[rng.below(3)], 60 + rng.below(1500))
    from = [0, plan.seconds() + 1 - seconds, plan.any_second(edit rng)][rng.below(3)]
    offset = F64(sensor.tolerance) * (rng.float() * 2.0 - 1.0) * [2.0, 8.0][rng.below(2)]
    plan.faults.push(Fault { sensor, offset, from, to: from + seconds })
  }

  readings = plan.readings()
  turn = rng.below(readings.size)
  for back in 0..min(rng.below(2) * rng.below(40), min(turn, readings.size - turn)) {
    plan.strays.push(Reading { ..readings[turn - back], second: readings[turn + back].second })
  }

  offset = [0.0, 0.2, 0.9][rng.below(3)]
  plan.with_offsets([offset * rng.float(), -offset * rng.float(), offset * rng.float()])
}

test "a made-up boiling gets the plain version's verdicts, whether or not it has finished" (
  seed: Int,
) {
  var rng = random.new(seed)
  with_lapse = Plan { noise: 0.0, interval: 60 }.with_gap(edit rng)
  band = band_of(with_lapse, List.filled_by(5, _ => any_pace(edit rng, 15)))
  reference = band.reference.profile
  for _ in 0..3 {
    plan = any_poor_batch(edit rng)
    expect_plain_verdicts(band, plan.profile(), reference.seconds)
    so_far = plan.profile_at(120 + rng.below(plan.seconds()))
    expect_plain_verdicts(band, so_far, matching.reached(so_far, reference))
  }
}

test "a level that's too high while growing isn't blamed on concentration" with scenarios {
  with_good_batches(() => {
    fault = Fault { sensor: :level, offset: 8.0, from: 3000, to: 6000 }
    boil("high", Plan { ..usual(), faults: [fault] }, false, at: on_day(7))
    expect fields(departure_of("high"), "sensor side stage second until_second value", "departure.")
      == "level above grow 3000 5970 45.75"
    expect departure_of("high").int_at("unjudged_seconds") == 0
  })
}

test "a concentration that's too low while growing isn't blamed on level" with scenarios {
  with_good_batches(() => {
    fault = Fault { sensor: :concentration, offset: -2.0, from: 3000, to: 6000 }
    boil("thin", Plan { ..usual(), faults: [fault] }, false, at: on_day(7))
    expect fields(departure_of("thin"), "sensor side second until_second", "departure.")
      == "concentration below 3000 5970"
  })
}
