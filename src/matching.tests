import random
import ./sensors { Sensor }
import ./synthetic { Fault, Outage, Plan, any_pace, hand_made, usual_seconds, varied, zeros }

// The second of the usual boiling that this one of the plan's is like.
fn true_place(plan: Plan, second: Int) -> Int {
  var stage = 0, into = second
  while into > plan.stage_seconds[stage] {
    into -= plan.stage_seconds[stage]
    stage += 1
  }

  usual_seconds[..stage].sum() + into * usual_seconds[stage] / plan.stage_seconds[stage]
}

// How far out the batch is placed, with its readings up to this second.
fn error_at(plan: Plan, second: Int, reference: Profile) -> Int {
  so_far = plan.profile_at(second)
  (reached(so_far, reference) - true_place(plan, so_far.seconds)).abs()
}

fn any_interval(edit rng: random.Rng) -> Int { [5, 30, 60][rng.below(3)] }

fn varied_at_any_rate(edit rng: random.Rng) -> Plan {
  Plan { ..varied(rng.below(1_000_000)), interval: any_interval(edit rng) }
}

fn any_reference(edit rng: random.Rng) -> Profile {
  Plan { seed: rng.below(1_000_000), interval: any_interval(edit rng) }.profile()
}

test "a batch that repeats the reference is on time at every reading" {
  plan = Plan { noise: 0.0 }
  reference = plan.profile()
  for second in 30..=8400 by 90 { expect error_at(plan, second, reference) == 0 }
}

test "a slow or quick batch is placed within three minutes, whatever the rates of readings" (
  seed: Int,
) {
  var rng = random.new(seed)
  (reference, plan) = (any_reference(edit rng), varied_at_any_rate(edit rng))
  expect error_at(plan, rng.below(plan.seconds()), reference) <= 180
}

test "a batch with a stage at up to six times the speed is placed, during that and after it" (
  seed: Int,
) {
  var rng = random.new(seed)
  reference = Plan { ..any_pace(edit rng, 0), first_second: 0 }.profile()
  for stage in 0..6 {
    var plan = any_pace(edit rng, 15)
    plan.stage_seconds[stage] = usual_seconds[stage] * (17 + rng.below(40)) / 100
    into = rng.below(plan.stage_seconds[stage] + 600)
    second = max(plan.stage_seconds[..stage].sum() + into, 120)

    // The way round a corner doesn't lie between the readings on its two sides. And in discharging,
    // a reading between two of the reference's is almost as unlike those as it is the rest.
    starts = List.filled_by(6, at => plan.stage_seconds[..at].sum())
    is_unsure = second > starts[5] or starts.any(start => 0 <= second - start < 2 * plan.interval)
    expect error_at(plan, second, reference) <= if is_unsure { 300 } else { 120 }
  }
}

test "one stray reading doesn't carry a batch off to a later stage" {
  plan = Plan { noise: 0.0, interval: each(30, 60) }
  reference = Plan { noise: 0.0 }
  conditions =
    each(zeros, reference.readings()[7500 / 30].conditions, reference.readings()[280].conditions)
  strays = [Reading { second: each(2940, 3000), conditions }]
  expect error_at(Plan { ..plan, strays: copy strays }, 3000, reference.profile()) <= 120
}

// The sensor has been three to eight tolerances off since some earlier moment of growing.
fn error_with_fault(seed: Int, sensor: Sensor) -> Int {
  var rng = random.new(seed), plan = varied_at_any_rate(edit rng)
  grow_start = plan.stage_seconds[..3].sum()
  into = 1 + rng.below(plan.stage_seconds[3])
  plan.faults.push(Fault {
    sensor,
    offset: F64(sensor.tolerance) * (3.0 + rng.float() * 5.0) * [-1.0, 1.0][rng.below(2)],
    from: grow_start + rng.below(into),
    to: grow_start + into + 1,
  })

  error_at(plan, grow_start + into, any_reference(edit rng))
}

// A level that's just three tolerances off is almost as close to the reference of ten minutes
// before or after, so noise can tip it there. Nothing pulls it back until the fault or the stage
// ends.
test "a far-off level or concentration seldom misplaces a growing batch, and never by much" {
  sensor = each(Sensor.level, Sensor.concentration)
  errors = List.filled_by(300, seed => error_with_fault(seed, sensor))
  expect errors.count(error => error > 200) <= 3 and errors.all(error => error <= 720)
}

test "a far-off vacuum while growing doesn't look like a stall" (seed: Int) {
  expect error_with_fault(seed, :vacuum) <= 180
}

test "nor does a leak in a batch that grows twice as fast as the reference" {
  plan = Plan {
    interval: each(30, 60),
    stage_seconds: [600, 1200, 600, 2400, 900, 300],
    faults: [Fault { sensor: :vacuum, offset: -6.0, from: 3000, to: 6000 }],
  }

  expect error_at(plan, 4200, Plan { seed: 1, interval: each(5, 30) }.profile()) <= 180
}

test "the first reading after a gap places the batch, whether or not the gap is a silence" {
  (from, seconds) = (each(0, 151, 3001), each(269, 299, 1199))
  plan = Plan { noise: 0.0, outages: [Outage { from, to: from + seconds }] }
  expect error_at(plan, from + seconds + 1, Plan { noise: 0.0 }.profile()) == 0
}

test "a batch that hurried through a silence is placed by its readings, and not by the clock" {
  plan = Plan {
    noise: 0.0,
    stage_seconds: [600, 1200, 600, 2400, 900, 300],
    outages: [Outage { from: 2401, to: 4200 }],
  }

  expect reached(plan.profile_at(4200), Plan { noise: 0.0 }.profile()) == 6000
}

test "where the reference holds still, a batch is at the start of that until it moves on" {
  values = [0, 20, 20, 20, 40].map(level => (level, 80, 70))
  reference = hand_made("ref", values).profile
  expect [2, 3, 4, 5].map(size => Int(reached(hand_made("b", values[..size]).profile, reference)))
    == [150, 150, 150, 600]
}
