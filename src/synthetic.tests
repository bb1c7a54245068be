// Made-up boilings whose true stages and faults are known.
import random
import ./band { Band }
import ./baseline { ProfiledBatch }
import ./profiles { Profile }
import ./sensors { Amount, Conditions, Reading, Sensor, Value }
import ./stages { Stage, Stages }
import ./state { Batch, Ending, Grade, Reference, State, Withdrawal }

pub const stage_names: List<Text> = [
  "charge", "concentrate", "seed", "grow", "tighten", "discharge",
]

pub const usual_seconds = [600, 1200, 600, 4800, 900, 300]

// Level, vacuum and concentration at the start of each stage, and at the end of the last.
const corners = [
  [0.0, 20.0, 66.0],
  [35.0, 82.0, 68.0],
  [30.0, 84.0, 80.0],
  [31.0, 80.0, 82.0],
  [85.0, 84.0, 89.0],
  [82.0, 88.0, 93.0],
  [0.0, 0.0, 93.0],
]

// One sensor is off by this much, from one second up to but not including another.
pub data Fault { sensor: Sensor, offset: F64, from: Int, to: Int }

// The pan sends no readings from one second up to but not including another.
pub data Outage { from: Int = 0, to: Int }

// The boiling holds still from this second, and then goes on.
pub data Wait { from: Int = 0, seconds: Int = 0 }

pub data Plan {
  seed: Int = 0,
  stage_seconds: [Int; 6] = usual_seconds,
  interval: Int = 30,
  first_second: Int = 0,
  is_read_at_end: Bool = true,
  wait: Wait = Wait {},
  faults: List<Fault> = [],
  outages: List<Outage> = [],

  // These take the place of the true readings at their seconds.
  strays: List<Reading> = [],

  // The noise's deviation, in tolerances.
  noise: F64 = 0.1,
}

pub const zeros = Conditions { level: 0, vacuum: 0, concentration: 0 }

// The boiling of the owner's cases. It has no noise, and a reading every 30 seconds from 0 to 8370.
pub fn usual() -> Plan { Plan { noise: 0.0, is_read_at_end: false } }

pub fn usual_stages() -> Stages {
  List.filled_by(6, i => Stage { name: stage_names[i], starts_at_second: usual_seconds[..i].sum() })
}

pub fn Plan.seconds(self) -> Int { @stage_seconds.sum() + @wait.seconds }

// Every stage is as likely, since the short ones are where conditions change fastest.
pub fn Plan.any_second(self, edit rng: random.Rng) -> Int {
  stage = rng.below(6)
  @stage_seconds[..stage].sum() + rng.below(@stage_seconds[stage])
}

// Each stage takes from 80% to 130% of its usual time.
pub fn varied(seed: Int) -> Plan {
  var rng = random.new(seed), plan = Plan { seed }
  for edit seconds in plan.stage_seconds { seconds = seconds * (80 + rng.below(51)) / 100 }
  plan
}

// A good boiling without noise, read at any rate and from any second. Each stage takes up to
// `percent` more or less than its usual time.
pub fn any_pace(edit rng: random.Rng, percent: Int) -> Plan {
  interval = [10, 20, 30, 60][rng.below(4)]
  var plan = Plan { noise: 0.0, interval, first_second: rng.below(2) * rng.below(interval) }
  for edit seconds in plan.stage_seconds {
    seconds = seconds * (100 - percent + rng.below(2 * percent + 1)) / 100
  }

  plan
}

// The plan with a gap that's too short to be a silence, which is often at an end or a corner.
pub fn Plan.with_gap(self, edit rng: random.Rng) -> Plan {
  seconds = rng.below(301 - @interval)
  inside =
    [0, @seconds(), @stage_seconds[..rng.below(6)].sum(), @any_second(edit rng)][rng.below(4)]
  from = inside - rng.below(seconds + 1)
  Plan { ..self, outages: [Outage { from, to: from + seconds }] }
}

pub fn Plan.with_fault(self, sensor: Sensor, offset: F64, from: Int, to: Int) -> Plan {
  Plan { ..self, faults: @faults + [Fault { sensor, offset, from, to }] }
}

// The pan's sensors are off by these many tolerances throughout.
pub fn Plan.with_offsets(self, offsets: [F64; 3]) -> Plan {
  faults = Sensor.all.map(sensor => Fault {
    sensor,
    offset: offsets[Int(sensor)] * F64(sensor.tolerance),
    from: 0,
    to: sensors.max_seconds,
  })

  Plan { ..self, faults: @faults + faults }
}

pub fn Plan.readings(self) -> List<Reading> {
  var rng = random.new(@seed), readings = List<Reading>()
  last_second = if @is_read_at_end { @seconds() } else { @seconds() - 1 }
  for second in @first_second..=last_second by @interval {
    if @outages.any(one => one.from <= second < one.to) { continue }
    values = Sensor.all.map(sensor => {
      noisy = @true_value(sensor, second) + rng.normal() * F64(sensor.tolerance) * @noise

      // A sensor stops at the ends of its scale, and the service refuses anything beyond them.
      Amount.from_float(noisy.clamp(-10.0, 110.0), :half_even) else panic("it's finite")
    })

    conditions = Conditions { level: values[0], vacuum: values[1], concentration: values[2] }
    readings.push(@strays.first_where(one => one.second == second)
      else Reading { second, conditions })
  }

  readings
}

pub fn Plan.profile(self) -> Profile { Profile.of_readings(@readings(), @seconds()) }

// The batch while it boils, with its readings up to this second.
pub fn Plan.profile_at(self, second: Int) -> Profile {
  readings = @readings().filter(one => one.second <= second)
  Profile.of_readings(readings, readings[readings.size - 1].second)
}

pub fn Plan.graded(self, id: Str, passed: Bool) -> ProfiledBatch {
  ProfiledBatch { id, grade: Grade { label: "A", passed }, profile: @profile() }
}

fn Plan.true_value(self, sensor: Sensor, second: Int) -> F64 {
  var stage = 0, into = second - (second - @wait.from).clamp(0, @wait.seconds)
  while into > @stage_seconds[stage] {
    into -= @stage_seconds[stage]
    stage += 1
  }

  (from, to) = (corners[stage][Int(sensor)], corners[stage + 1][Int(sensor)])
  var value = from + (to - from) * F64(into) / F64(@stage_seconds[stage])
  for fault in @faults {
    if fault.sensor == sensor and fault.from <= second < fault.to { value += fault.offset }
  }

  value
}

pub fn band_of(reference: Plan, members: [Plan]) -> Band {
  batches = List.filled_by(members.size, i => members[i].graded("good-{i}", true))
  Band(reference.graded("ref", true), batches)
}

// Its reference and its five batches are all the same, and have no noise.
pub fn exact_band() -> Band {
  exact = Plan { noise: 0.0 }
  band_of(exact, List.filled(5, exact))
}

// Any readings at all, in order, with the batch ending some time after the last.
pub fn odd_profile(first: Reading, more: [Reading], tail: u8) -> Profile {
  var readings = (more + [first]).sorted_by(one => one.second)
  readings.dedup_by(one => one.second)
  Profile.of_readings(readings, min(readings[readings.size - 1].second + tail, sensors.max_seconds))
}

// A passed batch with exactly these points, 150 seconds apart. Each is a level, a vacuum and a
// concentration.
pub fn hand_made(id: Str, values: [(Int, Int, Int)]) -> ProfiledBatch {
  points = List.filled_by(values.size, at => Reading {
    second: at * 150,
    conditions: Conditions {
      level: Amount(values[at].0),
      vacuum: Amount(values[at].1),
      concentration: Amount(values[at].2),
    },
  })

  profile = Profile { seconds: values.size * 150, points }
  ProfiledBatch { id, grade: Grade { label: "A", passed: true }, profile }
}

// Its reference and its five batches all have these points.
pub fn hand_made_band(values: [(Int, Int, Int)]) -> Band {
  Band(hand_made("ref", values), List.filled_by(5, i => hand_made("good-{i}", values)))
}

// From 1 to `max_size` points, whose values are close enough together that paths often stretch.
pub fn random_values(edit rng: random.Rng, max_size: Int) -> List<(Int, Int, Int)> {
  var values = List<(Int, Int, Int)>()
  for _ in 0..=rng.below(max_size) { values.push((rng.below(9), rng.below(5), rng.below(3))) }
  values
}

// Each sensor is a little off throughout, so that many of the batches depart.
pub fn a_little_off(edit rng: random.Rng) -> ProfiledBatch {
  (level, vacuum, concentration) = (rng.below(9) - 4, rng.below(5) - 2, rng.below(3) - 1)
  judged = random_values(edit rng, 8).map(((a, b, c)) => (a + level, b + vacuum, c + concentration))
  hand_made("judged", judged)
}

// Batch "0" is the oldest and the reference.
pub fn with_passed_batches(count: Int) -> State {
  var stored = State {}
  for i in 0..count {
    stored.profiles.insert("{i}", Plan { seed: i, interval: 1200 }.profile())
    stored.batches.insert("{i}", Batch {
      pan: "pan-1",
      product: "white",
      started_at: Moment.from_seconds(i),
      ending: Ending { seconds: 8400, longest_gap: 1200 },
      grade: Grade { label: "A", passed: true },
    })
  }

  stored.references.insert("white", Reference { batch: "0", stages: usual_stages() })
  stored
}

pub fn withdraw_stored(edit stored: State, id: Str) {
  withdrawn = Withdrawal { by: "sue", reason: "steam failed" }
  expect stored.batches.update(id, batch => { batch.withdrawn = withdrawn })
}
