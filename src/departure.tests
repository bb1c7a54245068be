import random
import ./synthetic { Fault, Plan }

// Each stage takes from 80% to 130% of its usual time.
fn varied(seed: Int) -> Plan {
  var rng = random.new(seed), plan = Plan { seed }
  for edit seconds in plan.stage_seconds { seconds = seconds * (80 + rng.below(51)) / 100 }
  plan
}

fn judge(plan: Plan) -> Departure? {
  members = List.filled_by(6, i => varied(1000 + i).boiling("good-{i}", true))
  first_lasting(Band(Plan {}.boiling("ref", true), members), plan.boiling("judged", false))
}

test "a batch that's only slow or quick doesn't depart" {
  expect judge(Plan { ..varied(each(0..8)), interval: each(10, 60) }) is none
}

test "a fault is found on its own sensor, when it began" {
  (sensor, side) = (each(Sensor.all), each(Side.all))
  offset = F64(sensor.tolerance) * if side is :above { 4.0 } else { -4.0 }
  found =
    judge(Plan { ..varied(each(0..2)), faults: [Fault { sensor, offset, from: 3600, to: 5100 }] })
  expect found is some(departure)
    and departure.sensor == sensor
    and departure.side == side
    and (departure.second - 3600).abs() <= 120
}

test "a brief fault is passed over, and the earlier of two lasting ones is named" {
  faults: List<Fault> = [
    Fault { sensor: :level, offset: 20.0, from: 900, to: 1140 },
    Fault { sensor: :vacuum, offset: -6.0, from: 3000, to: 3600 },
    Fault { sensor: :level, offset: 20.0, from: 5000, to: 6500 },
  ]

  expect judge(Plan { faults }) is some(departure)
    and departure.sensor == :vacuum
    and departure.second == 3000
    and departure.until_second == 3570
}

// The band is -1 to 1, so these values are on both of its edges and past them.
type Offset = Int where -2 <= it <= 2
type Pace = Int where 1 <= it <= 4

fn samples_of(steps: [(Pace, Offset)]) -> List<Sample> {
  List.filled_by(steps.size, at => Sample {
    second: steps[..at + 1].sum(step => step.0 * 50),
    value: Amount(steps[at].1),
    normal: Range { low: -1, high: 1 },
  })
}

fn start_of_run(steps: [(Pace, Offset)]) -> Int? {
  first_lasting_run(:level, samples_of(steps))?.second
}

expect start_of_run([(1, 2), (3, 2), (3, 2)]) == 50
expect start_of_run([(1, 2), (3, 2), (2, 2)]) is none
expect start_of_run([(1, 1), (3, 1), (3, 1), (1, -1), (3, -1), (3, -1)]) is none
expect start_of_run([(1, 2), (3, -2), (3, 2)]) is none

test "two readings aren't lasting, however far apart" {
  ends = [0, 5000].map(second => Sample { second, value: 9, normal: Range { low: -1, high: 1 } })
  expect first_lasting_run(:level, ends) is none
}

test "the run that's found is the first that a search of every stretch finds" (
  steps: List<(Pace, Offset)>,
) {
  samples = samples_of(steps)
  var starts = List<Int>()
  for from in 0..steps.size {
    for to in from + 2..steps.size {
      is_out = [2, -2].any(out => steps[from..to + 1].all(step => step.1 == out))
      if is_out and samples[to].second - samples[from].second >= 300 {
        starts.push(samples[from].second)
      }
    }
  }

  expect start_of_run(steps) == starts.min()
}
