import ./matching
import ./profiles { Profile }
import ./sensors { Conditions, Reading }
import ./synthetic { Fault, Plan, odd_profile, usual_stages }

fn times_of(plan: Plan) -> List<StageTime> {
  stage_times(Alignment(plan.profile(), Plan {}.profile()), usual_stages())
}

// The most by which a stage's start was missed.
fn worst_error(plan: Plan) -> Int {
  times = times_of(plan)
  List.filled_by(6, i => (times[i].starts_at_second - plan.stage_seconds[..i].sum()).abs()).max()
    else panic("there are stages")
}

test "the reference loses nothing against itself, even with marks between its points" {
  reference = Plan { interval: 47 }.profile()
  times = stage_times(Alignment(reference, reference), usual_stages())
  expect times.map(time => time.seconds) == synthetic.usual_seconds
  expect longest_overrun(times) is none
}

test "a stage that ran long is found, whatever the pan's sampling rate" {
  slow = each(0..6)
  var plan = Plan { seed: slow + 1, interval: each(5, 30, 60) }
  plan.stage_seconds[slow] += 900
  expect longest_overrun(times_of(plan)) == synthetic.stage_names[slow]
  expect worst_error(plan) <= 120
}

test "a sensor that goes wrong doesn't move the stages" {
  sensor = each(sensors.Sensor.all)
  fault = Fault { sensor, offset: each(-8.0, 8.0), from: 3500, to: 5500 }
  expect worst_error(Plan { seed: 1, faults: [fault] }) <= 120
}

fn only_ends(seconds: Second) -> Profile {
  conditions = Conditions { level: 50, vacuum: 80, concentration: 70 }
  Profile {
    seconds,
    points: [Reading { second: 0, conditions }, Reading { second: seconds, conditions }],
  }
}

test "time in a silence is shared out evenly" {
  stages: Stages = [
    Stage { name: "a", starts_at_second: 0 },
    Stage { name: "b", starts_at_second: 25 },
  ]
  times = stage_times(Alignment(only_ends(400), only_ends(100)), stages)
  expect times.map(time => (time.seconds, time.lost_seconds)) == [(100, 75), (300, 225)]
  expect times.map(time => time.reference_seconds) == [25, 75]
  expect longest_overrun(times) == "b"
}

test "any two histories give stages that tile the batch" (
  a: (Reading, List<Reading>, u8),
  b: (Reading, List<Reading>, u8),
  marks: List<Second>,
) {
  (batch, reference) = (odd_profile(a.0, a.1, a.2), odd_profile(b.0, b.1, b.2))
  if reference.seconds == 0 { return }
  var starts = (marks.first_items(40).map(mark => mark % reference.seconds) + [0]).sorted()
  starts.dedup()
  stages = starts.map(start => Stage { name: "from {start}", starts_at_second: start })
  var reached = 0
  for time in stage_times(Alignment(batch, reference), stages) {
    expect time.starts_at_second == reached and time.seconds >= 0
    reached += time.seconds
  }

  expect reached == batch.seconds
}

fn times_so_far(batch: Profile, reference: Profile, stages: Stages) -> List<StageTime> {
  reached = matching.reached(batch, reference)
  stage_times(Alignment.up_to(batch, reference, reached), begun_by(stages, reached))
}

test "a stage is begun from its first second, and is only compared with as much of the reference's" {
  plan = Plan { noise: 0.0 }
  (second, expected) = each((570, "570"), (600, "600 0"), (630, "600 30"), (1830, "600 1200 30"))
  times = times_so_far(plan.profile_at(second), plan.profile(), usual_stages())
  expect times.map(time => "{time.seconds}").join(" ") == expected
  expect times.all(time => time.reference_seconds == time.seconds and time.lost_seconds == 0)
}

test "a batch that hasn't got going has lost all of its time in the first stage" {
  empty = Conditions { level: 0, vacuum: 20, concentration: 66 }
  batch = Profile.of_readings([0, 200].map(second => Reading { second, conditions: empty }), 200)
  times = times_so_far(batch, Plan { noise: 0.0 }.profile(), usual_stages())
  expect times.map(time => (time.seconds, time.reference_seconds, time.lost_seconds))
    == [(200, 0, 200)]
}

test "a stage has its first second, and the last one has the batch's end" {
  reference = Plan {}.profile()
  times = stage_times(Alignment(reference, reference), usual_stages())
  expect [0, 599, 600, 8400].map(second => stage_at(times, second))
    == ["charge", "charge", "concentrate", "discharge"]
}

// Stages named "0", "1" and so on, which each took 100 seconds in the reference.
fn lasting(seconds: [Int]) -> List<StageTime> {
  List.filled_by(seconds.size, at => StageTime {
    name: "{at}",
    starts_at_second: seconds[..at].sum(),
    seconds: seconds[at],
    reference_seconds: 100,
    lost_seconds: seconds[at] - 100,
  })
}

test "a tie for the longest overrun goes to the earlier stage" {
  expect longest_overrun(lasting([110, 150, 20, 150])) == "1"
  expect longest_overrun(lasting([100, 101])) == "1"
  expect longest_overrun(lasting([100, 20])) is none
}

test "no second is in a stage that took no time" {
  times = lasting([0, 10, 0, 10, 0])
  expect [0, 9, 10, 20].map(second => stage_at(times, second)) == ["1", "1", "3", "3"]
}
