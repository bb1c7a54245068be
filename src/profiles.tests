fn reading(second: Second, level: Value) -> Reading {
  Reading { second, conditions: Conditions { level, vacuum: 80, concentration: 70 } }
}

test "readings in one span are averaged, and an empty span has no point" {
  readings = [reading(0, 1), reading(8, 2), reading(10, 5), reading(4999, 7)]
  expect Profile.of_readings(readings, 4999).points
    == [reading(4, 1.5), reading(10, 5), reading(4999, 7)]
}

test "a reading every second is thinned to fit" {
  seconds: Second = each(1, 499, 500, 999, 1000, sensors.max_seconds)
  readings = List.filled_by(seconds + 1, second => reading(second, 110))
  points = Profile.of_readings(readings, seconds).points
  expect min(seconds, 250) <= points.size <= 500
  expect points.all(point => point.conditions == readings[0].conditions)
}

test "any readings make a profile" (drawn: List<Reading>, first: Reading) {
  var readings = (drawn + [first]).sorted_by(one => one.second)
  readings.dedup_by(one => one.second)
  profile = Profile.of_readings(readings, readings[readings.size - 1].second)
  expect profile.points.size <= readings.size
}

expect longest_gap([reading(50, 0), reading(60, 0)], 70) == 50
expect longest_gap([reading(5, 0), reading(60, 0)], 70) == 55
expect longest_gap([reading(5, 0), reading(10, 0)], 70) == 60

fn has_silence(points: [Second], seconds: Second) -> Bool {
  Profile { seconds, points: points.map(second => reading(second, 0)) }.has_silence()
}

test "a silence is over five minutes, at either end or in the middle" {
  gap = each(300, 301)
  expect has_silence([gap, gap + 10, gap + 20], gap + 20) == (gap == 301)
  expect has_silence([0, 10, 10 + gap], 10 + gap) == (gap == 301)
  expect has_silence([0, 10, 20], 20 + gap) == (gap == 301)
  expect has_silence([0], gap) == (gap == 301)
}

fn read_every(seconds: Int) -> Profile {
  Profile { seconds: 2 * seconds, points: [0, 1, 2].map(at => reading(at * seconds, 0)) }
}

test "a lapse is twice the batch's usual gap, or 90 seconds and twice the reference's" {
  (own, reference, shortest) = each((30, 30, 60), (10, 60, 20), (60, 10, 90), (600, 120, 240))
  expect read_every(own).lapse_threshold(read_every(reference)) == shortest - 1
}

test "a pan that reports seldom is silent after three times its usual gap" {
  expect not has_silence([0, 600, 1200, 3000], 3000)
  expect has_silence([0, 600, 1200, 3001], 3001)
}
