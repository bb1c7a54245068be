import ./synthetic { Plan }

fn at_levels(levels: [Int]) -> List<Conditions> {
  levels.map(level => Conditions { level: Amount(level), vacuum: 80, concentration: 70 })
}

test "a range drops the extremes, and is widened by the sensor's tolerance" {
  five = at_levels([52, 0, 50, 110, 51])
  expect normal_range(five, :level) == Range { low: 48, high: 54 }
  expect normal_range(five, :vacuum) == Range { low: 79, high: 81 }
  expect normal_range(five, :concentration) == Range { low: 69.5, high: 70.5 }
  expect normal_range(at_levels(List.filled_by(100, i => i + 1)), :level)
    == Range { low: 4, high: 97 }
}

test "batches of different speeds make a narrow band around the reference" {
  reference = Plan {}.boiling("ref", true)
  members = List.filled_by(5, i => {
    Plan {
      seed: i + 1,
      stage_seconds: [600, 900 + 200 * i, 600, 6000 - 500 * i, 900, 300],
    }.boiling("{i}", true)
  })

  for at, point in Band(reference, members).points {
    for sensor in Sensor.all {
      Range { low, high } = point.range(sensor)
      expect low <= reference.profile.points[at].conditions.value(sensor) <= high
      expect high - low <= sensor.tolerance * 3
    }
  }
}
