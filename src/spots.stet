// Finds moments between a history's points, where conditions are taken to move in a straight line.
import ./sensors { Amount, Conditions, Reading, Sensor }

// It's so many parts of the way from the point at this position to the next.
pub data Spot { at: Int, part: Int = 0, parts: Int = 1 }

// What's at this spot, given what's at each point.
pub fn Spot.amount(self, at_point: fn(Int) -> Amount) -> Amount {
  if @part == 0 { return at_point(@at) }
  change = (at_point(@at + 1) - at_point(@at)).mul_div(@part, @parts, :half_even)
  at_point(@at) + (change else panic("a part is less than the whole"))
}

pub fn Spot.reading(self, points: [Reading]) -> Reading {
  Reading {
    second: @amount(at => Amount(Int(points[at].second))).to_int(:half_even),
    conditions: Conditions {
      level: @amount(at => points[at].conditions.level),
      vacuum: @amount(at => points[at].conditions.vacuum),
      concentration: @amount(at => points[at].conditions.concentration),
    },
  }
}

// There's none before the first point, or after the last.
pub fn at_second(points: [Reading], second: Int) -> Spot? {
  at = try points.find_last_where(point => point.second <= second)
  from = points[at].second
  if from == second { return Spot { at } }
  next = try points.get(at + 1)
  Spot { at, part: second - from, parts: next.second - from }
}

// The spot that's most like the target, among the points from `first` to `last` and the steps to
// and from them. Along a step, the best spot is one where some sensor agrees exactly.
pub fn nearest(
  points: [Reading],
  first: Int,
  last: Int,
  target: Conditions,
  distance: fn(Conditions, Conditions) -> Int,
) -> Spot {
  var spots = List.filled_by(last + 1 - first, i => Spot { at: first + i })
  for at in max(first - 1, 0)..min(last + 1, points.size - 1) {
    for sensor in Sensor.all {
      from = Amount(points[at].conditions.value(sensor))
      to = Amount(points[at + 1].conditions.value(sensor))
      value = Amount(target.value(sensor))
      if min(from, to) < value < max(from, to) {
        spots.push(Spot { at, part: (value - from).units.abs(), parts: (to - from).units.abs() })
      }
    }
  }

  spots.min_by(spot => distance(spot.reading(points).conditions, target))
    else panic("there's a point")
}
