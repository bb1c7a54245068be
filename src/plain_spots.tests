// Sensors' values and the spots between points, for the plain versions of the band and of judging.
import ./sensors { Amount, Conditions, Sensor }

pub const plain_tolerances: [Amount; 3] = [2, 1, 0.5]

pub fn plain_conditions(value: fn(Sensor) -> Amount) -> Conditions {
  Conditions { level: value(:level), vacuum: value(:vacuum), concentration: value(:concentration) }
}

pub fn plain_value(conditions: Conditions, sensor: Sensor) -> Amount {
  [conditions.level, conditions.vacuum, conditions.concentration][Int(sensor)]
}

// It's so many parts of the way from the point at this position to the next.
pub data PlainSpot { at: Int, part: Int = 0, parts: Int = 1 }

pub fn PlainSpot.amount(self, at_point: fn(Int) -> Amount) -> Amount {
  (start, end) = (at_point(@at), at_point(if @part == 0 { @at } else { @at + 1 }))
  start + ((end - start).mul_div(@part, @parts, :half_even) else panic("it fits"))
}

pub fn PlainSpot.conditions(self, own: [Conditions]) -> Conditions {
  plain_conditions(sensor => @amount(at => plain_value(own[at], sensor)))
}

// Each point from `first` to `last`, and then each spot on the steps around them at which a sensor
// agrees with the target.
pub fn plain_spots(
  own: [Conditions],
  first: Int,
  last: Int,
  target: Conditions,
) -> List<PlainSpot> {
  var spots = List.filled_by(last + 1 - first, i => PlainSpot { at: first + i })
  for at in max(first - 1, 0)..min(last + 1, own.size - 1) {
    for agreeing in Sensor.all {
      (from, to) = (plain_value(own[at], agreeing), plain_value(own[at + 1], agreeing))
      value = plain_value(target, agreeing)
      if not (from < value < to or to < value < from) { continue }
      spots.push(PlainSpot { at, part: (value - from).units.abs(), parts: (to - from).units.abs() })
    }
  }

  spots
}
