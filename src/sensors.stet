// What a pan measures.
import json { Json }

// An exact amount in a sensor's own unit.
pub type Amount = Decimal(2)

// Every sensor's scale is about 0 to 100. A real one strays a little past its ends.
pub type Value = Amount where -10 <= it <= 110

// Level is in percent of the pan, vacuum in kPa below the atmosphere, and concentration in Brix.
pub data Conditions is Json { level: Value, vacuum: Value, concentration: Value }

// A difference within a sensor's tolerance doesn't matter to a boiling.
pub table Sensor | tolerance: Amount {
  level          | 2
  vacuum         | 1
  concentration  | 0.5
}

pub Sensor is Json

pub fn Conditions.value(self, sensor: Sensor) -> Value {
  match sensor {
    :level => @level
    :vacuum => @vacuum
    :concentration => @concentration
  }
}

// In hundredths of the sensor's tolerance, which makes the sensors comparable.
pub fn Sensor.in_tolerances(self, amount: Amount) -> Int { amount.units * 100 / @tolerance.units }

pub const max_seconds = 24 * 60 * 60

// A time within a batch, counted from its start.
pub type Second = Int where 0 <= it <= max_seconds

pub data Reading { second: Second, conditions: Conditions }
