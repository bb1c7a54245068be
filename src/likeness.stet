// The measures of how alike two moments are. They're all based on hundredths of each sensor's
// tolerance, which makes the sensors comparable.
import ./sensors { Amount, Conditions, Sensor }

// Whether every sensor's two values are at most this many hundredths of a tolerance apart.
pub fn are_within(a: Conditions, b: Conditions, hundredths: Int) -> Bool {
  differences(a, b).all(one => one <= hundredths)
}

// It leaves out the sensor that differs most.
pub fn distance_of_best_two(a: Conditions, b: Conditions) -> Int {
  all = differences(a, b)
  all.sum() - (all.max() else panic("there are sensors"))
}

fn differences(a: Conditions, b: Conditions) -> [Int; 3] {
  [difference(a, b, :level), difference(a, b, :vacuum), difference(a, b, :concentration)]
}

fn difference(a: Conditions, b: Conditions, sensor: Sensor) -> Int {
  sensor.in_tolerances(Amount(a.value(sensor)) - b.value(sensor)).abs()
}

// A search compares each point with hundreds of others, so it scales the conditions just once.
pub type Scaled = [i32; 3]

pub fn scaled(conditions: Conditions) -> Scaled {
  [
    i32(Sensor.level.in_tolerances(conditions.level)),
    i32(Sensor.vacuum.in_tolerances(conditions.vacuum)),
    i32(Sensor.concentration.in_tolerances(conditions.concentration)),
  ]
}

// A sensor's difference counts in full only while it's small. Otherwise one that had gone wrong
// would drag the path to wherever its values look normal, and the others would get the blame. It
// still counts a little beyond that, so that a batch whose sensors are all off finds its place.
const small_difference = 150
const max_difference = 500

// What each difference counts for. Looking it up is quicker than working it out.
const weights = List.filled_by(max_difference + 1, d => 4 * min(d, small_difference) + d)

// The measure by which moments are matched.
pub fn distance(a: Scaled, b: Scaled) -> Int {
  var total = 0
  for sensor in 0..3 {
    total += weights[min((Int(a[sensor]) - b[sensor]).abs(), max_difference)]
  }

  total
}

pub fn distance_between(a: Conditions, b: Conditions) -> Int { distance(scaled(a), scaled(b)) }

// However far off the third sensor is, a moment at which two agree is a closer match than one at
// which all three are a tolerance off.
pub proof fn two_that_agree_win(here: Scaled, agreeing: Scaled, other: Scaled, third: Int) {
  require every sensor in 0..3 { sensor == third or here[sensor] == agreeing[sensor] }
  require every sensor in 0..3 { (Int(here[sensor]) - other[sensor]).abs() >= 100 }
  claim distance(here, agreeing) < distance(here, other)

  prove every d in 100..=max_difference { weights[d] >= 500 }
}
