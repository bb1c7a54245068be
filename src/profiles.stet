// A batch's history, at the resolution at which batches are compared. Its times without a point
// have three names:
// - A *gap* is any time between two points, or between an end of the batch and the nearest point.
// - A *lapse* is a gap in which the pan missed readings. The band only has estimates there.
// - A *silence* is a lapse that's so long that nothing is matched or judged in it.
import ./sensors { Amount, Conditions, Reading, Second, Sensor, Value }

// Aligning two batches takes a step for each pair of their points. This many still gives a
// three-hour batch a point every 22 seconds.
pub const max_points = 500

// `seconds` is the batch's length, or its latest reading's second while it's boiling.
pub data Profile { seconds: Second, points: List<Reading> }
  where 1 <= @points.size <= max_points
    and (every point in @points { point.second <= @seconds })
    and (every i in 1..@points.size { @points[i - 1].second < @points[i].second })

// Cuts the batch into equal spans of time, and averages the readings in each. A span with no
// readings gets no point, so nothing is made up for a time when the pan sent nothing.
// The readings have to be in order of time, and inside the batch.
pub fn Profile.of_readings(readings: [Reading], seconds: Second) -> Profile {
  span = seconds / max_points + 1
  points = readings.chunks_by(reading => reading.second / span).map(group => average(group))
  Profile { seconds, points }
}

pub fn average(readings: [Reading]) -> Reading {
  require not readings.is_empty()

  Reading {
    second: readings.sum(reading => Int(reading.second)) / readings.size,
    conditions: Conditions {
      level: mean(readings, :level),
      vacuum: mean(readings, :vacuum),
      concentration: mean(readings, :concentration),
    },
  }
}

fn mean(readings: [Reading], sensor: Sensor) -> Value {
  readings.sum(reading => Amount(reading.conditions.value(sensor))).div(readings.size, :half_even)
}

// The gap before each reading, and then the one after the last.
pub fn gaps(readings: [Reading], seconds: Second) -> List<Int> {
  var all = List<Int>(), previous = 0
  for reading in readings {
    all.push(reading.second - previous)
    previous = reading.second
  }

  all.push(seconds - previous)
  all
}

pub fn longest_gap(readings: [Reading], seconds: Second) -> Int {
  gaps(readings, seconds).max() else panic("there's a gap after the last reading")
}

// The median gap between two points.
pub fn Profile.usual_gap(self) -> Int {
  between = gaps(@points, @seconds)[1..@points.size].sorted()
  if between.is_empty() { 0 } else { between[(between.size - 1) / 2] }
}

// A longer gap of this batch's is a lapse. That's one of twice its usual gap, or one of 90 seconds
// that's also twice the reference's, or any silence.
pub fn Profile.lapse_threshold(self, reference: Profile) -> Int {
  shortest_lapse = min(2 * @usual_gap(), max(90, 2 * reference.usual_gap()))
  min(shortest_lapse - 1, reference.silence_threshold())
}

// With this as the reference, a longer gap is a silence. One of five minutes is too short to make a
// lasting departure, and pans that report seldom aren't silent between reports.
pub fn Profile.silence_threshold(self) -> Int { max(300, 3 * @usual_gap()) }

pub fn Profile.has_silence(self) -> Bool { longest_gap(@points, @seconds) > @silence_threshold() }

// The total length of this batch's silences.
pub fn Profile.silent_seconds(self, reference: Profile) -> Int {
  threshold = reference.silence_threshold()
  gaps(@points, @seconds).filter(gap => gap > threshold).sum()
}
