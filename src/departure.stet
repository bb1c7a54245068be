// Finds where a batch left the normal band and stayed out.
import json { Json }
import ./band { Band, Range }
import ./baseline { ProfiledBatch }
import ./judging { Verdict }
import ./sensors { Amount, Second, Sensor }

// A departure lasts if it spans this long. It also needs a few points, or two stray readings on
// either side of a silence would count.
const lasting_seconds = 300
const lasting_points = 3

pub type Side = above | below

// `value` is at its first point, and so is the band's range, which replies call `normal`. It's last
// seen at `until_second`.
pub data Departure is Json {
  sensor: Sensor,
  side: Side,
  second: Int,
  until_second: Int,
  value: Amount,
  normal: Range,
}

pub fn first_lasting(band: Band, batch: ProfiledBatch) -> Departure? {
  proved require not band.includes(batch.id)

  first_of(all_lasting(band, batch, band.reference.profile.seconds))
}

// If two sensors depart at the same point, the one that stays out longer is named.
pub fn first_of(departures: [Departure]) -> Departure? {
  departures.min_by(departure => (departure.second, -departure.until_second))
}

// Those that go on to the batch's latest point.
pub fn going_on(departures: [Departure], batch: ProfiledBatch) -> List<Departure> {
  latest = batch.profile.points[batch.profile.points.size - 1]
  departures.filter(departure => departure.until_second == latest.second)
}

// Judges the batch by the band as far as the reference's second `until`. The earliest departure is
// first, and ties are in the order of the sensors.
pub fn all_lasting(band: Band, batch: ProfiledBatch, until: Second) -> List<Departure> {
  proved require not band.includes(batch.id)

  verdicts = judging.verdicts(band, batch.profile, until)
  Sensor.all.flat_map(sensor => lasting_runs(sensor, verdicts)).sorted_by(one => one.second)
}

fn lasting_runs(sensor: Sensor, verdicts: [Verdict]) -> List<Departure> {
  var lasting = List<Departure>()
  for run in verdicts.chunks_by(verdict => side_blamed(verdict, sensor)) {
    side = side_blamed(run[0], sensor) else continue
    (first, last) = (run[0].point, run[run.size - 1].point)
    if run.size >= lasting_points and last.second - first.second >= lasting_seconds {
      lasting.push(Departure {
        sensor,
        side,
        second: first.second,
        until_second: last.second,
        value: first.conditions.value(sensor),
        normal: run[0].ranges.range(sensor),
      })
    }
  }

  lasting
}

// The side of its range that the sensor is on, if it's to blame.
fn side_blamed(verdict: Verdict, sensor: Sensor) -> Side? {
  if not verdict.blamed.has(sensor) { return none }
  is_high = verdict.point.conditions.value(sensor) > verdict.ranges.range(sensor).high
  if is_high { :above } else { :below }
}
