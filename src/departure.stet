// Finds where a batch left the normal band and stayed out.
import json { Json }
import ./band { Band, Range }
import ./baseline { Boiling }
import ./judging
import ./sensors { Amount, Second, Sensor }

// A departure lasts if it spans this long. It also needs a few points, or two stray readings on
// either side of a silence would count.
const lasting_seconds = 300
const lasting_points = 3

pub type Side = above | below

// `value` and `normal` are at its first point. It's last seen at `until_second`.
pub data Departure is Json {
  sensor: Sensor,
  side: Side,
  second: Int,
  until_second: Int,
  value: Amount,
  normal: Range,
}

pub fn first_lasting(band: Band, batch: Boiling) -> Departure? {
  proved require not band.includes(batch.id)

  first_of(all_lasting(band, batch, band.reference.profile.seconds))
}

// If two sensors depart at the same point, the one that stays out longer is named.
pub fn first_of(departures: [Departure]) -> Departure? {
  departures.min_by(departure => (departure.second, -departure.until_second))
}

// Those that go on to the batch's latest point.
pub fn going_on(departures: [Departure], batch: Boiling) -> List<Departure> {
  latest = batch.profile.points[batch.profile.points.size - 1]
  departures.filter(departure => departure.until_second == latest.second)
}

// Judges the batch by the band as far as the reference's second `until`. The earliest departure is
// first, and ties are in the order of the sensors.
pub fn all_lasting(band: Band, batch: Boiling, until: Second) -> List<Departure> {
  proved require not band.includes(batch.id)

  verdicts = judging.verdicts(band, batch.profile, until)
  departures = Sensor.all.flat_map(sensor => {
    samples = verdicts.map(verdict => Sample {
      second: verdict.point.second,
      value: verdict.point.conditions.value(sensor),
      normal: verdict.normal.range(sensor),
      is_excused: not verdict.out.has(sensor),
    })

    lasting_runs(sensor, samples)
  })

  departures.sorted_by(departure => departure.second)
}

data Sample { second: Int, value: Amount, normal: Range, is_excused: Bool = false }

fn Sample.side(self) -> Side? {
  if @is_excused { return none }
  if @value > @normal.high { :above } else if @value < @normal.low { :below } else { none }
}

fn lasting_runs(sensor: Sensor, samples: [Sample]) -> List<Departure> {
  var lasting = List<Departure>()
  for run in samples.chunks_by(sample => sample.side()) {
    (first, last) = (run[0], run[run.size - 1])
    side = first.side() else continue
    if run.size >= lasting_points and last.second - first.second >= lasting_seconds {
      Sample { second, value, normal, .. } = first
      lasting.push(Departure { sensor, side, second, until_second: last.second, value, normal })
    }
  }

  lasting
}
