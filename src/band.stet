// The normal band: what each sensor shows in good batches, at each point of the reference.
import error
import json { Json }
import ./baseline { ProfiledBatch }
import ./likeness
import ./profiles { Profile }
import ./sensors { Amount, Conditions, Reading, Sensor }
import ./spots { Spot }
import ./stretching { Given }

// With fewer batches than this, a band says little about what's normal.
pub const min_members = 5

pub data Range is Json { low: Amount, high: Amount }

fn Range.holds(self, value: Amount) -> Bool { @low <= value <= @high }

fn Range.middle(self) -> Amount { (@low + @high).div(2, :half_even) }

pub data BandPoint is Json {
  reference_second: Int,
  level: Range,
  vacuum: Range,
  concentration: Range,
}

pub fn BandPoint.new(reference_second: Int, range: fn(Sensor) -> Range) -> BandPoint {
  BandPoint {
    reference_second,
    level: range(:level),
    vacuum: range(:vacuum),
    concentration: range(:concentration),
  }
}

pub fn BandPoint.range(self, sensor: Sensor) -> Range {
  match sensor {
    :level => @level
    :vacuum => @vacuum
    :concentration => @concentration
  }
}

pub fn BandPoint.holds(self, conditions: Conditions) -> Bool {
  Sensor.all.all(sensor => @range(sensor).holds(conditions.value(sensor)))
}

pub fn BandPoint.sensors_out(self, conditions: Conditions) -> List<Sensor> {
  Sensor.all.filter(sensor => not @range(sensor).holds(conditions.value(sensor)))
}

pub fn BandPoint.middle(self) -> Reading {
  Reading {
    second: @reference_second,
    conditions: Conditions {
      level: @level.middle(),
      vacuum: @vacuum.middle(),
      concentration: @concentration.middle(),
    },
  }
}

// It has one point for each of the reference's. Its course has those, and more in the reference's
// lapses.
pub type Band {
  pub readonly reference: ProfiledBatch,
  pub readonly members: List<Text>,
  pub readonly points: List<BandPoint>,
  pub readonly course: List<BandPoint>,
}
  claim each_once(@members)

pub spec fn each_once(ids: [Text]) -> Bool {
  every later in 0..ids.size {
    every earlier in 0..later { ids[earlier] != ids[later] }
  }
}

// The reference counts, since every member is stretched to look like it.
pub spec fn Band.includes(self, id: Str) -> Bool { @reference.id == id or @members.has(id) }

pub fn Band.new(reference: ProfiledBatch, members: [ProfiledBatch]) -> Band {
  require members.size >= min_members
  proved require reference.is_passed() and every member in members { member.is_passed() }
  proved require each_once(members.map(member => member.id))
  claim if succeeds {
    result.reference == reference and result.members == members.map(member => member.id)
  }

  histories = members.map(member => stretching.onto(member.profile, reference.profile))
  var points = List<BandPoint>()
  for at, there in reference.profile.points {
    given = histories.filter_map(history => history[at])
    if given.size < min_members {
      fail error.conflict(
        "The band needs {min_members} passed batches that weren't silent at the reference's second {there.second}.",
        code: "too_few_passed",
      )
    }

    seen = values_to_use(given, there.conditions)
    points.push(BandPoint(there.second, sensor => range_around(seen, sensor, members.size)))
  }

  Band {
    reference,
    members: members.map(member => member.id),
    course: course_through(points, reference.profile, members, histories),
    points,
  }
}

// A glitch can't be told from what's normal with fewer values than this.
const min_values = 3

// Estimates never widen the band. Without enough other values, it's put around a single one.
fn values_to_use(given: [Given], target: Conditions) -> List<Conditions> {
  read = given.filter(one => not one.is_estimate).map(one => one.moment.conditions)
  if read.size >= min_values { return read }
  all = given.map(one => one.moment.conditions)
  [all.min_by(one => likeness.distance_between(one, target)) else panic("some were given")]
}

// A lapse of five minutes then has a point for every 30 seconds.
const max_parts = 10

// The band's points, with more in the reference's lapses, since the boiling may turn a corner
// there. Those are made of what the members read on their way from one side of the lapse to the
// other.
fn course_through(
  points: [BandPoint],
  reference: Profile,
  members: [ProfiledBatch],
  histories: [List<Given?>],
) -> List<BandPoint> {
  (usual_gap, lapse_threshold) = (reference.usual_gap(), reference.lapse_threshold(reference))
  var filled: List<BandPoint> = [points[0]]
  for at in 1..points.size {
    from = points[at - 1].reference_second
    gap = points[at].reference_second - from
    if gap > lapse_threshold {
      parts = min(gap / usual_gap, max_parts)
      for part in 1..parts {
        seen = seen_on_the_way(members, histories, Spot { at: at - 1, part, parts })
        if seen.size < min_values { break }
        second = from + gap * part / parts
        filled.push(BandPoint(second, sensor => range_around(seen, sensor, members.size)))
      }
    }

    filled.push(points[at])
  }

  filled
}

// The members' conditions at a spot between two points of the reference. One that has no more than
// an estimate at either point is left out.
fn seen_on_the_way(
  members: [ProfiledBatch],
  histories: [List<Given?>],
  way: Spot,
) -> List<Conditions> {
  var seen = List<Conditions>()
  for i, member in members {
    (start, end) = (histories[i][way.at] else continue, histories[i][way.at + 1] else continue)
    if start.is_estimate or end.is_estimate { continue }
    second = start.moment.second + (end.moment.second - start.moment.second) * way.part / way.parts
    spot = spots.at_second(member.profile.points, second) else panic("it's between two points")
    seen.push(spot.reading(member.profile.points).conditions)
  }

  seen
}

// The highest and lowest twentieth are left out, and always at least one of each, so that a glitch
// in one good batch doesn't make that glitch normal. That's a twentieth of all the members, or a
// lapse in one could let another's glitch in.
fn range_around(seen: [Conditions], sensor: Sensor, members: Int) -> Range {
  values = seen.map(conditions => Amount(conditions.value(sensor))).sorted()
  left_out = min(members.ceil_div(20), (values.size - 1) / 2)
  Range {
    low: values[left_out] - sensor.tolerance,
    high: values[values.size - 1 - left_out] + sensor.tolerance,
  }
}

// The positions on the course of the band's points `first` to `last`, and of any lapse beside them.
pub fn Band.on_course(self, first: Int, last: Int) -> (Int, Int) {
  before = if first > 0 { @points[first - 1].reference_second } else { -1 }
  after = @points.get(last + 1)?.reference_second else Int.max_value()
  (
    @course.partition_point(point => point.reference_second <= before),
    @course.partition_point(point => point.reference_second < after) - 1,
  )
}

pub fn Band.at(self, spot: Spot) -> BandPoint {
  BandPoint(@course[spot.at].reference_second, sensor => Range {
    low: spot.amount(at => @course[at].range(sensor).low),
    high: spot.amount(at => @course[at].range(sensor).high),
  })
}
