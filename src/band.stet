// The normal band: what each sensor shows in good batches, at each point of the reference.
import error
import json { Json }
import ./baseline { Boiling }
import ./sensors { Amount, Conditions, Sensor }
import ./stretching { Given }
import ./warping

// With fewer batches than this, a band says little about what's normal.
pub const min_members = 5

pub data Range is Json { low: Amount, high: Amount }

pub data BandPoint is Json {
  reference_second: Int,
  level: Range,
  vacuum: Range,
  concentration: Range,
}

pub fn BandPoint.range(self, sensor: Sensor) -> Range {
  match sensor {
    :level => @level
    :vacuum => @vacuum
    :concentration => @concentration
  }
}

// It has one point for each of the reference's.
pub type Band {
  pub readonly reference: Boiling,
  pub readonly members: List<Text>,
  pub readonly points: List<BandPoint>,
}
  claim each_once(@members)

pub spec fn each_once(ids: [Text]) -> Bool {
  every later in 0..ids.size {
    every earlier in 0..later { ids[earlier] != ids[later] }
  }
}

// The reference counts, since every member is stretched to look like it.
pub spec fn Band.includes(self, id: Str) -> Bool { @reference.id == id or @members.has(id) }

pub fn Band.new(reference: Boiling, members: [Boiling]) -> Band {
  require members.size >= min_members
  proved require reference.is_passed() and every member in members { member.is_passed() }
  proved require each_once(members.map(member => member.id))
  claim if succeeds {
    result.reference == reference and result.members == members.map(member => member.id)
  }

  histories = members.map(member => stretching.onto(member.profile, reference.profile))
  points = List.filled_by(reference.profile.points.size, at => {
    reference_second = reference.profile.points[at].second
    given = histories.filter_map(history => history[at])
    if given.size < min_members {
      fail error.conflict(
        "The band needs {min_members} passed batches that weren't silent at the reference's second {reference_second}.",
        code: "too_few_passed",
      )
    }

    seen = values_to_use(given, reference.profile.points[at].conditions)
    BandPoint {
      reference_second,
      level: normal_range(seen, :level, members.size),
      vacuum: normal_range(seen, :vacuum, members.size),
      concentration: normal_range(seen, :concentration, members.size),
    }
  })

  Band { reference, members: members.map(member => member.id), points }
}

// A glitch can't be told from what's normal with fewer values than this.
const min_values = 3

// Estimates never widen the band. Without enough other values, it's put around a single one.
fn values_to_use(given: [Given], target: Conditions) -> List<Conditions> {
  read = given.filter(one => not one.is_estimate).map(one => one.moment.conditions)
  if read.size >= min_values { return read }
  all = given.map(one => one.moment.conditions)
  [all.min_by(one => warping.distance_between(one, target)) else panic("some were given")]
}

// The highest and lowest twentieth are left out, and always at least one of each, so that a glitch
// in one good batch doesn't make that glitch normal. That's a twentieth of all the members, or a
// gap in one could let another's glitch in.
fn normal_range(seen: [Conditions], sensor: Sensor, members: Int) -> Range {
  values = seen.map(conditions => Amount(conditions.value(sensor))).sorted()
  left_out = min(members.ceil_div(20), (values.size - 1) / 2)
  Range {
    low: values[left_out] - sensor.tolerance,
    high: values[values.size - 1 - left_out] + sensor.tolerance,
  }
}
