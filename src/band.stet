// The normal band: what each sensor shows in good batches, at each point of the reference.
import json { Json }
import ./baseline { Boiling }
import ./profiles { Profile }
import ./sensors { Amount, Conditions, Sensor }
import ./warping

// With fewer batches than this, a band says little about what's normal.
pub const min_members = 5

pub data Range is Json { low: Amount, high: Amount }

pub data BandPoint is Json {
  reference_second: Int,
  level: Range,
  vacuum: Range,
  concentration: Range,
}

pub fn BandPoint.range(self, sensor: Sensor) -> Range {
  match sensor {
    :level => @level
    :vacuum => @vacuum
    :concentration => @concentration
  }
}

// It has one point for each of the reference's.
pub type Band {
  pub readonly reference: Boiling,
  pub readonly members: List<Text>,
  pub readonly points: List<BandPoint>,
}
  claim each_once(@members)

pub spec fn each_once(ids: [Text]) -> Bool {
  every later in 0..ids.size {
    every earlier in 0..later { ids[earlier] != ids[later] }
  }
}

// The reference counts, since every member is stretched to look like it.
pub spec fn Band.includes(self, id: Str) -> Bool { @reference.id == id or @members.has(id) }

pub fn Band.new(reference: Boiling, members: [Boiling]) -> Band {
  require members.size >= min_members
  proved require reference.is_passed() and every member in members { member.is_passed() }
  proved require each_once(members.map(member => member.id))
  claim result.reference == reference and result.members == members.map(member => member.id)

  histories = members.map(member => stretched(member.profile, reference.profile))
  points = List.filled_by(reference.profile.points.size, at => {
    seen = histories.map(history => history[at])
    BandPoint {
      reference_second: reference.profile.points[at].second,
      level: normal_range(seen, :level),
      vacuum: normal_range(seen, :vacuum),
      concentration: normal_range(seen, :concentration),
    }
  })

  Band { reference, members: members.map(member => member.id), points }
}

// The batch's average conditions at each point of the reference.
fn stretched(batch: Profile, reference: Profile) -> List<Conditions> {
  path = warping.best_path(batch.points, reference.points)
  path.chunks_by(pair => pair.reference).map(pairs => {
    profiles.average(pairs.map(pair => batch.points[pair.batch])).conditions
  })
}

// The highest and lowest twentieth are left out, and always at least one of each, so that a glitch
// in one good batch doesn't make that glitch normal.
fn normal_range(seen: [Conditions], sensor: Sensor) -> Range {
  values = seen.map(conditions => Amount(conditions.value(sensor))).sorted()
  left_out = values.size.ceil_div(20)
  Range {
    low: values[left_out] - sensor.tolerance,
    high: values[values.size - 1 - left_out] + sensor.tolerance,
  }
}
