// The normal band: what each sensor shows in good batches, at each point of the reference.
import error
import json { Json }
import ./baseline { Boiling }
import ./matching
import ./profiles { Profile }
import ./sensors { Amount, Conditions, Sensor }

// With fewer batches than this, a band says little about what's normal.
pub const min_members = 5

pub data Range is Json { low: Amount, high: Amount }

pub data BandPoint is Json {
  reference_second: Int,
  level: Range,
  vacuum: Range,
  concentration: Range,
}

pub fn BandPoint.range(self, sensor: Sensor) -> Range {
  match sensor {
    :level => @level
    :vacuum => @vacuum
    :concentration => @concentration
  }
}

// It has one point for each of the reference's.
pub type Band {
  pub readonly reference: Boiling,
  pub readonly members: List<Text>,
  pub readonly points: List<BandPoint>,
}
  claim each_once(@members)

pub spec fn each_once(ids: [Text]) -> Bool {
  every later in 0..ids.size {
    every earlier in 0..later { ids[earlier] != ids[later] }
  }
}

// The reference counts, since every member is stretched to look like it.
pub spec fn Band.includes(self, id: Str) -> Bool { @reference.id == id or @members.has(id) }

pub fn Band.new(reference: Boiling, members: [Boiling]) -> Band {
  require members.size >= min_members
  proved require reference.is_passed() and every member in members { member.is_passed() }
  proved require each_once(members.map(member => member.id))
  claim if succeeds {
    result.reference == reference and result.members == members.map(member => member.id)
  }

  histories = members.map(member => stretched(member.profile, reference.profile))
  points = List.filled_by(reference.profile.points.size, at => {
    reference_second = reference.profile.points[at].second
    seen = histories.filter_map(history => history[at])
    if seen.size < min_members {
      fail error.conflict(
        "The band needs {min_members} passed batches that weren't silent at the reference's second {reference_second}.",
        code: "too_few_passed",
      )
    }

    BandPoint {
      reference_second,
      level: normal_range(seen, :level),
      vacuum: normal_range(seen, :vacuum),
      concentration: normal_range(seen, :concentration),
    }
  })

  Band { reference, members: members.map(member => member.id), points }
}

// The batch's average conditions at each point of the reference, or none where it was silent.
fn stretched(batch: Profile, reference: Profile) -> List<Conditions?> {
  var history = List.filled_by<Conditions?>(reference.points.size, _ => none)
  for pairs in matching.pairs(batch, reference).chunks_by(pair => pair.reference) {
    history[pairs[0].reference] =
      profiles.average(pairs.map(pair => batch.points[pair.batch])).conditions
  }

  history
}

// The highest and lowest twentieth are left out, and always at least one of each, so that a glitch
// in one good batch doesn't make that glitch normal.
fn normal_range(seen: [Conditions], sensor: Sensor) -> Range {
  values = seen.map(conditions => Amount(conditions.value(sensor))).sorted()
  left_out = values.size.ceil_div(20)
  Range {
    low: values[left_out] - sensor.tolerance,
    high: values[values.size - 1 - left_out] + sensor.tolerance,
  }
}
