// Carries the reference's stages over to another batch.
import json { Json }
import ./alignment { Alignment, later_is_never_earlier }
import ./sensors { Second }

pub type StageName = Text where 1 <= it.size <= 64

// A stage of the reference, which lasts until the next one starts or the batch ends.
pub data Stage is Json { name: StageName, starts_at_second: Second }

pub type Stages = List<Stage>
  where 1 <= it.size <= 50
      and it[0].starts_at_second == 0
      and (every i in 1..it.size { it[i - 1].starts_at_second < it[i].starts_at_second })
      and (every i in 0..it.size {
        every j in 0..i { it[j].name != it[i].name }
      }), "must be 1 to 50 stages with different names, in order from second 0"

pub fn fit_within(stages: Stages, seconds: Int) -> Bool {
  stages.all(stage => stage.starts_at_second < seconds)
}

// The stages that a batch has begun, once it has come this far along the reference.
pub fn begun_by(stages: Stages, reference_second: Second) -> Stages {
  stages.filter(stage => stage.starts_at_second <= reference_second)
}

// `lost_seconds` is negative for a stage that was quicker than the reference's.
pub data StageTime is Json {
  name: Text,
  starts_at_second: Int,
  seconds: Int,
  reference_seconds: Int,
  lost_seconds: Int,
}

pub fn stage_times(alignment: Alignment, stages: Stages) -> List<StageTime> {
  require every stage in stages { stage.starts_at_second <= alignment.end().reference_second }
  claim result.size == stages.size
  claim result.sum(time => time.seconds) == alignment.end().batch_second
  claim result.sum(time => time.lost_seconds)
    == alignment.end().batch_second - alignment.end().reference_second
  claim every time in result { time.seconds >= 0 }
  claim every at, time in result { time.name == stages[at].name }

  // Time lost is measured against the length that was marked on the reference.
  claim every at, time in result {
    time.lost_seconds == time.seconds - time.reference_seconds
      and stages[at].starts_at_second + time.reference_seconds
        == (stages.get(at + 1)?.starts_at_second else alignment.end().reference_second)
  }

  claim follow_one_another(result)

  var times = List<StageTime>(), start = 0
  for at, stage in stages {
    invariant times.size == at and times.sum(time => time.seconds) == start
    invariant if at < stages.size {
      start == alignment.batch_second(stages[at].starts_at_second)
        and times.sum(time => time.lost_seconds) == start - stages[at].starts_at_second
    } else {
      start == alignment.end().batch_second
        and times.sum(time => time.lost_seconds) == start - alignment.end().reference_second
    }

    var reference_end = alignment.end().reference_second, end = alignment.end().batch_second
    if stages.get(at + 1) is some(next) {
      reference_end = next.starts_at_second
      end = alignment.batch_second(reference_end)

      // This is why no stage's duration is negative.
      proof later_is_never_earlier(alignment, stage.starts_at_second, reference_end)
    }

    seconds = end - start
    reference_seconds = reference_end - stage.starts_at_second
    times.push(StageTime {
      name: stage.name,
      starts_at_second: start,
      seconds,
      reference_seconds,
      lost_seconds: seconds - reference_seconds,
    })

    start = end
  }

  times
}

// Each stage starts where the one before it ended.
pub spec fn follow_one_another(times: [StageTime]) -> Bool {
  times.size > 0 and times[0].starts_at_second == 0 and every at in 1..times.size {
    times[at].starts_at_second == times[at - 1].starts_at_second + times[at - 1].seconds
  }
}

// The stage that lost the most time, if any lost some. A tie goes to the earlier one.
pub fn longest_overrun(times: [StageTime]) -> Text? {
  claim (result is none) == every time in times { time.lost_seconds <= 0 }
  claim if result is some(name) {
    any at in 0..times.size { times[at].name == name and is_first_of_the_worst(times, at) }
  }

  worst = try times.min_by(time => -time.lost_seconds)
  if worst.lost_seconds > 0 { worst.name } else { none }
}

spec fn is_first_of_the_worst(times: [StageTime], at: Int) -> Bool {
  0 <= at < times.size
    and (every time in times { time.lost_seconds <= times[at].lost_seconds })
    and (every earlier in 0..at { times[earlier].lost_seconds < times[at].lost_seconds })
}

// A stage that took no time has no second of its own, and the batch's end is in the last that did.
pub fn stage_at(times: [StageTime], second: Int) -> Text {
  stage = times.last_where(time => time.seconds > 0 and time.starts_at_second <= second)
    else panic("the stages cover the batch")
  stage.name
}
