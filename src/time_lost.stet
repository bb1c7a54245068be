// Adds up the time that batches lost against the reference, by stage and by pan.
import json { Json }
import ./stages { Stages, StageTime }

// `lost_seconds` is the net amount, so a quick batch makes up for a slow one. `overrun_seconds`
// counts only the batches in which the stage ran long.
pub data StageLoss is Json { name: Text, lost_seconds: Int = 0, overrun_seconds: Int = 0 }

pub data Loss is Json { batches: Int = 0, lost_seconds: Int = 0, stages: List<StageLoss> }

pub fn Loss.new(stages: Stages) -> Loss {
  Loss { stages: stages.map(stage => StageLoss { name: stage.name }) }
}

pub fn Loss.add(edit self, times: [StageTime]) {
  require times.size == @stages.size

  @batches += 1
  for at, time in times {
    @lost_seconds += time.lost_seconds
    @stages[at].lost_seconds += time.lost_seconds
    @stages[at].overrun_seconds += max(time.lost_seconds, 0)
  }
}
