// Adds up the time that batches lost against the reference, by stage and by pan.
import format
import json { Json }
import ./stages { Stages, StageTime }

// `lost_seconds` is the net amount, so a quick batch makes up for a slow one. `overrun_seconds`
// counts only the batches in which the stage ran long.
pub data StageLoss is Json { name: Text, lost_seconds: Int = 0, overrun_seconds: Int = 0 }

pub type Loss {
  pub readonly batches: Int = 0,
  pub readonly lost_seconds: Int = 0,
  pub readonly stages: List<StageLoss>,
}
  // The stages add up to the total.
  claim @lost_seconds == @stages.sum(stage => stage.lost_seconds)

pub Loss is Json

fn Loss.new(stages: Stages) -> Loss {
  Loss { stages: stages.map(stage => StageLoss { name: stage.name }) }
}

fn Loss.add(edit self, times: [StageTime]) {
  require times.size == @stages.size
  claim @batches == old @batches + 1
  claim @lost_seconds == old @lost_seconds + times.sum(time => time.lost_seconds)
  claim @stages.size == times.size
  claim every at, time in times {
    @stages[at].lost_seconds == (old @stages)[at].lost_seconds + time.lost_seconds
      and @stages[at].overrun_seconds
        == (old @stages)[at].overrun_seconds + max(time.lost_seconds, 0)
  }

  @batches += 1
  for at, time in times {
    @lost_seconds += time.lost_seconds
    @stages[at].lost_seconds += time.lost_seconds
    @stages[at].overrun_seconds += max(time.lost_seconds, 0)
  }
}

// These are 0 for a stage that there isn't.
pub spec fn Loss.lost_in(self, stage: Int) -> Int { @stages.get(stage)?.lost_seconds else 0 }
pub spec fn Loss.overrun_in(self, stage: Int) -> Int { @stages.get(stage)?.overrun_seconds else 0 }

// The pans' losses add up to the total, and so they do in each stage.
pub spec fn add_up_to(parts: [Loss], total: Loss) -> Bool {
  parts.sum(part => part.batches) == total.batches
    and parts.sum(part => part.lost_seconds) == total.lost_seconds
    and every stage in 0..total.stages.size {
      parts.sum(part => part.lost_in(stage)) == total.lost_in(stage)
        and parts.sum(part => part.overrun_in(stage)) == total.overrun_in(stage)
    }
}

pub type Tally { stages: Stages, pub readonly all_pans: Loss, by_pan: Map<Text, Loss> }
  claim add_up_to(@by_pan.values(), @all_pans)

pub spec fn Tally.lost_by(self, pan: Str) -> Int { @by_pan.get(pan)?.lost_seconds else 0 }

pub fn Tally.new(stages: Stages) -> Tally {
  claim result.all_pans.batches == 0 and result.all_pans.lost_seconds == 0

  Tally { stages, all_pans: Loss(stages), by_pan: Map() }
}

pub fn Tally.add(edit self, pan: Str, times: [StageTime]) {
  claim @all_pans.batches == old @all_pans.batches + 1
  claim @all_pans.lost_seconds == old @all_pans.lost_seconds + times.sum(time => time.lost_seconds)

  // It's charged to that pan, and to no other.
  claim @lost_by(pan) == (old self).lost_by(pan) + times.sum(time => time.lost_seconds)
  claim every other: Text {
    other == pan or @by_pan.get(other) == (old @by_pan).get(other)
  }

  @all_pans.add(times)
  @by_pan.get_or_insert_by(pan, () => Loss(@stages)).add(times)
}

pub data PanLoss is Json { pan: Text, loss: format.Flat<Loss> }

// Pans that lost the same time are in order of their names.
pub fn Tally.worst_first(self) -> List<PanLoss> {
  claim add_up_to(result.map(row => row.loss.value), @all_pans)
  claim is_worst_first(result)

  pans = @by_pan.map((pan, loss) => PanLoss { pan, loss: format.Flat(loss) })
  prove pans.map(row => row.loss.value) == @by_pan.values()
  pans.sorted_by(row => (-row.loss.value.lost_seconds, row.pan[..]))
}

pub spec fn is_worst_first(pans: [PanLoss]) -> Bool {
  every at in 1..pans.size {
    pans[at - 1].loss.value.lost_seconds >= pans[at].loss.value.lost_seconds
  }
}
