// How a batch's clock maps to the reference's.
import json { Json }
import ./matching
import ./profiles { Profile }
import ./sensors { Second }

// A moment of the batch, and the moment of the reference that it's like.
pub data Match is Json { batch_second: Second, reference_second: Second }

// Between two matches, both clocks run evenly.
pub type Alignment { pub readonly matches: List<Match> }
  claim @matches.size > 0 and @matches[0] == Match { batch_second: 0, reference_second: 0 }
  claim never_runs_backward(@matches)

pub spec fn never_runs_backward(matches: [Match]) -> Bool {
  every later in 0..matches.size {
    every earlier in 0..later {
      matches[earlier].batch_second <= matches[later].batch_second
        and matches[earlier].reference_second <= matches[later].reference_second
    }
  }
}

pub fn Alignment.new(batch: Profile, reference: Profile) -> Alignment {
  claim result.end() == Match { batch_second: batch.seconds, reference_second: reference.seconds }

  Alignment.up_to(batch, reference, reference.seconds)
}

// Aligns the batch with the reference as far as its second `until`.
pub fn Alignment.up_to(batch: Profile, reference: Profile, until: Second) -> Alignment {
  claim result.end() == Match { batch_second: batch.seconds, reference_second: until }

  start = Match { batch_second: 0, reference_second: 0 }
  end = Match { batch_second: batch.seconds, reference_second: until }
  var matches: List<Match> = [start]
  path = matching.pairs(batch, reference, until)
  for at, pair in path {
    invariant every one in matches {
      0 <= one.batch_second <= batch.points[path[max(at - 1, 0)].batch].second
        and 0 <= one.reference_second <= reference.points[path[max(at - 1, 0)].reference].second
    }

    next = Match {
      batch_second: batch.points[pair.batch].second,
      reference_second: reference.points[pair.reference].second,
    }

    if next != start and next != end { matches.push(next) }
  }

  matches.push(end)
  Alignment { matches }
}

pub fn Alignment.end(self) -> Match { @matches[@matches.size - 1] }

// When the batch first reached this moment of the reference.
pub fn Alignment.batch_second(self, reference_second: Int) -> Int {
  require 0 <= reference_second <= @end().reference_second
  claim 0 <= result <= @end().batch_second
  claim if reference_second == 0 { result == 0 }

  at = @matches.find_where(one => one.reference_second >= reference_second)
    else panic("the last match is late enough")
  if at == 0 { return 0 }
  interpolate(@matches[at - 1], @matches[at], reference_second)
}

pub proof fn later_is_never_earlier(alignment: Alignment, earlier: Int, later: Int) {
  require 0 <= earlier <= later <= alignment.end().reference_second
  claim alignment.batch_second(earlier) <= alignment.batch_second(later)
}

fn interpolate(from: Match, to: Match, reference_second: Int) -> Int {
  require from.reference_second < reference_second <= to.reference_second

  from.batch_second
    + (to.batch_second - from.batch_second) * (reference_second - from.reference_second) / (
      to.reference_second - from.reference_second
    )
}
