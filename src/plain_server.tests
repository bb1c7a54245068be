// A plain version of what the server stores and refuses, written from NOTES.md. main.tests compares
// the two.
import random

pub data Kept {
  pan: Text,
  product: Text,
  day: Int,
  levels: Map<Int, Int> = Map(),
  seconds: Int? = none,
  passed: Bool? = none,

  // Who withdrew it, and why.
  withdrawn: (Text, Text)? = none,
}

// Only the product "white" gets a reference, so only its band can be frozen.
pub data PlainServer {
  batches: Map<Text, Kept> = Map(),
  reference: Text? = none,
  frozen_by: Text? = none,
  frozen_on: List<Text> = [],
}

pub type Action =
  | start(id: Text, batch: Kept)
  | post(id: Text, pan: Text, levels: List<(Int, Int)>)
  | finish(id: Text, pan: Text, seconds: Int)
  | grade(id: Text, passed: Bool)
  | choose(id: Text)
  | withdraw(id: Text, by: Text, reason: Text)
  | restore(id: Text, by: Text)
  | freeze(product: Text, by: Text)
  | unfreeze(product: Text, by: Text)

// It draws from few values, so that actions often meet.
pub fn random_action(edit rng: random.Rng) -> Action {
  id = ["a", "a", "b", "b", "good-0", "good-1"][rng.below(6)]
  pan = if rng.below(4) == 0 { "pan-1" } else { "pan-2" }
  product = if rng.below(4) == 0 { "brown" } else { "white" }
  by = ["sue", "sue", "sam", "sam", "lab", pan][rng.below(6)]
  match rng.below(15) {
    0 | 1 => :start(id, Kept { pan, product, day: 1 + rng.below(3) })
    2 | 3 | 4 => :post(id, pan, [(rng.below(4) * 10, rng.below(2)), (rng.below(4) * 10, 0)])
    5 => :finish(id, pan, 20 + rng.below(3) * 10)
    6 | 7 => :grade(id, rng.below(3) > 0)
    8 => :choose(id)
    9 | 10 => :withdraw(id, by, "reason {rng.below(2)}")
    11 => :restore(id, by)
    12 | 13 => :freeze(product, by)
    else => :unfreeze(product, by)
  }
}

// Returns the reply's status.
pub fn PlainServer.apply(edit self, action: Action) -> Int {
  match action {
    :start(id, new) => if @batches.get(id) is some(known) {
      is_repeat = (known.pan, known.product, known.day) == (new.pan, new.product, new.day)
      if not is_repeat { return 409 }
    } else {
      @batches[id] = new
      return 201
    }
    :post(id, pan, posted) => {
      edit batch = @batches.get(id) else return 404
      if batch.pan != pan { return 403 }
      var levels = copy batch.levels
      for (second, level) in posted {
        if levels.get_or_insert(second, level) != level { return 409 }
      }

      if batch.seconds is not none and levels != batch.levels { return 409 }
      batch.levels = levels
    }
    :finish(id, pan, seconds) => {
      edit batch = @batches.get(id) else return 404
      if batch.pan != pan { return 403 }
      if batch.levels.size < 2 or batch.levels.keys().any(second => second > seconds) { return 409 }
      if batch.seconds is some(known) and known != seconds { return 409 }
      batch.seconds = seconds
    }
    :grade(id, passed) => {
      edit batch = @batches.get(id) else return 404
      if batch.seconds is none { return 409 }
      batch.passed = passed
    }
    :choose(id) => {
      if not @white(batch => batch.passed == true).has(id) { return 409 }
      @reference = id
    }
    :withdraw(id, by, reason) => {
      if by != "sue" and by != "sam" { return 403 }
      edit batch = @batches.get(id) else return 404
      if @reference == id { return 409 }
      batch.withdrawn = (by, reason)
    }
    :restore(id, by) => {
      if by != "sue" and by != "sam" { return 403 }
      edit batch = @batches.get(id) else return 404
      batch.withdrawn = none
    }
    :freeze(product, by) => {
      if by != "sue" and by != "sam" { return 403 }
      if product != "white" { return 409 }
      if @frozen_by is not none { return 200 }
      if @reference_seconds() is none or @band().size < 5 { return 409 }
      @frozen_on = @band()
      @frozen_by = by
    }
    :unfreeze(product, by) => {
      if by != "sue" and by != "sam" { return 403 }
      if product == "white" { @frozen_by = none }
    }
  }

  200
}

// The ids of the white batches that aren't withdrawn and meet a condition, in order.
pub fn PlainServer.white(self, is_wanted: fn(Kept) -> Bool) -> List<Text> {
  @batches.keys()
    .filter(id => @batches[id].product == "white" and @batches[id].withdrawn is none)
    .filter(id => is_wanted(@batches[id]))
    .sorted()
}

// The ids of the batches in the white band, in order. There are never over a hundred.
pub fn PlainServer.band(self) -> List<Text> {
  @white(batch => batch.passed == true).filter(id => @frozen_by is none or @frozen_on.has(id))
}

// The id and problem of each batch on the pan floor. Those that started together are in reverse
// order of their ids.
pub fn PlainServer.floor(self) -> List<(Text, Text?)> {
  @batches.keys()
    .filter(id => @batches[id].seconds is none and @batches[id].withdrawn is none)
    .sorted_by(id => (@batches[id].day, id[..]))
    .reversed()
    .map(id => (copy id, @problem(@batches[id])))
}

fn PlainServer.problem(self, batch: Kept) -> Text? {
  if batch.levels.size < 2 { return "too_few_readings" }
  if batch.product != "white" or @reference is none { return "no_reference" }
  if @reference_seconds() is none { return "reference_not_passed" }
  if @band().size < 5 { "too_few_passed" } else { none }
}

// It's none while comparisons are refused.
pub fn PlainServer.reference_seconds(self) -> Int? {
  batch = @batches[try @reference]
  if batch.passed == true { batch.seconds } else { none }
}
