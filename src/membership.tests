import ./state { Batch, Grade, Reference }
import ./synthetic { Plan, usual_stages, with_passed_batches, withdraw_stored }

test "a band is the latest hundred passed batches, apart from the one that it judges" {
  stored = with_passed_batches(103)
  base = baseline.of_product(stored, "white")
  expect band_without(stored, base, none).members == List.filled_by(100, i => "{102 - i}")
  expect band_without(stored, base, "102").members == List.filled_by(100, i => "{101 - i}")
}

test "batches that start together count once each, and other batches take none of the hundred places" {
  var stored = with_passed_batches(100)
  model = stored.batches.get("0") else panic("it was just added")
  for i in 0..100 { stored.batches.put("{i}", model) }

  later = Batch { ..model, started_at: Moment.from_seconds(1000) }
  for (id, batch) in [
    ("failed", Batch { ..later, grade: Grade { label: "A", passed: false } }),
    ("ungraded", Batch { ..later, grade: none }),
    ("other", Batch { ..later, product: "white-2" }),
  ] {
    stored.batches.insert(id, batch)
    stored.profiles.insert(id, Plan { interval: 1200 }.profile())
  }

  members = band_without(stored, baseline.of_product(stored, "white"), none).members
  expect members.sorted() == List.filled_by(100, i => "{i}").sorted()
}

test "the next latest passed batch takes the place of one that's withdrawn" {
  var stored = with_passed_batches(104)
  for id in ["103", "102"] { withdraw_stored(edit stored, id) }
  base = baseline.of_product(stored, "white")
  expect band_without(stored, base, each(none, some("103"))).members
    == List.filled_by(100, i => "{101 - i}")
  expect band_without(stored, base, "101").members == List.filled_by(100, i => "{100 - i}")
}

// Batches "1" to "100" are frozen. "0" is older and the reference, and "101" and "102" are newer.
fn with_a_hundred_frozen() -> State {
  var stored = with_passed_batches(103)
  batches = List.filled_by(100, i => "{100 - i}")
  stored.freezes.insert("white", Freeze { by: "sue", batches })
  stored
}

test "nothing takes the place of a frozen batch that's judged, failed or withdrawn" {
  var stored = with_a_hundred_frozen()
  base = baseline.of_product(stored, "white")
  expect band_without(stored, base, each(none, some("102"))).members
    == List.filled_by(100, i => "{100 - i}")
  expect band_without(stored, base, "100").members == List.filled_by(99, i => "{99 - i}")

  withdraw_stored(edit stored, "100")
  expect stored.batches.update("99", batch => { batch.grade = Grade { label: "A", passed: false } })
  expect band_without(stored, base, "1").members == List.filled_by(97, i => "{98 - i}")
}

test "a frozen band with too few batches left is refused, however many others have passed" {
  var stored = with_a_hundred_frozen()
  for i in 6..=100 { withdraw_stored(edit stored, "{i}") }
  base = baseline.of_product(stored, "white")
  expect band_without(stored, base, none).members == ["5", "4", "3", "2", "1"]
  expect band_without(stored, base, "5") fails error.Error { status: 409, .. }
}

test "a band that was made earlier doesn't stand in for one that has changed since" {
  var stored = with_passed_batches(7)
  earlier = band_without(stored, baseline.of_product(stored, "white"), none)
  expect members_now(stored, "white", each(none, some(earlier))) == earlier.members

  withdraw_stored(edit stored, "6")
  expect members_now(stored, "white", earlier) == ["5", "4", "3", "2", "1", "0"]
  for id in ["5", "4"] { withdraw_stored(edit stored, id) }
  expect members_now(stored, "white", earlier) fails error.Error { status: 409, .. }
}

test "a band that was made earlier doesn't stand in for one on another reference" {
  // A reference that reports more often makes silences of the other batches' gaps.
  var stored = with_passed_batches(5)
  stored.profiles.put("4", Plan { interval: 120 }.profile())
  earlier = band_without(stored, baseline.of_product(stored, "white"), none)
  stored.references.put("white", Reference { batch: "4", stages: usual_stages() })
  expect members_now(stored, "white", earlier) fails error.Error { status: 409, .. }
}
