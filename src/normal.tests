import ./state { Batch, Grade }
import ./synthetic { Plan, with_passed_batches, withdraw_stored }

test "a band is the latest hundred passed batches, apart from the one that it judges" {
  stored = with_passed_batches(103)
  base = baseline.of_product(stored, "white")
  expect band_without(stored, base, none).members == List.filled_by(100, i => "{102 - i}")
  expect band_without(stored, base, "102").members == List.filled_by(100, i => "{101 - i}")
}

test "batches that start together count once each, and other batches take none of the hundred places" {
  var stored = with_passed_batches(100)
  model = stored.batches.get("0") else panic("it was just added")
  for i in 0..100 { stored.batches.put("{i}", model) }

  later = Batch { ..model, started_at: Moment.from_seconds(1000) }
  for (id, batch) in [
    ("failed", Batch { ..later, grade: Grade { label: "A", passed: false } }),
    ("ungraded", Batch { ..later, grade: none }),
    ("other", Batch { ..later, product: "white-2" }),
  ] {
    stored.batches.insert(id, batch)
    stored.profiles.insert(id, Plan { interval: 1200 }.profile())
  }

  members = band_without(stored, baseline.of_product(stored, "white"), none).members
  expect members.sorted() == List.filled_by(100, i => "{i}").sorted()
}

test "the next latest passed batch takes the place of one that's withdrawn" {
  var stored = with_passed_batches(104)
  for id in ["103", "102"] { withdraw_stored(edit stored, id) }
  base = baseline.of_product(stored, "white")
  expect band_without(stored, base, each(none, some("103"))).members
    == List.filled_by(100, i => "{101 - i}")
  expect band_without(stored, base, "101").members == List.filled_by(100, i => "{100 - i}")
}
