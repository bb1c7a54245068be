import ./state { Batch, Ending, Grade, Reference }
import ./synthetic { Plan, usual_stages }

// Batch "0" is the oldest and the reference.
fn with_passed_batches(count: Int) -> State {
  var stored = State {}
  for i in 0..count {
    stored.profiles.insert("{i}", Plan { seed: i, interval: 1200 }.profile())
    stored.batches.insert("{i}", Batch {
      pan: "pan-1",
      product: "white",
      started_at: Moment.from_seconds(i),
      ending: Ending { seconds: 8400, longest_gap: 1200 },
      grade: Grade { label: "A", passed: true },
    })
  }

  stored.references.insert("white", Reference { batch: "0", stages: usual_stages() })
  stored
}

test "a band is the latest hundred passed batches, apart from the one that it judges" {
  stored = with_passed_batches(103)
  base = baseline.of_product(stored, "white")
  expect band_without(stored, base, none).members == List.filled_by(100, i => "{102 - i}")
  expect band_without(stored, base, "102").members == List.filled_by(100, i => "{101 - i}")
}

test "batches that start together count once each, and other batches take none of the hundred places" {
  var stored = with_passed_batches(100)
  model = stored.batches.get("0") else panic("it was just added")
  for i in 0..100 { stored.batches.put("{i}", model) }

  later = Batch { ..model, started_at: Moment.from_seconds(1000) }
  for (id, batch) in [
    ("failed", Batch { ..later, grade: Grade { label: "A", passed: false } }),
    ("ungraded", Batch { ..later, grade: none }),
    ("other", Batch { ..later, product: "white-2" }),
  ] {
    stored.batches.insert(id, batch)
    stored.profiles.insert(id, Plan { interval: 1200 }.profile())
  }

  members = band_without(stored, baseline.of_product(stored, "white"), none).members
  expect members.sorted() == List.filled_by(100, i => "{i}").sorted()
}
