import ./plain_likeness { History, plain_distance, spaced }

// The points of both are 20 seconds apart, which is short enough for each second off time to count.
fn plain_place_cost(batch: History, reference: History, at: Int, place: Int) -> Int {
  min(plain_distance(batch[at], reference[place]), 2200) + 20 * (at - place).abs()
}

// Tries every place for this point, and then for each of the later ones.
fn plain_places_cost(batch: History, reference: History, at: Int, from: Int) -> Int {
  if at == batch.size { return 0 }
  costs = List.filled_by(reference.size - from, skipped => {
    place = from + skipped
    plain_place_cost(batch, reference, at, place)
      + plain_places_cost(batch, reference, at + 1, place)
  })

  costs.min() else panic("there's a place left")
}

test "no other places are cheaper" (batch: History, reference: History) {
  places = best_places(spaced(batch, 20), spaced(reference, 20))
  expect places.size == batch.size and places.is_sorted()
  expect List.filled_by(batch.size, at => plain_place_cost(batch, reference, at, places[at])).sum()
    == plain_places_cost(batch, reference, 0, 0)
}
