import ./sensors { Amount }

fn levels(values: [Int]) -> List<Reading> {
  values.map(level => Reading {
    second: 0,
    conditions: Conditions { level: Amount(level), vacuum: 80, concentration: 70 },
  })
}

fn pairs(batch: [Int], reference: [Int]) -> List<(Int, Int)> {
  best_path(levels(batch), levels(reference)).map(pair => (pair.batch, pair.reference))
}

expect pairs([0, 9, 9, 9, 20], [0, 9, 20]) == [(0, 0), (1, 1), (2, 1), (3, 1), (4, 2)]
expect pairs([0, 20], [0, 1, 19, 20]) == [(0, 0), (0, 1), (1, 2), (1, 3)]
expect pairs([5, 5, 5], [5, 5, 5]) == [(0, 0), (1, 1), (2, 2)]
expect pairs([5], [1, 2]) == [(0, 0), (0, 1)]

// Values close enough together that the cap only sometimes applies.
type Near = Int where 0 <= it <= 12
type History = List<(Near, Near, Near)> where 1 <= it.size <= 6

fn readings(history: History) -> List<Reading> {
  history.map(((a, b, c)) => Reading {
    second: 0,
    conditions: Conditions { level: Amount(a), vacuum: Amount(b), concentration: Amount(c) },
  })
}

fn plain_distance(a: (Near, Near, Near), b: (Near, Near, Near)) -> Int {
  [(a.0 - b.0) * 50, (a.1 - b.1) * 100, (a.2 - b.2) * 200].sum(d => plain_weight(d.abs()))
}

// Each hundredth of a tolerance counts five up to 150, then one up to 500, and then nothing.
fn plain_weight(difference: Int) -> Int {
  if difference <= 150 { 5 * difference } else { 5 * 150 + min(difference, 500) - 150 }
}

// Tries every path from this pair to the end.
fn plain_cost(batch: History, reference: History, i: Int, j: Int) -> Int {
  onward = [(i + 1, j + 1), (i + 1, j), (i, j + 1)]
    .filter(((a, b)) => a < batch.size and b < reference.size)
    .map(((a, b)) => plain_cost(batch, reference, a, b))
  plain_distance(batch[i], reference[j]) + (onward.min() else 0)
}

test "no other path is cheaper" (batch: History, reference: History) {
  path = best_path(readings(batch), readings(reference))
  expect path.sum(pair => plain_distance(batch[pair.batch], reference[pair.reference]))
    == plain_cost(batch, reference, 0, 0)
}

test "a history is matched to itself point for point" (history: History) {
  expect best_path(readings(history), readings(history)).all(pair => pair.batch == pair.reference)
}

// The points of both are 20 seconds apart, which is short enough for each second off time to count.
fn plain_place_cost(batch: History, reference: History, at: Int, place: Int) -> Int {
  min(plain_distance(batch[at], reference[place]), 2200) + 20 * (at - place).abs()
}

// Tries every place for this point, and then for each of the later ones.
fn plain_places_cost(batch: History, reference: History, at: Int, from: Int) -> Int {
  if at == batch.size { return 0 }
  costs = List.filled_by(reference.size - from, skipped => {
    place = from + skipped
    plain_place_cost(batch, reference, at, place)
      + plain_places_cost(batch, reference, at + 1, place)
  })

  costs.min() else panic("there's a place left")
}

test "no other places are cheaper" (batch: History, reference: History) {
  places = best_places(spaced(batch, 20), spaced(reference, 20))
  expect places.size == batch.size and places.is_sorted()
  expect List.filled_by(batch.size, at => plain_place_cost(batch, reference, at, places[at])).sum()
    == plain_places_cost(batch, reference, 0, 0)
}

fn spaced(history: History, interval: Int) -> List<Reading> {
  points = readings(history)
  List.filled_by(points.size, at => Reading { ..points[at], second: at * interval })
}

// How much worse the reference's point is than its best one, by this measure.
fn plain_excess(reference: History, j: Int, measure: fn((Near, Near, Near)) -> Int) -> Int {
  measure(reference[j])
    - (reference.map(there => measure(there)).min() else panic("it has a point"))
}

fn plain_between(a: Near, b: Near, target: Near) -> Near { [a, b, target].sorted()[1] }

// Tries every way on from this pair, and returns the least cost with its earliest end. Each of the
// batch's points may move on by up to `reach` places, and then pass over more.
fn plain_end(
  batch: History,
  reference: History,
  interval: Int,
  reach: Int,
  i: Int,
  j: Int,
) -> (Int, Int) {
  (before, here) = (if i == 0 { reference[0] } else { batch[i - 1] }, batch[i])
  staying = plain_excess(reference, j, there => plain_distance(here, there))
  detour = plain_excess(
    reference,
    j,
    there => plain_distance(
      there,
      (
        plain_between(before.0, here.0, there.0),
        plain_between(before.1, here.1, there.1),
        plain_between(before.2, here.2, there.2),
      ),
    ),
  )

  passing = min(staying, detour + 100 * 30 / if i == 0 { 1 } else { interval })
  var ways = List<(Int, Int)>()
  if i == batch.size - 1 { ways.push((staying, j)) }
  for next in j..reference.size {
    if next == j + 1 {
      (cost, end) = plain_end(batch, reference, interval, reach, i, next)
      ways.push((passing + cost, end))
    }

    if i + 1 < batch.size and next <= j + reach {
      (cost, end) = plain_end(batch, reference, interval, reach, i + 1, next)
      ways.push((staying + cost, end))
    }
  }

  ways.min() else panic("there's a way on")
}

test "no other end is cheaper, or as cheap and earlier" (batch: History, reference: History) {
  for (interval, reach) in [(10, 1), (59, 1), (60, 2), (100, 3)] {
    // The first point is at one of the first two places, since a path can always move on by one.
    starts = List.filled_by(
      min(2, reference.size),
      j => plain_end(batch, reference, interval, reach, 0, j),
    )
    expect best_end(spaced(batch, interval), spaced(reference, 30)) == starts.min()?.1
  }
}
