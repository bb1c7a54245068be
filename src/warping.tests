import ./plain_likeness { History, plain_distance, spaced }
import ./sensors { Amount, Conditions }

fn levels(values: [Int]) -> List<Reading> {
  values.map(level => Reading {
    second: 0,
    conditions: Conditions { level: Amount(level), vacuum: 80, concentration: 70 },
  })
}

fn pairs(batch: [Int], reference: [Int]) -> List<(Int, Int)> {
  best_path(levels(batch), levels(reference)).map(pair => (pair.batch, pair.reference))
}

expect pairs([0, 9, 9, 9, 20], [0, 9, 20]) == [(0, 0), (1, 1), (2, 1), (3, 1), (4, 2)]
expect pairs([0, 20], [0, 1, 19, 20]) == [(0, 0), (0, 1), (1, 2), (1, 3)]
expect pairs([5, 5, 5], [5, 5, 5]) == [(0, 0), (1, 1), (2, 2)]
expect pairs([5], [1, 2]) == [(0, 0), (0, 1)]

// Tries every path from this pair to the end.
fn plain_cost(batch: History, reference: History, i: Int, j: Int) -> Int {
  onward = [(i + 1, j + 1), (i + 1, j), (i, j + 1)]
    .filter(((a, b)) => a < batch.size and b < reference.size)
    .map(((a, b)) => plain_cost(batch, reference, a, b))
  plain_distance(batch[i], reference[j]) + (onward.min() else 0)
}

test "no other path is cheaper" (batch: History, reference: History) {
  path = best_path(spaced(batch), spaced(reference))
  expect path.sum(pair => plain_distance(batch[pair.batch], reference[pair.reference]))
    == plain_cost(batch, reference, 0, 0)
}

test "a history is matched to itself point for point" (history: History) {
  expect best_path(spaced(history), spaced(history)).all(pair => pair.batch == pair.reference)
}
