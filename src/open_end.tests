import ./plain_likeness { History, Near, plain_distance, spaced }

// How much worse the reference's point is than its best one, by this measure.
fn plain_excess(reference: History, j: Int, measure: fn((Near, Near, Near)) -> Int) -> Int {
  measure(reference[j])
    - (reference.map(there => measure(there)).min() else panic("it has a point"))
}

fn plain_between(a: Near, b: Near, target: Near) -> Near { [a, b, target].sorted()[1] }

// Tries every way on from this pair, and returns the least cost with its earliest end. Each of the
// batch's points may move on by up to `reach` places, and then pass over more.
fn plain_end(
  batch: History,
  reference: History,
  interval: Int,
  reach: Int,
  i: Int,
  j: Int,
) -> (Int, Int) {
  (before, here) = (if i == 0 { reference[0] } else { batch[i - 1] }, batch[i])
  staying = plain_excess(reference, j, there => plain_distance(here, there))
  detour = plain_excess(
    reference,
    j,
    there => plain_distance(
      there,
      (
        plain_between(before.0, here.0, there.0),
        plain_between(before.1, here.1, there.1),
        plain_between(before.2, here.2, there.2),
      ),
    ),
  )

  passing = min(staying, detour + 100 * 30 / if i == 0 { 1 } else { interval })
  var ways = List<(Int, Int)>()
  if i == batch.size - 1 { ways.push((staying, j)) }
  for next in j..reference.size {
    if next == j + 1 {
      (cost, end) = plain_end(batch, reference, interval, reach, i, next)
      ways.push((passing + cost, end))
    }

    if i + 1 < batch.size and next <= j + reach {
      (cost, end) = plain_end(batch, reference, interval, reach, i + 1, next)
      ways.push((staying + cost, end))
    }
  }

  ways.min() else panic("there's a way on")
}

test "no other end is cheaper, or as cheap and earlier" (batch: History, reference: History) {
  for (interval, reach) in [(10, 1), (59, 1), (60, 2), (100, 3)] {
    // The first point is at one of the first two places, since a path can always move on by one.
    starts = List.filled_by(
      min(2, reference.size),
      j => plain_end(batch, reference, interval, reach, 0, j),
    )
    expect best_end(spaced(batch, interval), spaced(reference, 30)) == starts.min()?.1
  }
}
