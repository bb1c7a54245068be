// Warping with an open end, which finds how far along the reference a boiling batch has come.
import ./likeness { Scaled, distance, scaled }
import ./sensors { Reading }

// Where in the reference the cheapest path for an unfinished batch ends, or the earliest such
// place. If pairs cost what they do in `warping.best_path`, stopping short would be cheap just for
// having fewer of them, and a pan that reports seldom or has a faulty sensor would seem to have
// stalled. So a path may skip as much of the reference as the time between two of the batch's
// points, and a pair costs only what it differs by beyond that point's closest match. A quick batch
// gets further than that between two points, so the path may also pass over what lies on the way
// from one to the next.
pub fn best_end(batch: [Reading], reference: [Reading]) -> Int {
  require not reference.is_empty()
  claim 0 <= result < reference.size

  // The cheapest totals of the points so far, by where they end. Every path starts at the first
  // place.
  columns = reference.map(point => scaled(point.conditions))
  var totals = List.filled_by(columns.size, column => if column == 0 { 0 } else { unreached })
  for row, point in batch {
    here = scaled(point.conditions)
    distances = columns.map(there => distance(here, there))
    closest = distances.min() else panic("the reference has a point")
    elapsed = point.second - if row == 0 { 0 } else { batch[row - 1].second }
    before = if row == 0 { columns[0] } else { scaled(batch[row - 1].conditions) }
    detours = columns.map(there => distance(nearest_between(before, here, there), there))
    least_detour = detours.min() else panic("the reference has a point")
    above = copy totals

    // `passed` is the cheapest total that has left the previous place behind.
    var from = 0, passed = unreached
    for column, there in reference {
      while from < column - 1 and there.second - reference[from].second > elapsed { from += 1 }
      best = min(passed, above[from..column + 1].min() else panic("a path can stay in its place"))
      totals[column] = best + distances[column] - closest
      step = (reference.get(column + 1)?.second else there.second) - there.second
      haste = haste_cost * step / max(elapsed, 1)
      passed = min(totals[column], best + detours[column] - least_detour + haste)
    }
  }

  totals.find_min_by(total => total) else panic("the reference has a point")
}

// What it costs to pass over as much of the reference again as the time between two points. If that
// were free, one stray reading could move a batch to any later stage.
const haste_cost = 100

// Each sensor's value that's closest to the target's, of those from `a` to `b`.
fn nearest_between(a: Scaled, b: Scaled, target: Scaled) -> Scaled {
  var nearest = target
  for sensor in 0..3 {
    nearest[sensor] = target[sensor].clamp(min(a[sensor], b[sensor]), max(a[sensor], b[sensor]))
  }

  nearest
}

// It's more than any path costs.
const unreached = 1 << 60
