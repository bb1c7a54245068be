// Dynamic time warping, which pairs the similar moments of two batches that ran at different
// speeds.
import ./likeness { distance, scaled }
import ./sensors { Reading }

// A point of the batch and a point of the reference, by their positions.
pub data Pair { batch: Int, reference: Int }

// A path runs from both first points to both last ones. It skips no point, and never goes back.
pub spec fn is_path(path: [Pair], batch_size: Int, reference_size: Int) -> Bool {
  path.size > 0
    and path[0].batch == 0
    and path[0].reference == 0
    and path[path.size - 1].batch == batch_size - 1
    and path[path.size - 1].reference == reference_size - 1
    and (every pair in path {
      0 <= pair.batch < batch_size and 0 <= pair.reference < reference_size
    })
    and (every i in 1..path.size { is_step(path[i - 1], path[i]) })
}

spec fn is_step(from: Pair, to: Pair) -> Bool {
  0 <= to.batch - from.batch <= 1 and 0 <= to.reference - from.reference <= 1 and from != to
}

// Returns the path whose pairs differ least in total.
pub fn best_path(batch: [Reading], reference: [Reading]) -> List<Pair> {
  require not batch.is_empty(), not reference.is_empty()
  claim is_path(result, batch.size, reference.size)

  arrivals = cheapest_arrivals(batch, reference)
  var at = Pair { batch: batch.size - 1, reference: reference.size - 1 }
  var path: List<Pair> = [at]
  while at.batch > 0 or at.reference > 0 {
    invariant path.size > 0 and path[path.size - 1] == at

    step: Step = if at.batch == 0 {
      :reference_only
    } else if at.reference == 0 {
      :batch_only
    } else {
      arrivals[at.batch * reference.size + at.reference]
    }

    if step is not :reference_only { at.batch -= 1 }
    if step is not :batch_only { at.reference -= 1 }
    path.push(at)
  }

  path.reverse()
  path
}

// Which of the two histories moves on to its next point.
type Step = both | batch_only | reference_only

// For each pair, row by row, the last step of the cheapest path to it. On the first row and the
// first column there's only one way to arrive, so those entries mean nothing.
fn cheapest_arrivals(batch: [Reading], reference: [Reading]) -> List<Step> {
  columns = reference.map(point => scaled(point.conditions))
  var arrivals = List.filled(batch.size * columns.size, Step.both)

  // The cheapest totals, of this row up to the current column and of the row above from there on.
  var totals = List.filled(columns.size, 0)
  for row, point in batch {
    here = scaled(point.conditions)
    var diagonal = 0, left = 0
    for column, there in columns {
      above = totals[column]
      var best = if row == 0 { left } else { above }
      if row > 0 and column > 0 {
        best = min(diagonal, min(above, left))

        // A tie goes to the diagonal, so that nothing is stretched without a reason.
        arrivals[row * columns.size + column] = if best == diagonal {
          :both
        } else if best == above {
          :batch_only
        } else {
          :reference_only
        }
      }

      left = best + distance(here, there)
      totals[column] = left
      diagonal = above
    }
  }

  arrivals
}
