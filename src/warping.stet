// Dynamic time warping, which pairs the similar moments of two batches that ran at different
// speeds.
import ./sensors { Conditions, Reading, Sensor }

// A point of the batch and a point of the reference, by their positions.
pub data Pair { batch: Int, reference: Int }

// A path runs from both first points to both last ones. It skips no point, and never goes back.
pub spec fn is_path(path: [Pair], batch_size: Int, reference_size: Int) -> Bool {
  path.size > 0
    and path[0].batch == 0
    and path[0].reference == 0
    and path[path.size - 1].batch == batch_size - 1
    and path[path.size - 1].reference == reference_size - 1
    and (every pair in path {
      0 <= pair.batch < batch_size and 0 <= pair.reference < reference_size
    })
    and (every i in 1..path.size { is_step(path[i - 1], path[i]) })
}

spec fn is_step(from: Pair, to: Pair) -> Bool {
  0 <= to.batch - from.batch <= 1 and 0 <= to.reference - from.reference <= 1 and from != to
}

// Returns the path whose pairs differ least in total.
pub fn best_path(batch: [Reading], reference: [Reading]) -> List<Pair> {
  require not batch.is_empty(), not reference.is_empty()
  claim is_path(result, batch.size, reference.size)

  arrivals = cheapest_arrivals(batch, reference)
  var at = Pair { batch: batch.size - 1, reference: reference.size - 1 }
  var path: List<Pair> = [at]
  while at.batch > 0 or at.reference > 0 {
    invariant path.size > 0 and path[path.size - 1] == at

    step: Step = if at.batch == 0 {
      :reference_only
    } else if at.reference == 0 {
      :batch_only
    } else {
      arrivals[at.batch * reference.size + at.reference]
    }

    if step is not :reference_only { at.batch -= 1 }
    if step is not :batch_only { at.reference -= 1 }
    path.push(at)
  }

  path.reverse()
  path
}

// Which of the two histories moves on to its next point.
type Step = both | batch_only | reference_only

// For each pair, row by row, the last step of the cheapest path to it. On the first row and the
// first column there's only one way to arrive, so those entries mean nothing.
fn cheapest_arrivals(batch: [Reading], reference: [Reading]) -> List<Step> {
  columns = reference.map(point => scaled(point.conditions))
  var arrivals = List.filled(batch.size * columns.size, Step.both)

  // The cheapest totals, of this row up to the current column and of the row above from there on.
  var totals = List.filled(columns.size, 0)
  for row, point in batch {
    here = scaled(point.conditions)
    var diagonal = 0, left = 0
    for column, there in columns {
      above = totals[column]
      var best = if row == 0 { left } else { above }
      if row > 0 and column > 0 {
        best = min(diagonal, min(above, left))

        // A tie goes to the diagonal, so that nothing is stretched without a reason.
        arrivals[row * columns.size + column] = if best == diagonal {
          :both
        } else if best == above {
          :batch_only
        } else {
          :reference_only
        }
      }

      left = best + distance(here, there)
      totals[column] = left
      diagonal = above
    }
  }

  arrivals
}

// This is the distance when two sensors are far off. A point is no more like one such place than
// another, so a stray can't drag its neighbor to where just one of its sensors happens to agree.
const unlike = 2200

// Being off time by the reference's whole length costs about this, which only settles near ties.
const max_lateness_cost = 300

// A position in the reference for each of the batch's points, never going back, so that they differ
// least in total. Unlike a path, this may skip any part of the reference.
pub fn best_places(batch: [Reading], reference: [Reading]) -> List<Int> {
  require not reference.is_empty()
  claim result.size == batch.size and result.is_sorted()

  // For each point and place, the cheapest total of the points so far that puts it there.
  columns = reference.map(point => scaled(point.conditions))
  seconds_per_cost = reference[reference.size - 1].second / max_lateness_cost + 1
  var rows = List<List<Int>>(), totals = List.filled(columns.size, 0)
  for point in batch {
    here = scaled(point.conditions)
    var best = totals[0]
    for column, there in columns {
      best = min(best, totals[column])
      lateness = (point.second - reference[column].second).abs()
      totals[column] = best + min(distance(here, there), unlike) + lateness / seconds_per_cost
    }

    rows.push(totals)
  }

  var places = List<Int>(), place = reference.size - 1
  for row in reverse rows {
    invariant every at, one in places {
      place <= one and every earlier in 0..at { one <= places[earlier] }
    }

    place = row[..place + 1].find_min_by(total => total) else panic("the first place is open")
    places.push(place)
  }

  places.reverse()
  places
}

// Where in the reference the cheapest path for an unfinished batch ends, or the earliest such
// place. If pairs cost what they do in `best_path`, stopping short would be cheap just for having
// fewer of them, and a pan that reports seldom or has a faulty sensor would seem to have stalled.
// So a path may skip as much of the reference as the time between two of the batch's points, and a
// pair costs only what it differs by beyond that point's closest match. A quick batch gets
// further than that between two points, so the path may also pass over what lies on the way from
// one to the next.
pub fn best_end(batch: [Reading], reference: [Reading]) -> Int {
  require not reference.is_empty()
  claim 0 <= result < reference.size

  // The cheapest totals of the points so far, by where they end. Every path starts at the first
  // place.
  columns = reference.map(point => scaled(point.conditions))
  var totals = List.filled_by(columns.size, column => if column == 0 { 0 } else { unreached })
  for row, point in batch {
    here = scaled(point.conditions)
    distances = columns.map(there => distance(here, there))
    closest = distances.min() else panic("the reference has a point")
    elapsed = point.second - if row == 0 { 0 } else { batch[row - 1].second }
    before = if row == 0 { columns[0] } else { scaled(batch[row - 1].conditions) }
    detours = columns.map(there => distance(nearest_between(before, here, there), there))
    least_detour = detours.min() else panic("the reference has a point")
    above = copy totals

    // `passed` is the cheapest total that has left the previous place behind.
    var from = 0, passed = unreached
    for column, there in reference {
      while from < column - 1 and there.second - reference[from].second > elapsed { from += 1 }
      best = min(passed, above[from..column + 1].min() else panic("a path can stay in its place"))
      totals[column] = best + distances[column] - closest
      step = (reference.get(column + 1)?.second else there.second) - there.second
      haste = haste_cost * step / max(elapsed, 1)
      passed = min(totals[column], best + detours[column] - least_detour + haste)
    }
  }

  totals.find_min_by(total => total) else panic("the reference has a point")
}

// What it costs to pass over as much of the reference again as the time between two points. If that
// were free, one stray reading could move a batch to any later stage.
const haste_cost = 100

// Each sensor's value that's closest to the target's, of those from `a` to `b`.
fn nearest_between(a: Scaled, b: Scaled, target: Scaled) -> Scaled {
  var nearest = target
  for sensor in 0..3 {
    nearest[sensor] = target[sensor].clamp(min(a[sensor], b[sensor]), max(a[sensor], b[sensor]))
  }

  nearest
}

// It's more than any path costs.
const unreached = 1 << 60

// Conditions in hundredths of each sensor's tolerance, which makes the sensors comparable.
type Scaled = [i32; 3]

fn scaled(conditions: Conditions) -> Scaled {
  [
    in_tolerances(conditions, :level),
    in_tolerances(conditions, :vacuum),
    in_tolerances(conditions, :concentration),
  ]
}

fn in_tolerances(conditions: Conditions, sensor: Sensor) -> i32 {
  i32(sensor.in_tolerances(conditions.value(sensor)))
}

// A sensor's difference counts in full only while it's small. Otherwise one that had gone wrong
// would drag the path to wherever its values look normal, and the others would get the blame. It
// still counts a little beyond that, so that a batch whose sensors are all off finds its place.
const small_difference = 150
const max_difference = 500

// What each difference counts for. Looking it up is quicker than working it out.
const weights = List.filled_by(max_difference + 1, d => 4 * min(d, small_difference) + d)

fn distance(a: Scaled, b: Scaled) -> Int {
  var total = 0
  for sensor in 0..3 {
    total += weights[min((Int(a[sensor]) - b[sensor]).abs(), max_difference)]
  }

  total
}

pub fn distance_between(a: Conditions, b: Conditions) -> Int { distance(scaled(a), scaled(b)) }

// However far off the third sensor is, a moment at which two agree is a closer match than one at
// which all three are a tolerance off.
pub proof fn two_that_agree_win(here: Scaled, agreeing: Scaled, other: Scaled, third: Int) {
  require every sensor in 0..3 { sensor == third or here[sensor] == agreeing[sensor] }
  require every sensor in 0..3 { (Int(here[sensor]) - other[sensor]).abs() >= 100 }
  claim distance(here, agreeing) < distance(here, other)

  prove every d in 100..=max_difference { weights[d] >= 500 }
}
