// Finds where in the reference each of a batch's points belongs, when parts of the batch are
// missing.
import ./likeness { distance, scaled }
import ./sensors { Reading }

// This is the distance when two sensors are far off. A point is no more like one such place than
// another, so a stray can't drag its neighbor to where just one of its sensors happens to agree.
const unlike = 2200

// Being off time by the reference's whole length costs about this, which only settles near ties.
const max_lateness_cost = 300

// A position in the reference for each of the batch's points, never going back, so that they differ
// least in total. Unlike a path, this may skip any part of the reference.
pub fn best_places(batch: [Reading], reference: [Reading]) -> List<Int> {
  require not reference.is_empty()
  claim result.size == batch.size and result.is_sorted()

  // For each point and place, the cheapest total of the points so far that puts it there.
  columns = reference.map(point => scaled(point.conditions))
  seconds_per_cost = reference[reference.size - 1].second / max_lateness_cost + 1
  var rows = List<List<Int>>(), totals = List.filled(columns.size, 0)
  for point in batch {
    here = scaled(point.conditions)
    var best = totals[0]
    for column, there in columns {
      best = min(best, totals[column])
      lateness = (point.second - reference[column].second).abs()
      totals[column] = best + min(distance(here, there), unlike) + lateness / seconds_per_cost
    }

    rows.push(totals)
  }

  var places = List<Int>(), place = reference.size - 1
  for row in reverse rows {
    invariant every at, one in places {
      place <= one and every earlier in 0..at { one <= places[earlier] }
    }

    place = row[..place + 1].find_min_by(total => total) else panic("the first place is open")
    places.push(place)
  }

  places.reverse()
  places
}
