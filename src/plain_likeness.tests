// Small histories and a plain version of their distance, for the tests of the three searches.
import ./sensors { Amount, Conditions, Reading }

// Values close enough together that the cap only sometimes applies.
pub type Near = Int where 0 <= it <= 12
pub type History = List<(Near, Near, Near)> where 1 <= it.size <= 6

pub fn spaced(history: History, interval: Int = 30) -> List<Reading> {
  List.filled_by(history.size, at => {
    (a, b, c) = history[at]
    Reading {
      second: at * interval,
      conditions: Conditions { level: Amount(a), vacuum: Amount(b), concentration: Amount(c) },
    }
  })
}

pub fn plain_distance(a: (Near, Near, Near), b: (Near, Near, Near)) -> Int {
  [(a.0 - b.0) * 50, (a.1 - b.1) * 100, (a.2 - b.2) * 200].sum(d => plain_weight(d.abs()))
}

// Each hundredth of a tolerance counts five up to 150, then one up to 500, and then nothing.
fn plain_weight(difference: Int) -> Int {
  if difference <= 150 { 5 * difference } else { 5 * 150 + min(difference, 500) - 150 }
}
