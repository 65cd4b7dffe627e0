// Looks for trades whose shares add up to a gap. Of several answers it gives the one with the
// trades that come last, and if there's none it gives no trades.
import ./figures { Quantity }
import ./gap { Clue }

// Each trade more doubles the search, and the chance that some fit by accident.
pub const max_combined = 12

// Returns the fewest that fit, among the last `max_combined`.
pub fn fewest_of(clues: [Clue], lacking: Quantity) -> List<Clue> {
  latest = clues[max(0, clues.size - max_combined)..]

  // The bits of a sum's position say which trades are in it.
  var sums: List<Quantity> = [0]
  for clue in latest { sums += sums.map(sum => sum + clue.quantity) }
  var best = 0
  for bits, sum in sums {
    if sum == lacking and (best == 0 or bits.count_ones() <= best.count_ones()) { best = bits }
  }

  List.filled_by(latest.size, at => at).filter(at => (best >> at) & 1 == 1).map(at => latest[at])
}

pub fn two_of(clues: [Clue], lacking: Quantity) -> List<Clue> {
  var seen = Map<Quantity, Int>(), found: (Int, Int)? = none
  for at, clue in clues {
    if seen.get(lacking - clue.quantity) is some(earlier) { found = (earlier, at) }
    seen[clue.quantity] = at
  }

  (first, second) = found else return []
  [clues[first], clues[second]]
}
