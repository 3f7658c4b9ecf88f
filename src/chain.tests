type Position = Int where 0 <= it <= 7
type Weight = Int where 1 <= it <= 9

// The textbook alignment table, with a cell for every two prefixes.
fn best_total(candidates: [Pair]) -> Int {
  var best = [[0; 9]; 9]
  for i in 0..8 {
    for j in 0..8 {
      var total = max(best[i][j + 1], best[i + 1][j])
      for pair in candidates {
        if pair.arrow == i and pair.beacon == j { total = max(total, best[i][j] + pair.weight) }
      }

      best[i + 1][j + 1] = total
    }
  }

  best[8][8]
}

test "the chain is as heavy as the full table's" (drawn: List<(Position, Position, Weight)>) {
  candidates = drawn.map(((arrow, beacon, weight)) => Pair { arrow, beacon, weight })
  expect heaviest(candidates).sum(pair => pair.weight) == best_total(candidates)
}

test "of two pairs that cross, the heavier is kept" {
  heavy = Pair { arrow: 1, beacon: 0, weight: 5 }
  expect heaviest([Pair { arrow: 0, beacon: 1, weight: 4 }, heavy]) == [heavy]
}
