import ./helpers { logbook_of }

fn advice_after(rounds: [(Int, Int, Int)]) -> (Int, Int, Reason) {
  advice = advise(logbook_of(rounds))
  (advice.level.diamonds, advice.level.speed, advice.reason)
}

expect advice_after([]) == (3, 3, :first_round)
expect advice_after([(3, 3, 3)]) == (3, 4, :faster)
expect advice_after([(3, 3, 2)]) == (3, 2, :slower)
expect advice_after([(3, 3, 3), (3, 4, 2)]) == (4, 2, :more_diamonds)
expect advice_after([(3, 4, 2), (3, 3, 3)]) == (4, 2, :more_diamonds)
expect advice_after([(3, 4, 2), (4, 2, 4)]) == (4, 3, :faster)
expect advice_after([(2, 10, 2)]) == (3, 9, :more_diamonds)
expect advice_after([(6, 2, 6), (6, 3, 5)]) == (1, 6, :back_to_one)
expect advice_after([(4, 1, 0)]) == (1, 4, :back_to_one)
expect advice_after([(1, 1, 0)]) == (1, 1, :back_to_one)

// A steady player finds every diamond up to their limit for that many, and none above it. Returns
// the limits on their chart once they've followed the advice for this many rounds, with 0 for none.
fn limits_charted(true_limits: [Int], rounds: Int) -> List<Int> {
  var logbook = Logbook {}
  for _ in 0..rounds {
    level = advise(logbook).level
    finds_all = level.speed <= true_limits[level.diamonds - 1]
    logbook.scores.push(Score { level, found: if finds_all { level.diamonds } else { 0 } })
  }

  List.filled_by(6, at => Int(logbook.limit(at + 1) else 0))
}

test "following the advice finds a steady player's true limits within twenty rounds" {
  limits = each([9, 7, 5, 3, 2, 1], [10, 10, 6, 5, 4, 3], [5, 3, 2, 1, 0, 0], [2, 1, 0, 0, 0, 0])
  expect limits_charted(limits, 20) == limits.list()
}

type Edge = Int where 0 <= it <= 10

test "following the advice finds any steady player's limits within 31 rounds" (edges: [Edge; 6]) {
  limits = edges.map(edge => Int(edge)).sorted().reversed()
  expect limits_charted(limits, 31) == limits
}

// A player who has set their own speeds, far apart, hasn't shown where their edge is.
expect advice_after([(3, 2, 3), (3, 10, 0)]) == (3, 9, :slower)
expect advice_after([(3, 2, 0), (3, 8, 3)]) == (3, 9, :faster)

// A limit that the next number of diamonds already has sets its speed.
expect advice_after([(3, 5, 3), (3, 6, 2)]) == (4, 4, :more_diamonds)
expect advice_after([(4, 2, 4), (3, 5, 3), (3, 6, 2)]) == (4, 3, :more_diamonds)

test "a limit that a slow screen lowered lowers the suggestion too" {
  var logbook = logbook_of([(4, 10, 4), (3, 10, 3)])
  expect advise(logbook).level == Level { diamonds: 4, speed: 10 }
  for edit score in logbook.scores { score.slowed_to = 6 }

  expect advise(logbook).level == Level { diamonds: 4, speed: 7 }
}
