import ./helpers { logbook_of }

fn advice_after(rounds: [(Int, Int, Int)]) -> (Int, Int, Reason) {
  advice = advise(logbook_of(rounds))
  (advice.level.diamonds, advice.level.speed, advice.reason)
}

expect advice_after([]) == (3, 3, :first_round)
expect advice_after([(3, 3, 3)]) == (3, 4, :faster)
expect advice_after([(3, 3, 2)]) == (3, 2, :slower)
expect advice_after([(3, 3, 3), (3, 4, 2)]) == (4, 2, :more_diamonds)
expect advice_after([(3, 4, 2), (3, 3, 3)]) == (4, 2, :more_diamonds)
expect advice_after([(3, 4, 2), (4, 2, 4)]) == (4, 3, :faster)
expect advice_after([(2, 10, 2)]) == (3, 9, :more_diamonds)
expect advice_after([(6, 2, 6), (6, 3, 5)]) == (1, 6, :back_to_one)
expect advice_after([(4, 1, 0)]) == (1, 4, :back_to_one)
expect advice_after([(1, 1, 0)]) == (1, 1, :back_to_one)

test "following the advice finds a steady player's true limits within twenty rounds" {
  limits = each([9, 7, 5, 3, 2, 1], [10, 10, 6, 5, 4, 3], [5, 3, 2, 1, 0, 0], [2, 1, 0, 0, 0, 0])
  var logbook = Logbook {}
  for _ in 0..20 {
    level = advise(logbook).level
    is_clean = level.speed <= limits[level.diamonds - 1]
    logbook.scores.push(Score { level, found: if is_clean { level.diamonds } else { 0 } })
  }

  for diamonds in 1..=6 {
    expect (logbook.limit(diamonds) else 0) == limits[diamonds - 1]
  }
}

type Edge = Int where 0 <= it <= 10

test "following the advice finds any steady player's limits within 31 rounds" (edges: [Edge; 6]) {
  limits = edges.list().sorted().reversed()
  var logbook = Logbook {}
  for _ in 0..31 {
    level = advise(logbook).level
    is_clean = level.speed <= limits[level.diamonds - 1]
    logbook.scores.push(Score { level, found: if is_clean { level.diamonds } else { 0 } })
  }

  for diamonds in 1..=6 {
    expect (logbook.limit(diamonds) else 0) == limits[diamonds - 1]
  }
}

// A player who has set their own speeds, far apart, hasn't shown where their edge is.
expect advice_after([(3, 2, 3), (3, 10, 0)]) == (3, 9, :slower)
expect advice_after([(3, 2, 0), (3, 8, 3)]) == (3, 9, :faster)
