import ./helpers { answered, cubes_of, stopped_round }

const three_slow = Level { diamonds: 3, speed: 1 }

test "a round drops, swirls, and then waits for as long as it takes" {
  var round = Round(three_slow, Seeds { swirl: 1, diamonds: 2 })
  round.advance(3449)
  expect round.phase() == :dropping and not round.toggle(0)
  round.advance(1)
  expect round.phase() == :swirling and not round.toggle(0)
  round.advance(u16(round.film.duration_ms() - 1))
  expect round.phase() == :swirling and not round.toggle(0)
  round.advance(1)
  expect round.phase() == :picking
  round.advance(65_535)
  expect round.phase() == :picking and round.toggle(0)
}

test "there's one pick for each diamond, and a pick can be put back" {
  var round = stopped_round(2)
  expect round.toggle(4) and not round.answer()
  expect round.toggle(9) and not round.toggle(5)
  expect round.toggle(4) and round.toggle(5)
  expect round.picks.keys().sorted() == [5, 9]
}

test "an answer is final" {
  var round = answered(stopped_round(2), 1)
  expect not round.answer()
  expect not round.toggle(round.picks.key_at(0))
}

test "each mistake loses one diamond and wrongly picks one cube" {
  mistakes = each(0..=4)
  round = answered(stopped_round(4), mistakes)
  expect round.found_count() == 4 - mistakes
  expect round.pieces_with(:found) == round.diamonds.keys()[mistakes..].sorted()
  expect round.pieces_with(:lost) == round.diamonds.keys()[..mistakes].sorted()
  expect round.pieces_with(:wrong) == cubes_of(round)[..mistakes]
}

test "any piece is about as likely to be a diamond as any other" {
  set_time_limit(120s)
  var times = [0; 16]
  for seed in 0..160 {
    round = Round(Level { diamonds: 6, speed: 1 }, Seeds { swirl: 1, diamonds: seed })
    for piece in round.diamonds { times[piece] += 1 }
  }

  // Each is expected 60 times, give or take 6.
  expect times.all(count => 40 <= count <= 80)
}
