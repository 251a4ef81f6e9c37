import ./helpers { logbook_of }

test "a limit is the fastest speed at which at least half of the rounds were clean" {
  logbook = logbook_of([
    (3, 2, 3), (3, 3, 1), (3, 4, 3), (3, 4, 2), (3, 5, 3), (3, 5, 2), (3, 5, 0), (4, 9, 3),
    (2, 10, 2),
  ])

  expect logbook.tally(Level { diamonds: 3, speed: 5 }) == Tally { clean: 1, played: 3 }
  expect logbook.limit(3) == some(4) and logbook.limit(2) == some(10)
  expect logbook.limit(4) is none and logbook.limit(1) is none
}

test "a saved score that can't have happened is refused" {
  expect json.try_decode<Score>(`{"level":{"diamonds":2,"speed":3},"found":2}`) is not none
  expect json.try_decode<Score>(`{"level":{"diamonds":2,"speed":3},"found":3}`) is none
  expect json.try_decode<Score>(`{"level":{"diamonds":2,"speed":11},"found":2}`) is none
}

test "a slowed round counts at the speed that was shown, and one that has no note of it as it was set" {
  logbook = json.decode<Logbook>(
    `{"scores":[{"level":{"diamonds":2,"speed":9},"found":2,"slowed_to":5},`
      + `{"level":{"diamonds":3,"speed":9},"found":3},`
      + `{"level":{"diamonds":4,"speed":1},"found":4,"slowed_to":0}]}`
  )

  expect logbook.limits() == [Level { diamonds: 2, speed: 5 }, Level { diamonds: 3, speed: 9 }]
}
