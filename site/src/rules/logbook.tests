import ./helpers { logbook_of, score_at }

test "a limit is the fastest speed at which at least half of the rounds had a full score" {
  logbook = logbook_of([
    (3, 2, 3), (3, 3, 1), (3, 4, 3), (3, 4, 2), (3, 5, 3), (3, 5, 2), (3, 5, 0), (4, 9, 3),
    (2, 10, 2),
  ])

  expect logbook.tally(Level { diamonds: 3, speed: 5 }) == Tally { full: 1, played: 3 }
  expect logbook.limit(3) == some(4) and logbook.limit(2) == some(10)
  expect logbook.limit(4) is none and logbook.limit(1) is none
}

test "a saved score that can't have happened is refused" {
  expect json.try_decode<Score>(`{"level":{"diamonds":2,"speed":3},"found":2}`) is not none
  expect json.try_decode<Score>(`{"level":{"diamonds":2,"speed":3},"found":3}`) is none
  expect json.try_decode<Score>(`{"level":{"diamonds":2,"speed":11},"found":2}`) is none
}

test "a slowed round counts at the speed that was shown, and one that has no note of it as it was set" {
  logbook = json.decode<Logbook>(
    `{"scores":[{"level":{"diamonds":2,"speed":9},"found":2,"slowed_to":5},`
      + `{"level":{"diamonds":3,"speed":9},"found":3},`
      + `{"level":{"diamonds":4,"speed":1},"found":4,"slowed_to":0}]}`
  )

  expect logbook.limits() == [Level { diamonds: 2, speed: 5 }, Level { diamonds: 3, speed: 9 }]
}

test "a round is taken back from among its twins, and from beside those saved without an id" {
  twin = `{"level":{"diamonds":3,"speed":3},"found":3}`
  var logbook = json.decode<Logbook>(`{"scores":[` + twin + `]}`)
  for id in ["a", "b", "c"] { logbook.add(json.decode<Score>(twin), id) }

  var reopened = json.decode<Logbook>(json.encode(logbook))
  expect reopened.take_back("b") and not reopened.take_back("b") and not reopened.take_back("")
  expect reopened.scores.map(score => score.id else "old") == ["old", "a", "c"]
}

type Tab = Int where 0 <= it < 3
type Step = play(Tab, Level, Bool) | take_back(Tab) | clear

test "whatever three tabs do, the logbook has just the rounds that still stand" (
  steps: List<Step>,
) {
  var logbook = Logbook {}, on_tray = Map<Tab, Int>()

  // Each round is known by its step, and is never moved once it's here.
  var played = Map<Int, Score>(), forgotten = Set<Int>()
  for at, step in steps {
    match step {
      :play(tab, level, is_full) => {
        played[at] = score_at(level, is_full)
        on_tray[tab] = at
        logbook.add(score_at(level, is_full), "{at}")
      }
      :take_back(tab) => if on_tray.get(tab) is some(own) {
        expect logbook.take_back("{own}") == forgotten.add(own)
      }
      :clear => {
        logbook = Logbook {}
        forgotten = Set.of(played.keys())
      }
    }

    var standing = List<Score>()
    for own, score in played {
      if not forgotten.has(own) { standing.push(Score { ..score, id: "{own}" }) }
    }

    expect logbook.scores == standing
  }
}
