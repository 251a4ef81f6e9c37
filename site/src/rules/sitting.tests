import ./helpers { score_at, sitting_of }

// The levels so far and the next, each as its diamonds and its cm/s.
fn levels_of(sitting: Sitting) -> List<(Int, Int)> {
  levels = sitting.rounds.map(it => it.level) + [sitting.next_level()]
  levels.map(level => (Int(level.diamonds), 4 * level.speed))
}

test "the numbers of diamonds take turns, and each has its own speed" {
  expect levels_of(sitting_of("FMM MFM FF"))
    == [(2, 24), (4, 16), (6, 8), (2, 28), (4, 12), (6, 4), (2, 24), (4, 16), (6, 4)]
}

test "the speed goes no higher than 40 cm/s" {
  levels = levels_of(sitting_of("FMM".repeat(6)))
  expect levels.filter(it => it.0 == 2).map(it => it.1) == [24, 28, 32, 36, 40, 40, 40]
}

test "the first drop is forgiven, and each later one is a miss" {
  expect levels_of(sitting_of("D")) == [(2, 24)]
  expect levels_of(sitting_of("DDDF F")) == [(2, 24), (4, 16), (6, 8), (2, 20), (4, 12)]
  expect sitting_of("DDDF F").drop_count() == 3
}

test "a drop of the last round finishes the sitting, unless it's forgiven" {
  expect not sitting_of("F".repeat(23) + "D").is_finished()
  expect sitting_of("F".repeat(23) + "DD").is_finished()
}

test "a slowed round counts at the speed that was shown, and the next goes by the one that was set" {
  var sitting = Sitting()
  sitting.answer(Score { ..score_at(sitting.next_level(), true), slowed_to: 3 })
  expect sitting.rounds[0].outcome == :full(3)
  expect levels_of(sitting_of("MM", sitting))[3] == (2, 28)
}

test "a saved sitting that can't have happened is refused" {
  saved = json.encode(sitting_of("DFMD F"))
  expect json.try_decode<Sitting>(saved) == sitting_of("DFMD F")
  expect json.try_decode<Sitting>(saved.replace(`"diamonds":4`, `"diamonds":2`)) is none
  expect json.try_decode<Sitting>(saved.replace(`"speed":7`, `"speed":8`)) is none
}

test "a drop is fresh until a round is answered" {
  expect sitting_of("FD").fresh_drop() == some(:forgiven(2))
  expect sitting_of("FDD").fresh_drop() == some(:counted(2))
  expect sitting_of(each("", "F", "M", "DM", "DDF")).fresh_drop() is none
}
