import time
import ./diary { Deal, Diary }
import ./layout { Piece, piece_count }
import ./film { Film }
import ./letters { lettered }
import ./level { Level }
import ./logbook { Logbook, Score }
import ./round { Round, Seeds }
import ./sitting { Sitting }

// A round whose swirl is over.
pub fn stopped_round(diamonds: Int, speed: Int = 3, seed: Int = 1) -> Round {
  var round = Round(Level { diamonds, speed }, Seeds { swirl: seed, diamonds: seed })
  round.advance(60_000)
  round
}

// A test may look at any time, which the page can't.
pub fn diamonds_of(round: Round) -> List<Piece> { round.diamonds.keys() }

pub fn cubes_of(round: Round) -> List<Piece> {
  List.filled_by(piece_count, i => Piece(i)).filter(piece => not round.diamonds.has(piece))
}

// The round after an answer that has this many cubes in place of its first diamonds.
pub fn answered(take round: Round, mistakes: Int) -> Round {
  picks = cubes_of(round)[..mistakes].list() + round.diamonds.keys()[mistakes..].list()
  for piece in picks { expect round.toggle(piece) }

  expect round.answer()
  round
}

pub fn piece_lettered(film: Film, letter: Str) -> Piece {
  named = lettered(film).first_where(it => it.letter == letter) else panic("it's from A to P")
  named.piece
}

// Each round is given as its number of diamonds, its speed, and how many were found.
pub fn logbook_of(rounds: [(Int, Int, Int)]) -> Logbook {
  Logbook {
    scores: rounds.map(((diamonds, speed, found)) => Score {
      level: Level { diamonds, speed },
      found,
    }),
  }
}

// A full score, or else a miss by one diamond.
pub fn score_at(level: Level, is_full: Bool) -> Score {
  Score { level, found: if is_full { level.diamonds } else { level.diamonds - 1 } }
}

// F is a full score, M is a miss and D is a drop. Spaces are only for the reader.
pub fn sitting_of(plays: Str, take sitting: Sitting = Sitting()) -> Sitting {
  for play in plays.replace(" ", "").chars {
    if play == 'D' {
      sitting.drop_round()
    } else {
      sitting.answer(score_at(sitting.next_level(), play == 'F'))
    }
  }

  sitting
}

// With 2 diamonds this is F F M F M M F F, with 4 it's M F F M M F M F, and with 6 it's
// M M F M F F M M.
pub const mixed_plays = "FMM FFM MFF FMM MMF MFF FMM FFM"

// Each sitting is given by its plays, and the last may be unfinished. They're a day apart, from
// February 1.
pub fn diary_of(sittings: List<Text>) -> Diary {
  var diary = Diary(), now = time.parse("2027-02-01T12:00:00Z") else panic("it's a moment")
  deal = Deal { id: "a test's" }
  for plays in sittings {
    diary.begin()
    for play in plays.replace(" ", "").chars {
      level = diary.go_on(deal, now) else panic("the sitting has a round left")
      if play == 'D' {
        diary.drop_round(deal, now)
      } else {
        expect diary.answer(deal, score_at(level, play == 'F'), now)
      }
    }

    now += 24h
  }

  diary
}
