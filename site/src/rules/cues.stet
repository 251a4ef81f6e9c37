// Which sounds go with a round. They depend on its film and its level, and never on which pieces
// are diamonds, so the ear can't tell them from ice either.
import ./film { Film, frame_ms }
import ./level { Level }
import ./round { drop_ms }
import ./scene { glint_ms, landing_ms }

// A bump's strength runs from 0 to 1.
pub type Cue = landing | glint | bump(F64) | pick | full | miss

// A gentler bump than this is silent.
const quietest_bump = 0.35

// The cues that fall after `from` and up to `to`, on the round's clock.
pub fn cues_between(level: Level, film: Film, from: Int, to: Int) -> List<Cue> {
  var cues = List<Cue>()
  for order in 0..level.diamonds {
    if from < landing_ms(order) <= to { cues.push(:landing) }
  }

  if from < glint_ms(level) <= to { cues.push(:glint) }

  // Bumps that come within one of the screen's frames are heard as one.
  var hardest = 0.0
  for frame in max(from - drop_ms(level), 0) / frame_ms..max(to - drop_ms(level), 0) / frame_ms {
    hardest = max(hardest, film.frame_at((frame + 1) * frame_ms).bump)
  }

  if hardest >= quietest_bump { cues.push(:bump(min(hardest / 2.0, 1.0))) }
  cues
}

test "each landing and the glint are heard once, and each firm bump after them" {
  level = Level { diamonds: 4, speed: 5 }
  film = Film(5, 1)
  var cues = List<Cue>()
  for from in 0..15_000 by 5 { cues.append(cues_between(level, film, from, from + 5)) }

  expect cues[..5].list() == [:landing, :landing, :landing, :landing, :glint]
  expect cues[5..].all(cue => cue is :bump(_))
  expect cues.size - 5 == film.frames.count(frame => frame.bump >= 0.35)
}
