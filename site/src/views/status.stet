// The panel's heading, and the words beneath it.
import ../game
import ../measuring
import ../own_round
import ../rules/level { Level, ShownSpeed, Speed }
import ../rules/round { Round }
import ./sitting { SittingNews }
import ./words { diamonds_text, level_text, speed_text }

pub view Status() {
  live words = match game.round {
    some(round) => words_for_round(round)
    none => words_for_idle_tray()
  }

  <div role="status">
    <h2 class="heading">{@words.title}</h2>
    <p>{@words.detail}</p>
    <SittingNews/>
  </div>
}

data Words { title: Text, detail: Text }

const welcome = Words {
  title: "Don't blink",
  detail: "A thief is hiding diamonds in the ice. They glint once, and then they look just like "
    + "the cubes. Follow them through the swirl, and pick them out when it stops.",
}

const looked_away = Words {
  title: "You looked away",
  detail: "That round doesn't count. Try another when you're ready.",
}

const in_sitting = Words { title: "Your sitting", detail: "Start each round when you're ready." }

const sitting_over = Words {
  title: "The sitting is over",
  detail: "Its result is kept in your history.",
}

fn words_for_idle_tray() -> Words {
  if own_round.just_finished is not none { return sitting_over }
  if not own_round.has_looked_away {
    return if measuring.is_on { in_sitting } else { welcome }
  }

  // In a sitting the round may count after all, and `SittingNews` says whether it does.
  if measuring.is_on { Words { ..looked_away, detail: in_sitting.detail } } else { looked_away }
}

fn words_for_round(round: Round) -> Words {
  count = round.level.diamonds
  title: Text = match round.phase() {
    :dropping => "Watch for the glint"
    :swirling => "Keep your eyes on {if count == 1 { "it" } else { "them" }}"
    :picking => "Pick out {diamonds_text(count)}"
    :answered => outcome(round.found_count(), count)
  }

  detail = match round.phase() {
    :dropping | :swirling => "{level_text(round.level)}."
    :picking => picking_hint(round)
    :answered =>
      how_it_counts(round.level, round.speed_shown(), is_taken_back: own_round.is_taken_back)
  }

  Words { title, detail }
}

fn how_it_counts(level: Level, shown: ShownSpeed, is_taken_back: Bool = false) -> Text {
  if shown == level.speed { return "{level_text(level)}." }
  too_fast = "This screen couldn't keep up with {speed_text(level.speed)}"
  speed = Speed.of(shown) else return "{too_fast}, so the round has no mark on your chart."
  counts = if is_taken_back { "counted" } else { "counts" }
  "{too_fast}, so the round {counts} as {level_text(Level { ..level, speed })}."
}

expect how_it_counts(Level { diamonds: 2, speed: 1 }, 0)
  == "This screen couldn't keep up with 4 cm/s, so the round has no mark on your chart."

fn picking_hint(round: Round) -> Text {
  if game.was_pick_refused {
    return "You have no picks left. Choose one again to put it back."
  }

  match round.picks_left() {
    0 => "Sure? You can still choose one again to put it back."
    left if round.picks.is_empty() => "Choose {left} on the tray. If you've lost track, guess."
    left => "Choose {left} more. If you've lost track, guess."
  }
}

fn outcome(found: Int, count: Int) -> Text {
  match (found, count) {
    (0, _) => "Nothing but ice"
    (1, 1) => "You found it"
    (2, 2) => "You found both"
    _ if found == count => "You found all {count}"
    else => "You found {found} of {count}"
  }
}

expect [outcome(0, 1), outcome(1, 2), outcome(2, 2)]
  == ["Nothing but ice", "You found 1 of 2", "You found both"]
