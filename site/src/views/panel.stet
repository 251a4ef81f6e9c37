// What's happening in the round, and what to do next.
import browser
import icons { Icon }
import notices { Notices }
import ../game
import ../measuring
import ../own_round
import ../progress
import ../rules/level { Level, ShownSpeed, Speed }
import ../rules/round { Round }
import ../saving
import ../sound
import ./controls { StepButton }
import ./next_round { NextRound }
import ./review { Review }
import ./sitting { FreshResult, SittingNews }
import ./take_back { TakeBack }
import ./words { diamonds_text, level_text, speed_text }

pub view Panel() {
  live words = if game.round is some(round) { words_for(round) } else { welcome() }
  live has_unsaved = progress.is_unsaved or measuring.is_unsaved or sound.is_unsaved

  <section id="panel" class="panel" aria-label="The round">
    if @has_unsaved and not saving.is_notice_dismissed {
      <div id="unsaved" class="notices" role="alert">
        "Your changes couldn't be saved on this device. "
        <button on.click={saving.dismiss_notice()}>"Dismiss"</button>
      </div>
    }
    // Without these, Stet's own notices would float over the tray.
    <Notices class="notices"/>
    <Notices status class="notices"/>
    if progress.is_unreadable {
      <p class="unreadable">"Your saved rounds couldn't be read, so the chart starts afresh."</p>
    }
    if measuring.is_unreadable {
      <p class="unreadable">
        "Your saved sittings couldn't be read, so the history starts afresh."
      </p>
    }
    <FreshResult/>
    <div role="status">
      <h2>{@words.title}</h2>
      <p>{@words.detail}</p>
      <SittingNews/>
    </div>
    match game.phase {
      none => <NextRound label="Drop the diamonds"/>
      some(:dropping) | some(:swirling) => <StepButton on.press={game.give_up()}>
        "Stop this round"
      </StepButton>
      some(:picking) => if game.round is some(round) { <Picks round={round}/> }
      some(:answered) => {
        <TakeBack/>
        if game.replay is some(replay) { <Review replay={replay}/> }
        <NextRound label="Next round"/>
      }
    }
  </section>
}

data Words { title: Text, detail: Text }

fn welcome() -> Words {
  if own_round.just_finished is not none {
    return Words { title: "The sitting is over", detail: "Its result is kept in your history." }
  }

  if measuring.is_on {
    return Words {
      title: if own_round.has_looked_away { "You looked away" } else { "Your sitting" },
      detail: "Start each round when you're ready.",
    }
  }

  if own_round.has_looked_away {
    return Words {
      title: "You looked away",
      detail: "That round doesn't count. Try another when you're ready.",
    }
  }

  Words {
    title: "Don't blink",
    detail: "A thief is hiding diamonds in the ice. They glint once, and then they look just like "
      + "the cubes. Follow them through the swirl, and pick them out when it stops.",
  }
}

fn words_for(round: Round) -> Words {
  count = round.level.diamonds
  title: Text = match round.phase() {
    :dropping => "Watch for the glint"
    :swirling => "Keep your eyes on {if count == 1 { "it" } else { "them" }}"
    :picking => "Pick out {diamonds_text(count)}"
    :answered => outcome(round.found_count(), count)
  }

  detail = match round.phase() {
    :dropping | :swirling => "{level_text(round.level)}."
    :picking => picking_hint(round)
    :answered =>
      how_it_counts(round.level, round.speed_shown(), is_taken_back: own_round.is_taken_back)
  }

  Words { title, detail }
}

fn how_it_counts(level: Level, shown: ShownSpeed, is_taken_back: Bool = false) -> Text {
  if shown == level.speed { return "{level_text(level)}." }
  too_fast = "This screen couldn't keep up with {speed_text(level.speed)}"
  speed = Speed.of(shown) else return "{too_fast}, so the round has no mark on your chart."
  counts = if is_taken_back { "counted" } else { "counts" }
  "{too_fast}, so the round {counts} as {level_text(Level { ..level, speed })}."
}

expect how_it_counts(Level { diamonds: 2, speed: 1 }, 0)
  == "This screen couldn't keep up with 4 cm/s, so the round has no mark on your chart."

fn picking_hint(round: Round) -> Text {
  if game.was_pick_refused {
    return "You have no picks left. Choose one again to put it back."
  }

  match round.picks_left() {
    0 => "Sure? You can still choose one again to put it back."
    left if round.picks.is_empty() => "Choose {left} on the tray. If you've lost track, guess."
    left => "Choose {left} more. If you've lost track, guess."
  }
}

fn outcome(found: Int, count: Int) -> Text {
  match (found, count) {
    (0, _) => "Nothing but ice"
    (1, 1) => "You found it"
    (2, 2) => "You found both"
    _ if found == count => "You found all {count}"
    else => "You found {found} of {count}"
  }
}

expect [outcome(0, 1), outcome(1, 2), outcome(2, 2)]
  == ["Nothing but ice", "You found 1 of 2", "You found both"]

// Nothing here may scroll the page, or another control could come under the player's finger.
view Picks(round: Round) {
  // Enter then checks the picks. `autofocus` would scroll to the button.
  task focus_check {
    run while round.can_answer()

    await next_draw()
    document.element("button#check").focus(prevent_scroll: true)
  }

  <div class="slots" role="img" aria-label="{round.picks.size} of {round.level.diamonds} picked">
    for slot in 0..round.level.diamonds {
      <span class.filled={slot < round.picks.size}><Icon name={icons.gem}/></span>
    }
  </div>
  <StepButton id="check" class="primary" disabled={not round.can_answer()} on.press={game.answer()}>
    "Check my picks"
  </StepButton>
}
