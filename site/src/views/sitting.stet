// The offer of a sitting, and the panel's part in one that's under way.
import widgets/dialog
import ../game
import ../measuring
import ../own_round
import ../rules/sitting { Drop, Sitting, round_count }
import ./controls { StepButton }
import ./result { SittingResult }
import ./words { level_text }

pub view MeasureMe() {
  var is_open = false

  <StepButton on.press={@is_open = true}>"Measure me"</StepButton>
  if @is_open {
    <dialog.Dialog aria-label="A measured sitting" on.close={@is_open = false}>
      <div class="offer">
        <h2 class="heading">"A measured sitting"</h2>
        <AboutSittings/>
        <footer>
          <button on.click={@is_open = false}>"Not now"</button>
          <StepButton class="primary" autofocus on.press={measuring.begin()}>"Begin"</StepButton>
        </footer>
      </div>
    </dialog.Dialog>
  }
}

pub view AboutSittings() {
  <p>
    "A sitting is {round_count} rounds, with 2, 4 and 6 diamonds in turn, and takes about ten minutes. "
    "Each number gets faster after a full score, and slower after a miss. At the end you get the "
    "speed that you can follow with each, and see how it compares with your last sitting."
  </p>
  <p>
    "Rest between rounds as long as you like. But a round is dropped if you stop it, hide it while "
    "it moves, or leave it unanswered. The first drop is forgiven, and each later one counts as a miss."
  </p>
}

fn round_text(sitting: Sitting) -> Text { "Round {sitting.next_number()} of {round_count}" }

// Which round is on the tray, and what became of one that was dropped.
pub view SittingNews() {
  if own_round.is_late {
    counts = if own_round.is_taken_back { "counted" } else { "counts" }
    <p class="news">
      "This round is no longer part of a sitting, so it {counts} only as practice."
    </p>
  }

  if own_round.just_finished is some(finished) {
    <p class="place">"That was the sitting's last round."</p>
    <FreshDrop sitting={finished}/>
  }

  sitting = measuring.diary.under_way else return

  if own_round.is_awaited {
    <p class="place">{round_text(sitting)}</p>
    <FreshDrop sitting={sitting}/>
  } else if not game.is_under_way {
    if measuring.diary.unanswered is none {
      <FreshDrop sitting={sitting}/>
    } else {
      <Unanswered sitting={sitting}/>
    }
  }
}

view FreshDrop(sitting: Sitting) {
  if sitting.fresh_drop() is some(drop) { <p class="news">{drop_text(drop)}</p> }
}

fn drop_text(drop: Drop) -> Text {
  match drop {
    :forgiven(number) =>
      "Round {number} was dropped. The first drop is forgiven, so it's dealt afresh."
    :counted(number) => "Round {number} was dropped, and counts as a miss."
  }
}

// A page that has just opened can't tell whether the one that dealt this round has gone.
view Unanswered(sitting: Sitting) {
  <p class="news">
    "Round {sitting.next_number()} was left unanswered, or is open in another tab. Going on drops it, "
    if sitting.forgiven is none {
      "and this first drop is forgiven."
    } else {
      "and it counts as a miss."
    }
  </p>
}

pub view NextInSitting(upcoming: Sitting) {
  <div class="up-next">
    if upcoming.is_finished() {
      <p>"There are no more rounds to deal."</p>
    } else {
      <p><b>{round_text(upcoming)}</b> " is next: {level_text(upcoming.next_level())}."</p>
    }
    <progress aria-label="Rounds done" max={round_count} value={upcoming.rounds.size}></progress>
  </div>
  <StepButton class="primary" on.press={game.start()}>
    if measuring.diary.unanswered is none {
      "Start round {upcoming.next_number()}"
    } else {
      "Go on with the sitting"
    }
  </StepButton>
}

pub view EndSitting() {
  var is_asking = false

  // A task stops with its view, so the question can't outlast this sitting and end the next.
  task ask {
    run while @is_asking

    is_sure = await dialog.confirm(
      "End this sitting?",
      detail: "It will have no result. The rounds that you've answered stay on your practice chart.",
      accept: "End it",
      decline: "Keep going",
      is_destructive: true,
    )

    if is_sure { measuring.abandon() }
    @is_asking = false
  }

  <StepButton on.press={@is_asking = true}>"End this sitting"</StepButton>
}

pub view FreshResult() {
  if own_round.just_finished is not none and measuring.summaries.first() is some(summary) {
    <div class="fresh-result">
      <h2 class="heading">"Your result"</h2>
      <SittingResult summary={summary}/>
    </div>
  }
}
