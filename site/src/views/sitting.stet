// The offer of a sitting, and the panel's part in one that's under way.
import widgets/dialog
import ../game
import ../measuring
import ../rules/sitting { Sitting, round_count }
import ./controls { StepButton }
import ./words { level_text }

pub view MeasureMe() {
  var is_open = false

  <StepButton on.press={@is_open = true}>"Measure me"</StepButton>
  if @is_open {
    <dialog.Dialog aria-label="A measured sitting" on.close={@is_open = false}>
      <div class="offer">
        <h2>"A measured sitting"</h2>
        <AboutSittings/>
        <footer>
          <button on.click={@is_open = false}>"Not now"</button>
          <StepButton class="primary" autofocus on.press={measuring.begin()}>"Begin"</StepButton>
        </footer>
      </div>
    </dialog.Dialog>
  }
}

pub view AboutSittings() {
  <p>
    "A sitting is {round_count} rounds, with 2, 4 and 6 diamonds in turn, and takes about ten minutes. "
    "Each number gets faster after a full score, and slower after a miss. At the end you get the "
    "speed that you can follow with each, and see how it compares with your last sitting."
  </p>
  <p>
    "Rest between rounds as long as you like. But a round is dropped if you stop it, hide it while "
    "it moves, or leave it unanswered. The first drop is forgiven, and each later one counts as a miss."
  </p>
}

pub fn round_text(sitting: Sitting) -> Text { "Round {sitting.next_number()} of {round_count}" }

pub view NextInSitting(upcoming: Sitting) {
  <div class="up-next">
    <p><b>{round_text(upcoming)}</b> " is next: {level_text(upcoming.next_level())}."</p>
    <progress aria-label="Rounds done" max={round_count} value={upcoming.rounds.size}></progress>
  </div>
  <StepButton class="primary" on.press={game.start()}>
    "Start round {upcoming.next_number()}"
  </StepButton>
}
