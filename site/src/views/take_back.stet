// The offer to take back the round that's on the tray, or the reason that there's none.
import icons { Icon }
import ../own_round
import ./controls { StepButton }

pub view TakeBack() {
  offer = own_round.offer else return

  <div class="take-back" aria-live="polite">
    match offer {
      :open => <StepButton on.press={own_round.take_back()}>
        <Icon name={icons.undo_2}/>
        "Take it back"
      </StepButton>
      :in_sitting => <p>"A sitting's round can't be taken back."</p>
      :cleared => <p>"There's nothing left to take back."</p>
      :taken_back(_) => <p class="done">"This round was taken back."</p>
    }
  </div>
}
