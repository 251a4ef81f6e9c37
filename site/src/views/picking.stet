// The picks so far, and the button that checks them.
//
// The tray has to keep still while the player picks, or another control could come under their
// finger. That takes four things, which picking.tests tries together:
// - `focus_check` gives the button the focus without scrolling to it.
// - picking.css brings the button into view instead.
// - `hold_height` stops the page from getting shorter.
// - style.css, under "Keeping the tray still", applies that height where the whole page scrolls,
//   and stops the browser from shifting the page by itself.
import browser
import icons { Icon }
import ../game
import ../rules/round { Round }
import ./controls { StepButton }

// app.stet hands this to style.css as --held-height.
pub var held_height = 0.0

// If the page got shorter while it was scrolled to its foot, the tray would slide down.
task hold_height {
  run while game.phase == some(:picking)

  on_exit(() => @held_height = 0.0)
  whole = document.element("main#game")
  ResizeObserver(_ => @held_height = whole.get_bounding_client_rect().height).observe(whole)
  await until false
}

pub view Picks(round: Round) {
  // Enter then checks the picks. `autofocus` would scroll to the button.
  task focus_check {
    run while round.can_answer()

    await next_draw()
    document.element("button#check").focus(prevent_scroll: true)
  }

  <div class="slots" role="img" aria-label="{round.picks.size} of {round.level.diamonds} picked">
    for slot in 0..round.level.diamonds {
      <span class.filled={slot < round.picks.size}><Icon name={icons.gem}/></span>
    }
  </div>
  <StepButton id="check" class="primary" disabled={not round.can_answer()} on.press={game.answer()}>
    "Check my picks"
  </StepButton>
}
