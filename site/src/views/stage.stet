// The table, with the canvas on it.
import browser
import ../game
import ../paint/picture { paint_backdrop, paint_scene, picture_mm }
import ../rules/letters { lettered }
import ../rules/round { Round }

// The canvas is a little larger than the window's shorter side, since its corners may be cut off.
fn pixels_for_window() -> Int {
  (width, height) = Window.size()
  (F64(min(width, height)) * 1.2 * window.device_pixel_ratio).to_int_clamped(400, 1800)
}

pub view Stage() {
  var pixels = pixels_for_window()
  var backdrop_pixels = 0
  var restorations = 0

  // After the browser resets its graphics, the canvases come back blank, in either order.
  fn repaint_when_restored(canvas: HTMLCanvasElement) {
    canvas.on_contextrestored(_ => {
      @backdrop_pixels = 0
      @restorations += 1
    })
  }

  task follow_window {
    loop {
      await Window.wait_for(["resize"])
      @pixels = pixels_for_window()
    }
  }

  task repaint {
    restart on game.scene, @pixels, @restorations

    await next_draw()
    backdrop = document.element("canvas#backdrop")
    if @backdrop_pixels != @pixels { paint_backdrop(backdrop) }
    @backdrop_pixels = @pixels

    pen = document.element("canvas#tray").get_context("2d") else return
    paint_scene(pen, game.scene, backdrop)
  }

  <div class="stage" id="stage">
    <canvas
      id="backdrop"
      width={@pixels}
      height={@pixels}
      hidden
      on.mount={repaint_when_restored(element)}
    ></canvas>
    <div class="picture">
      <canvas
        id="tray"
        width={@pixels}
        height={@pixels}
        role="img"
        aria-label="A tray of ice"
        on.mount={repaint_when_restored(element)}
      ></canvas>
      if game.round is some(round) and round.phase() == :picking { <PieceButtons round={round}/> }
    </div>
  </div>
}

// A clear button lies over each piece, so that it can be picked by pointer, finger or keyboard.
view PieceButtons(round: Round) {
  <div role="group" aria-label="Pieces">
    for named in lettered(round.film) {
      position = round.film.last_frame().layout.spots[named.piece].in_mm()
      <button
        class="plain piece"
        style.left="{percent_across(position.x)}%"
        style.top="{percent_across(position.y)}%"
        aria-label="Piece {named.letter}"
        aria-pressed={round.picks.has(named.piece)}
        on.click={game.toggle(named.piece)}
      >
        <span>{named.letter}</span>
      </button>
    }
  </div>
}

fn percent_across(millimeters: F64) -> F64 { 50.0 + 100.0 * millimeters / picture_mm }
