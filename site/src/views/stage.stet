// The table, with the canvas on it.
import browser
import ../game
import ../paint/picture { paint_scene }

// The canvas is a little larger than the window's shorter side, since its corners may be cut off.
fn pixels_for_window() -> Int {
  (width, height) = Window.size()
  (F64(min(width, height)) * 1.2 * window.device_pixel_ratio).to_int_clamped(400, 1800)
}

pub view Stage() {
  var pixels = pixels_for_window()

  task follow_window {
    loop {
      await Window.wait_for(["resize"])
      @pixels = pixels_for_window()
    }
  }

  task repaint {
    restart on game.scene, @pixels

    await next_draw()
    canvas = document.element("canvas#tray")
    pen = canvas.get_context("2d") else return
    paint_scene(pen, game.scene, @pixels)
  }

  <div class="stage" id="stage">
    <div class="picture">
      <canvas
        id="tray"
        width={@pixels}
        height={@pixels}
        role="img"
        aria-label="A tray of ice"
      ></canvas>
    </div>
  </div>
}
