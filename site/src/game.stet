// What's on the tray now.
import ./frames { FrameTimer }
import ./rules/film { Film }
import ./rules/scene { Scene }

var showcase = Frozen.of(Film(2, 7))
var showcase_ms = 0

pub live scene = Scene.of_showcase(@showcase, @showcase_ms)

task idle {
  if Window.matches_media("(prefers-reduced-motion: reduce)") { return }

  var timer = FrameTimer()
  loop {
    now = await Window.next_frame()
    @showcase_ms += timer.lap(now)
  }
}
