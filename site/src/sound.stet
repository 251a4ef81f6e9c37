// Whether the game is heard.
import storage
import ./rules/cues { Cue }
import ./saving
import ./speaker { Speaker }

live saved = storage.slot("sound", true, shows_notice: false)
pub live is_on = @saved.value
pub live is_unsaved = @saved.has_failed

// Call this from the handler of a click or a key press, before anything is awaited.
pub fn wake() {
  if @is_on { Speaker.wake() }
}

pub fn play(cue: Cue) {
  if @is_on { Speaker.play(cue) }
}

pub fn toggle() {
  saving.set(@saved, not @is_on)
  wake()
  play(:pick)
}
