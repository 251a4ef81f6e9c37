// Whether to tell the player that something isn't saved. Stet's own notice appears only when saves
// start to fail, so once it's dismissed, the later ones would be lost in silence.
import ./game
import ./measuring
import ./progress
import ./sound

var is_notice_dismissed = false

pub live is_notice_due =
  not @is_notice_dismissed and (progress.is_unsaved or measuring.is_unsaved or sound.is_unsaved)

// Call this after every save.
pub fn report(has_failed: Bool) {
  if not has_failed { return }
  @is_notice_dismissed = false

  // During a round, the tray has to stay where it is.
  if not game.is_under_way { Window.scroll_into_view("unsaved") }
}

pub fn dismiss_notice() { @is_notice_dismissed = true }
