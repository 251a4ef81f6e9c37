// Every save goes through here, so that the player is told of each one that fails. Stet's own
// notice appears only when saves start to fail, so once it's dismissed, the later ones would be
// lost in silence.
import json { Json }
import storage

pub var is_notice_dismissed = false

// During a round the tray has to stay where it is, so game.stet turns this off.
pub var may_scroll = true

pub fn change<T: Json + Copy + Owned, R: Owned>(
  slot: storage.slot<T>,
  make_change: pure fn(edit T) -> R,
) -> R {
  claim report called

  outcome = slot.change(make_change)
  report(slot.has_failed)
  outcome
}

pub fn set<T: Json + Copy + Owned>(slot: storage.slot<T>, value: T) {
  claim report called

  slot.set(value)
  report(slot.has_failed)
}

fn report(has_failed: Bool) {
  if not has_failed { return }
  @is_notice_dismissed = false
  if @may_scroll { Window.scroll_into_view("unsaved") }
}

pub fn dismiss_notice() { @is_notice_dismissed = true }
pub fn allow_scrolling(is_allowed: Bool) { @may_scroll = is_allowed }
