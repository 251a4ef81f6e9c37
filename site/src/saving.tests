// What the panel says when the browser won't save, or what was saved can't be read.
import test_tabs { BrowserTab, css, role, wait }
import ./dealer { Dealer }
import ./player {
  KnownDealer, answer, begin_sitting, clear_everything, end_sitting, has_save_notice, headline,
  history_of, news, open_game, open_quick_game, open_with_sittings, play, play_sitting,
  result_shown, tray_of, up_next, wait_for_the_stop,
}

with test_tabs, Dealer = KnownDealer {}

fn dismiss(tab: BrowserTab) {
  tab.click("Dismiss")
  expect not has_save_notice(tab)
}

test "a dismissed notice comes back with the next round, and goes once all of them are saved" {
  set_time_limit(120s)
  tab = open_quick_game()
  play(tab, 3, 3, 0)
  tab.set_storage_full(true)
  play(tab, 3, 4, 0)
  dismiss(tab)
  play(tab, 3, 5, 0)
  expect has_save_notice(tab)
  dismiss(tab)
  tab.click("Take it back")
  expect has_save_notice(tab)

  tab.set_storage_full(false)
  play(tab, 3, 5, 0)
  expect not has_save_notice(tab)
  tab.reload()
  expect tab.is_visible("3 rounds")
}

test "a dismissed notice comes back with a sitting's next round, and stays off the tray" {
  set_time_limit(3m)
  tab = open_quick_game()
  begin_sitting(tab)
  play_sitting(tab, "FFF")
  tab.set_storage_full(true)
  play_sitting(tab, "F")
  dismiss(tab)
  tab.click("Start round 5")
  expect has_save_notice(tab)
  expect not tab.bounding_box(role(:alert)).overlaps(tray_of(tab))
  answer(tab, 4, 5, 0)
  expect has_save_notice(tab)
  expect not tab.bounding_box(role(:alert)).overlaps(tray_of(tab))
}

// Takes a step that saves something while the storage is full.
fn expect_told(tab: BrowserTab, step: fn()) {
  step()
  expect has_save_notice(tab)
  dismiss(tab)
}

test "every kind of save that fails brings the notice back" {
  set_time_limit(120s)
  tab = open_quick_game()
  tab.set_storage_full(true)
  for speed in [3, 4] { expect_told(tab, () => play(tab, 3, speed, 0)) }

  expect_told(tab, () => tab.click("Take it back"))
  expect_told(tab, () => begin_sitting(tab))
  expect_told(tab, () => tab.click("Start round 1"))
  expect_told(tab, () => tab.click("Stop this round"))
  expect_told(tab, () => tab.click("Start round 1"))
  expect_told(tab, () => {
    tab.hide()
    tab.show()
  })

  expect_told(tab, () => tab.click("Start round 2"))
  expect_told(tab, () => answer(tab, 4, 4, 0))
  for (button, yes) in [("End this sitting", "End it"), ("Clear", "Clear the chart")] {
    tab.click(button)
    expect not has_save_notice(tab)
    expect_told(tab, () => tab.click(yes))
  }

  for _ in 0..2 { expect_told(tab, () => tab.click("Sound")) }
}

test "saving the rounds doesn't end the notice about a sitting, or bring it back" {
  set_time_limit(120s)
  is_dismissed = each(false, true)
  tab = open_with_sittings(["F"])
  tab.set_storage_full(true)
  end_sitting(tab)
  if is_dismissed { dismiss(tab) }
  tab.set_storage_full(false)
  play(tab, 3, 3, 0)
  expect has_save_notice(tab) == not is_dismissed
  begin_sitting(tab)
  expect not has_save_notice(tab)
}

test "after a Clear that failed, the next round that's saved ends the notice if there were no sittings" {
  set_time_limit(120s)
  tab = open_quick_game()
  play(tab, 3, 3, 0)
  tab.set_storage_full(true)
  clear_everything(tab)
  expect has_save_notice(tab)
  tab.set_storage_full(false)
  play(tab, 3, 3, 0)
  expect not has_save_notice(tab)
}

// The window has to be 320 pixels high.
fn is_notice_in_view(tab: BrowserTab) -> Bool {
  notice = tab.bounding_box(role(:alert))
  notice.y > -1.0 and notice.y + notice.height < 321.0
}

test "on a small phone, the notice is scrolled to, unless a round needs the tray in view" {
  set_time_limit(120s)
  tab = open_quick_game()
  tab.resize(568, 320)
  play(tab, 3, 3, 0)
  tab.set_storage_full(true)
  clear_everything(tab)
  expect is_notice_in_view(tab)

  dismiss(tab)
  begin_sitting(tab)
  dismiss(tab)
  tab.click("Start round 1")
  tray = tray_of(tab)
  expect has_save_notice(tab) and tray.y > -1.0 and tray.y + tray.height < 321.0
}

test "on a small phone, a failed save scrolls to the notice at an answer, but not at a stop" {
  set_time_limit(120s)
  tab = open_with_sittings([""])
  tab.resize(568, 320)
  tab.set_storage_full(true)
  tab.press("enter")
  tab.scroll_by(css("html"), 0.0, 2000.0)
  wait(1s)
  tab.press("escape")
  expect headline(tab) == "Your sitting" and not is_notice_in_view(tab)

  tab.press("enter")
  wait_for_the_stop(tab)
  for key in ["a", "b"] { tab.press(key) }

  tab.scroll_by(css("html"), 0.0, 2000.0)
  wait(1s)
  expect not is_notice_in_view(tab)
  tab.press("enter")
  expect is_notice_in_view(tab)
}

test "when the browser won't save, the notice doesn't cover a piece in the next round" {
  set_time_limit(120s)
  tab = open_game()
  tab.set_storage_full(true)
  play(tab, 3, 3, 0)
  tab.click("Next round")
  wait_for_the_stop(tab)
  expect has_save_notice(tab)

  // There's one window for each of the page's layouts.
  for (width, height) in [(900, 420), (1400, 700), (360, 400)] {
    tab.resize(width, height)
    expect not tab.bounding_box(role(:alert)).overlaps(tray_of(tab))
  }
}

test "when the browser won't save, the panel says so, and the sitting goes on in this tab" {
  set_time_limit(120s)
  tab = open_with_sittings([""])
  tab.set_storage_full(true)
  play_sitting(tab, "FM")
  expect has_save_notice(tab)
  expect up_next(tab) == "Round 3 of 24 is next: 6 diamonds at 8 cm/s." and news(tab) == ""
}

test "a sitting's rounds that couldn't be saved are saved with the next one that can" {
  set_time_limit(3m)
  tab = open_quick_game()
  begin_sitting(tab)
  play_sitting(tab, "FFF")
  tab.set_storage_full(true)
  play_sitting(tab, "FF")
  expect has_save_notice(tab)
  tab.set_storage_full(false)
  play_sitting(tab, "M")
  expect not has_save_notice(tab)
  tab.reload()
  expect tab.is_visible("6 rounds")
  expect up_next(tab) == "Round 7 of 24 is next: 2 diamonds at 32 cm/s."
}

test "a result that couldn't be saved is shown, and a reload goes back to before its last round" {
  set_time_limit(120s)
  tab = open_with_sittings(["F".repeat(23)])
  tab.set_storage_full(true)
  play_sitting(tab, "F")
  expect has_save_notice(tab) and result_shown(tab)[0] == "Overall: 34 cm/s, with no drops."
  tab.reload()
  expect up_next(tab) == "Round 24 of 24 is next: 6 diamonds at 36 cm/s." and news(tab) == ""
  expect history_of(tab).is_empty()
}

test "a saved round doesn't end the notice about the sound, and a saved sound setting does" {
  set_time_limit(120s)
  tab = open_game()
  tab.set_storage_full(true)
  tab.click("Sound")
  expect tab.attribute("Sound", "aria-pressed") == some("false") and has_save_notice(tab)
  tab.set_storage_full(false)
  play(tab, 3, 3, 0)
  expect has_save_notice(tab)
  tab.click("Sound")
  expect not has_save_notice(tab)
}

test "a damaged logbook doesn't stop the game" {
  set_time_limit(120s)
  tab = open_game()
  tab.store(:local, "logbook", `{"scores":[{"level":{"diamonds":99,"speed":0},"found":1}]}`)
  tab.reload()
  play(tab, 3, 3, 0)
  expect tab.is_visible("1 round")
}

const cut_off_logbook = `{"scores":[{"lev`

fn says_unreadable(tab: BrowserTab) -> Bool {
  tab.has_text(css("#panel"), "Your saved rounds couldn't be read, so the chart starts afresh.")
}

test "the panel says that the saved rounds couldn't be read, until a new one is saved" {
  set_time_limit(120s)
  tab = open_game()
  expect not says_unreadable(tab)
  tab.store(:local, "logbook", cut_off_logbook)
  tab.reload()
  expect says_unreadable(tab) and tab.count(css(".cell path")) == 0
  tab.click("Drop the diamonds")
  tab.click("Stop this round")
  expect says_unreadable(tab)

  play(tab, 3, 3, 0)
  expect not says_unreadable(tab) and tab.is_visible("1 round")
  expect tab.count(css("[data-tip^='3 diamonds at 12'] .held")) == 1
  expect tab.stored(:local, "logbook.unread") == some(cut_off_logbook)

  clear_everything(tab)
  expect not says_unreadable(tab)
  tab.reload()
  expect not says_unreadable(tab) and tab.count(css(".cell path")) == 0
}

test "a round that couldn't be saved leaves the unreadable rounds, and the word about them" {
  set_time_limit(120s)
  tab = open_game()
  tab.store(:local, "logbook", cut_off_logbook)
  tab.reload()
  tab.set_storage_full(true)
  play(tab, 3, 3, 0)
  expect tab.stored(:local, "logbook") == some(cut_off_logbook)
  expect says_unreadable(tab)
}

test "sittings that can't be read are set aside with a message, and the rounds are kept" {
  set_time_limit(120s)
  message = "Your saved sittings couldn't be read, so the history starts afresh."
  damaged =
    each(`{"finished":[{"end`, `{"finished":[{"ended":"2027-01-08T12:00:00Z","sitting":{}}]}`)
  tab = open_quick_game()
  tab.store(:local, "logbook", `{"scores":[{"level":{"diamonds":3,"speed":2},"found":3}]}`)
  tab.store(:local, "sittings", damaged)
  tab.reload()
  play(tab, 3, 3, 0)
  expect tab.texts(css(".unreadable")) == [message] and tab.is_visible("2 rounds")
  begin_sitting(tab)
  expect not tab.is_visible(message) and tab.stored(:local, "sittings.unread") == some(damaged)
}
