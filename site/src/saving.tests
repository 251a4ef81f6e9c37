// What the panel says when the browser won't save.
import test_tabs { BrowserTab, role }
import ./dealer { Dealer }
import ./player {
  KnownDealer, answer, begin_sitting, clear_everything, end_sitting, has_save_notice,
  open_quick_game, open_with_sittings, play, play_sitting, tray_of,
}

with test_tabs, Dealer = KnownDealer {}

fn dismiss(tab: BrowserTab) {
  tab.click("Dismiss")
  expect not has_save_notice(tab)
}

test "a dismissed notice comes back with the next round, and goes once all of them are saved" {
  set_time_limit(120s)
  tab = open_quick_game()
  play(tab, 3, 3, 0)
  tab.set_storage_full(true)
  play(tab, 3, 4, 0)
  dismiss(tab)
  play(tab, 3, 5, 0)
  expect has_save_notice(tab)
  dismiss(tab)
  tab.click("Take it back")
  expect has_save_notice(tab)

  tab.set_storage_full(false)
  play(tab, 3, 5, 0)
  expect not has_save_notice(tab)
  tab.reload()
  expect tab.is_visible("3 rounds")
}

test "a dismissed notice comes back with a sitting's next round, and stays off the tray" {
  set_time_limit(3m)
  tab = open_quick_game()
  begin_sitting(tab)
  play_sitting(tab, "FFF")
  tab.set_storage_full(true)
  play_sitting(tab, "F")
  dismiss(tab)
  tab.click("Start round 5")
  expect has_save_notice(tab)
  expect not tab.bounding_box(role(:alert)).overlaps(tray_of(tab))
  answer(tab, 4, 5, 0)
  expect has_save_notice(tab)
  expect not tab.bounding_box(role(:alert)).overlaps(tray_of(tab))
}

// Takes a step that saves something while the storage is full.
fn expect_told(tab: BrowserTab, step: fn()) {
  step()
  expect has_save_notice(tab)
  dismiss(tab)
}

test "every kind of save that fails brings the notice back" {
  set_time_limit(120s)
  tab = open_quick_game()
  tab.set_storage_full(true)
  for speed in [3, 4] { expect_told(tab, () => play(tab, 3, speed, 0)) }

  expect_told(tab, () => tab.click("Take it back"))
  expect_told(tab, () => begin_sitting(tab))
  expect_told(tab, () => tab.click("Start round 1"))
  expect_told(tab, () => tab.click("Stop this round"))
  expect_told(tab, () => tab.click("Start round 1"))
  expect_told(tab, () => {
    tab.hide()
    tab.show()
  })

  expect_told(tab, () => tab.click("Start round 2"))
  expect_told(tab, () => answer(tab, 4, 4, 0))
  for (button, yes) in [("End this sitting", "End it"), ("Clear", "Clear the chart")] {
    tab.click(button)
    expect not has_save_notice(tab)
    expect_told(tab, () => tab.click(yes))
  }

  for _ in 0..2 { expect_told(tab, () => tab.click("Sound")) }
}

test "saving the rounds doesn't end the notice about a sitting, or bring it back" {
  set_time_limit(120s)
  is_dismissed = each(false, true)
  tab = open_with_sittings(["F"])
  tab.set_storage_full(true)
  end_sitting(tab)
  if is_dismissed { dismiss(tab) }
  tab.set_storage_full(false)
  play(tab, 3, 3, 0)
  expect has_save_notice(tab) == not is_dismissed
  begin_sitting(tab)
  expect not has_save_notice(tab)
}

test "after a Clear that failed, the next round that's saved ends the notice if there were no sittings" {
  set_time_limit(120s)
  tab = open_quick_game()
  play(tab, 3, 3, 0)
  tab.set_storage_full(true)
  clear_everything(tab)
  expect has_save_notice(tab)
  tab.set_storage_full(false)
  play(tab, 3, 3, 0)
  expect not has_save_notice(tab)
}

test "on a small phone, the notice is scrolled to, unless a round needs the tray in view" {
  set_time_limit(120s)
  tab = open_quick_game()
  tab.resize(568, 320)
  play(tab, 3, 3, 0)
  tab.set_storage_full(true)
  clear_everything(tab)
  notice = tab.bounding_box(role(:alert))
  expect notice.y > -1.0 and notice.y + notice.height < 321.0

  dismiss(tab)
  begin_sitting(tab)
  dismiss(tab)
  tab.click("Start round 1")
  tray = tray_of(tab)
  expect has_save_notice(tab) and tray.y > -1.0 and tray.y + tray.height < 321.0
}
