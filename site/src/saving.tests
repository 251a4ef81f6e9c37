// What the panel says when the browser won't save.
import test_tabs { BrowserTab, css, role }
import ./dealer { Dealer }
import ./player { KnownDealer, answer, begin_sitting, open_quick_game, play, play_sitting }

with test_tabs, Dealer = KnownDealer {}

fn has_notice(tab: BrowserTab) -> Bool {
  tab.count(css("#panel [role=alert]"), showing: "Your changes couldn't be saved on this device.")
    == 1
}

fn dismiss(tab: BrowserTab) {
  tab.click("Dismiss")
  expect not has_notice(tab)
}

test "a dismissed notice comes back with the next round, and goes once all of them are saved" {
  set_time_limit(120s)
  tab = open_quick_game()
  play(tab, 3, 3, 0)
  tab.set_storage_full(true)
  play(tab, 3, 4, 0)
  dismiss(tab)
  play(tab, 3, 5, 0)
  expect has_notice(tab)
  dismiss(tab)
  tab.click("Take it back")
  expect has_notice(tab)

  tab.set_storage_full(false)
  play(tab, 3, 5, 0)
  expect not has_notice(tab)
  tab.reload()
  expect tab.is_visible("3 rounds")
}

test "a dismissed notice comes back with a sitting's next round, and stays off the tray" {
  set_time_limit(3m)
  tab = open_quick_game()
  begin_sitting(tab)
  play_sitting(tab, "FFF")
  tab.set_storage_full(true)
  play_sitting(tab, "F")
  dismiss(tab)
  tab.click("Start round 5")
  expect has_notice(tab)
  expect not tab.bounding_box(role(:alert)).overlaps(tab.bounding_box(css("#stage")))
  answer(tab, 4, 5, 0)
  expect has_notice(tab)
  expect not tab.bounding_box(role(:alert)).overlaps(tab.bounding_box(css("#stage")))
}
