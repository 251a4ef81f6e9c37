// While the player is picking, the tray stays where it is on the screen.
import json
import test_tabs { BrowserTab, css, wait }
import ../dealer { Dealer }
import ../player {
  KnownDealer, begin_sitting, has_save_notice, headline, open_game, picks, tray_of,
  wait_for_the_stop,
}
import ../rules/helpers { diary_of }

with test_tabs, Dealer = KnownDealer {}

// Presses the piece where it lies, since `tap` and `click` might scroll to it first.
fn press_piece(tab: BrowserTab, letter: Str, by_finger: Bool = false) {
  (tray, piece) = (tray_of(tab), tab.bounding_box("Piece {letter}"))
  (x, y) = (piece.x + piece.width / 2.0 - tray.x, piece.y + piece.height / 2.0 - tray.y)
  if by_finger {
    tab.finger_down(css("#stage"), x, y)
    tab.finger_up()
  } else {
    tab.point_at(css("#stage"), x, y)
    tab.pointer_down()
    tab.pointer_up()
  }
}

test "on a small screen, the last pick can be put back by pressing the same spot again" {
  set_time_limit(5m)
  (width, height) = each((640, 360), (568, 320), (320, 454), (375, 553))
  by_finger = each(true, false)
  tab = open_game(width: width, height: height, has_touch: by_finger)
  begin_sitting(tab)
  tab.click("Start round 1")
  wait_for_the_stop(tab)
  tray = tray_of(tab)

  // Each piece takes its turn as the second pick.
  for (first, seconds) in [("A", "B C D E F G H I J K L M N O P"), ("B", "A")] {
    press_piece(tab, first, by_finger: by_finger)
    for second in seconds.words() {
      press_piece(tab, second, by_finger: by_finger)
      wait(1s)
      expect tray_of(tab) == tray
      press_piece(tab, second, by_finger: by_finger)
      expect tray_of(tab) == tray and picks(tab) == [first]
    }

    press_piece(tab, first, by_finger: by_finger)
  }

  expect headline(tab) == "Pick out 2 diamonds"
}

test "on a small screen, typing the picks doesn't move the tray, and Enter checks them" {
  set_time_limit(120s)
  tab = open_game(width: 640, height: 360)
  tab.click("Drop the diamonds")
  wait_for_the_stop(tab)
  tray = tray_of(tab)
  for key in ["d", "n", "p"] { tab.press(key) }

  expect tray_of(tab) == tray
  tab.press("enter")
  expect headline(tab) == "You found all 3"
}

// These cover each of the page's layouts, in windows that it overflows by a little and by a lot.
const windows = [
  (568, 320), (640, 360), (320, 454), (375, 553), (390, 844), (768, 1024), (667, 331), (900, 600),
  (1280, 300),
]

// Does all that can change the page in mid-pick, and calls `look` after each. It leaves no picks.
fn try_everything(tab: BrowserTab, look: fn()) {
  // The fourth is one pick too many.
  for key in ["a", "b", "c", "d", "a", "b", "c"] {
    tab.press(key)
    look()
  }

  // Other tabs make the panel and the chart longer and shorter.
  for saved in [some("damaged"), json.encode(diary_of(["D"])), none] {
    tab.store(:local, "sittings", saved)
    look()
  }
}

test "in any window, however far it's scrolled, nothing that happens in mid-pick moves the tray" {
  set_time_limit(5m)
  tab = open_game()
  tab.click("Drop the diamonds")
  wait_for_the_stop(tab)
  for (width, height) in windows {
    tab.resize(width, height)
    for distance in [2000.0, -100.0, -2000.0] {
      tab.scroll_by(css("html"), 0.0, distance)
      wait(1s)
      tray = tray_of(tab)
      try_everything(tab, () => {
        wait(200ms)
        expect tray_of(tab) == tray
      })
    }
  }
}

test "in any window, the last pick brings Check my picks into view, and it never covers the tray" {
  set_time_limit(5m)
  tab = open_game(has_touch: each(false, true))
  begin_sitting(tab)
  for key in ["enter", "escape", "enter"] { tab.press(key) }

  wait_for_the_stop(tab)
  for (width, height) in windows {
    tab.resize(width, height)
    tab.scroll_by(css("html"), 0.0, -2000.0)
    for letter in ["A", "B"] { press_piece(tab, letter) }

    (tray, check) = (tray_of(tab), tab.bounding_box("Check my picks"))
    expect tray.y >= 0.0 and check.y >= 0.0 and check.y + check.height <= F64(height) + 0.5
    expect not check.overlaps(tray)
    for letter in ["A", "B"] { press_piece(tab, letter) }
  }
}

test "a notice that comes or goes in mid-pick doesn't move the tray" {
  set_time_limit(120s)
  (width, height, distance) = each((568, 320, 0.0), (768, 1024, 2000.0))
  tab = open_game(width: width, height: height)
  tab.set_storage_full(true)
  tab.click("Drop the diamonds")
  wait_for_the_stop(tab)
  tab.focus("Sound")
  var tray = tray_of(tab)
  tab.press("enter")
  expect has_save_notice(tab) and tray_of(tab) == tray

  tab.focus("Dismiss")
  tab.scroll_by(css("html"), 0.0, distance)
  wait(1s)
  tray = tray_of(tab)
  tab.press("enter")
  expect not has_save_notice(tab) and tray_of(tab) == tray
}
