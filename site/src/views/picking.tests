// While the player is picking, the tray stays where it is on the screen.
import test_tabs { BoundingBox, BrowserTab, css, open_blank_tab, wait }
import ../dealer { Dealer }
import ../player { KnownDealer, begin_sitting, headline, wait_for_the_stop }

with test_tabs, Dealer = KnownDealer {}

fn open_at(width: Int, height: Int, has_touch: Bool = false) -> BrowserTab {
  tab = open_blank_tab()
  if has_touch { tab.add_touch_screen() }
  tab.resize(width, height)
  tab.visit("/")
  tab.set_frame_rate(10)
  tab
}

fn tray_of(tab: BrowserTab) -> BoundingBox { tab.bounding_box(css("#stage")) }
fn picks(tab: BrowserTab) -> List<Text> { tab.texts(css(".piece[aria-pressed=true]")) }

// Presses the piece where it lies, since `tap` and `click` might scroll to it first.
fn press_piece(tab: BrowserTab, letter: Str, by_finger: Bool = false) {
  (tray, piece) = (tray_of(tab), tab.bounding_box("Piece {letter}"))
  (x, y) = (piece.x + piece.width / 2.0 - tray.x, piece.y + piece.height / 2.0 - tray.y)
  if by_finger {
    tab.finger_down(css("#stage"), x, y)
    tab.finger_up()
  } else {
    tab.point_at(css("#stage"), x, y)
    tab.pointer_down()
    tab.pointer_up()
  }
}

test "on a small screen, the last pick can be put back by pressing the same spot again" {
  set_time_limit(5m)
  (width, height) = each((640, 360), (568, 320), (320, 454), (375, 553))
  by_finger = each(true, false)
  tab = open_at(width, height, has_touch: by_finger)
  begin_sitting(tab)
  tab.click("Start round 1")
  wait_for_the_stop(tab)
  tray = tray_of(tab)
  for second in tab.texts(css(".piece")) {
    first = if second == "A" { "B" } else { "A" }
    for (letter, count) in [(first, 1), (second, 2), (second, 1), (first, 0)] {
      press_piece(tab, letter, by_finger: by_finger)
      wait(1s)
      expect tray_of(tab) == tray and picks(tab).size == count
    }
  }

  expect headline(tab) == "Pick out 2 diamonds"
}

test "on a small screen, typing the picks doesn't move the tray, and Enter checks them" {
  set_time_limit(120s)
  tab = open_at(640, 360)
  tab.click("Drop the diamonds")
  wait_for_the_stop(tab)
  tray = tray_of(tab)
  for key in ["d", "n", "p"] { tab.press(key) }

  expect tray_of(tab) == tray
  tab.press("enter")
  expect headline(tab) == "You found all 3"
}
