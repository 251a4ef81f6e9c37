import test_tabs { css, role, wait }
import ./dealer { Dealer, RandomDealer }
import ./player { KnownDealer, detail, headline, open_game, picks, wait_for_the_stop }

with test_tabs, Dealer = KnownDealer {}

test "a whole round can be played by keyboard" {
  set_time_limit(120s)
  tab = open_game()
  tab.press("enter")
  wait(4s)

  // These come too early, and do nothing.
  for key in ["a", "r", "enter"] { tab.press(key) }

  expect headline(tab) == "Keep your eyes on them"
  wait_for_the_stop(tab)
  for key in ["d", "b", "enter", "escape", "n", "b", "p"] { tab.press(key) }

  expect picks(tab) == ["D", "N", "P"]
  tab.key_down("enter")
  tab.key_repeat("enter")
  tab.key_up("enter")
  expect headline(tab) == "You found all 3"

  tab.press("r")
  expect tab.is_visible("Pause")
  tab.press("enter")
  expect headline(tab) == "Watch for the glint"
  tab.press("escape")
  expect headline(tab) == "Don't blink"
}

test "README.md's first round goes as it says, whatever is dealt" with Dealer = RandomDealer {} {
  set_time_limit(120s)
  tab = open_game()
  tab.press("enter")
  expect headline(tab) == "Watch for the glint" and detail(tab) == "3 diamonds at 12 cm/s."
  wait_for_the_stop(tab)
  expect headline(tab) == "Pick out 3 diamonds"
  for key in ["a", "b", "c", "enter"] { tab.press(key) }

  expect headline(tab).starts_with("You found") or headline(tab) == "Nothing but ice"
  expect tab.is_visible("1 round")
  tab.press("r")
  expect tab.is_visible("Pause")
  tab.press("enter")
  expect headline(tab) == "Watch for the glint"
  tab.press("escape")
  expect headline(tab) == "Don't blink"
}

test "Enter presses the control that has the focus, and doesn't start a round" {
  tab = open_game()
  tab.press_in("Faster", "enter")
  expect headline(tab) == "Don't blink" and tab.is_visible("16 cm/s")
}

test "no round starts behind the help, and the help can't cover a swirl" {
  tab = open_game()
  tab.click("How to play")
  tab.press("enter")
  expect tab.is_visible(role(:dialog, "How to play"))
  tab.press("escape")
  expect not tab.is_visible(role(:dialog, "How to play")) and headline(tab) == "Don't blink"
  tab.click("Drop the diamonds")
  expect tab.is_disabled("How to play")
}

test "every letter does the same with Shift as without" {
  set_time_limit(120s)
  prefix = each("", "shift+")
  tab = open_game()
  tab.press("enter")
  wait_for_the_stop(tab)
  for letter in tab.texts(css(".piece")) {
    tab.press("{prefix}{letter.lower_ascii()}")
    expect picks(tab) == [letter]
    tab.click("Piece {letter}")
  }

  for key in ["d", "n", "p", "enter", "{prefix}r"] { tab.press(key) }

  expect tab.is_visible("Pause")
}
