import test_tabs { css, role, wait }
import ./player {
  KnownDealer, chosen_level, detail, headline, open_game, picks, play, wait_for_the_stop,
}
import ./rules/film { Film }

with test_tabs, Dealer = KnownDealer {}

test "the page opens on a tray of ice" {
  tab = open_game()
  expect tab.texts(css("h1")) == ["Diamonds in the Ice Bucket"]
  expect tab.is_visible(role(:img, "A tray of ice"))
  expect chosen_level(tab) == ["3 diamonds", "12 cm/s"]
}

test "nothing can be picked until the tray has stopped" {
  set_time_limit(120s)
  tab = open_game()
  tab.click("Drop the diamonds")
  expect headline(tab) == "Watch for the glint" and detail(tab) == "3 diamonds at 12 cm/s."
  wait(4s)
  expect headline(tab) == "Keep your eyes on them"

  // The drop takes 3,450 ms, and this film 9,352. These are the screen's frames on either side.
  wait(8700ms)
  expect headline(tab) == "Keep your eyes on them" and tab.count(css(".piece, .slots")) == 0
  wait(200ms)
  expect headline(tab) == "Pick out 3 diamonds" and tab.count(css(".piece")) == 16
}

test "the result says how many were found" {
  set_time_limit(120s)
  (mistakes, title) = each((0, "You found all 3"), (1, "You found 2 of 3"), (3, "Nothing but ice"))
  tab = open_game()
  play(tab, 3, 3, mistakes)
  expect headline(tab) == title
}

test "an answer needs exactly one pick for each diamond" {
  set_time_limit(120s)
  tab = open_game()
  tab.click("Drop the diamonds")
  wait_for_the_stop(tab)
  tab.click("Piece A")
  expect detail(tab) == "Choose 2 more. If you've lost track, guess."
  tab.click("Piece B")
  expect tab.is_disabled("Check my picks")
  tab.click("Piece C")
  tab.click("Piece D")
  expect detail(tab) == "You have no picks left. Choose one again to put it back."
  tab.click("Piece B")
  expect tab.is_disabled("Check my picks") and tab.is_visible(role(:img, "2 of 3 picked"))
  tab.click("Piece D")
  expect picks(tab) == ["A", "C", "D"]
  expect tab.is_focused("Check my picks")
}

test "the level stays within its limits, and the round is played at it" {
  set_time_limit(120s)
  tab = open_game()
  for _ in 0..2 { tab.click("Fewer diamonds") }
  for _ in 0..7 { tab.click("Faster") }

  expect tab.is_disabled("Fewer diamonds") and tab.is_disabled("Faster")
  tab.set_frame_rate(24)
  play(tab, 1, 10, 0)
  expect headline(tab) == "You found it" and detail(tab) == "1 diamond at 40 cm/s."
}

test "at 40 cm/s the swirl keeps time on a quick screen, and is held back on a slow one" {
  set_time_limit(120s)
  (frame_rate, title) = each((24, "Pick out 3 diamonds"), (10, "Keep your eyes on them"))
  tab = open_game()
  for _ in 0..7 { tab.click("Faster") }

  tab.set_frame_rate(frame_rate)
  tab.click("Drop the diamonds")
  wait(Duration.from_ms(3450 + Film(10, 1).duration_ms() + 200))
  expect headline(tab) == title
  wait_for_the_stop(tab)
}

test "a screen that's too slow for any swirl shows it at half speed, and the result says so" {
  set_time_limit(120s)
  tab = open_game()
  tab.click("Faster")
  tab.set_frame_rate(5)
  tab.click("Drop the diamonds")
  wait(15s)
  wait_for_the_stop(tab)
  for key in ["a", "b", "c", "enter"] { tab.press(key) }

  expect detail(tab)
    == "This screen couldn't keep up with 16 cm/s, so the round counts as 3 diamonds at 8 cm/s."
}

test "a stopped round stays stopped, and the next one starts from the drop" {
  set_time_limit(120s)
  tab = open_game()
  tab.click("Drop the diamonds")
  wait(11s)
  tab.click("Stop this round")
  wait(4s)
  expect headline(tab) == "Don't blink"
  tab.click("Drop the diamonds")
  wait(3s)
  expect headline(tab) == "Watch for the glint"
}

test "a double click doesn't start a round and then stop it" {
  tab = open_game()
  tab.double_click("Drop the diamonds")
  expect headline(tab) == "Watch for the glint"
}

test "hiding the tab calls off a swirl, but keeps the picks of a tray that has stopped" {
  set_time_limit(120s)
  tab = open_game()
  tab.click("Drop the diamonds")
  wait(5s)
  tab.hide()
  tab.show()
  expect headline(tab) == "You looked away"

  tab.click("Drop the diamonds")
  wait_for_the_stop(tab)
  tab.click("Piece A")
  tab.hide()
  tab.show()
  expect picks(tab) == ["A"]
}

test "the words about looking away last only until the next round, and neither round counts" {
  tab = open_game()
  tab.click("Drop the diamonds")
  wait(5s)
  tab.hide()
  tab.show()
  expect headline(tab) == "You looked away"
  expect detail(tab) == "That round doesn't count. Try another when you're ready."
  tab.click("Drop the diamonds")
  tab.click("Stop this round")
  expect headline(tab) == "Don't blink" and tab.count(css(".rounds, .cell path")) == 0
}

test "no run of clicks, keys and reloads breaks the page" {
  set_time_limit(120s)
  tab = open_game()
  if each(false, true) { play(tab, 3, 3, 2) }
  tab.run_random_steps(40)
  expect tab.is_visible(role(:img, "A tray of ice"))
}
