import test_tabs { css, role }
import ../dealer { Dealer }
import ../player {
  KnownDealer, begin_sitting, chosen_level, detail, headline, open_quick_game, play_sitting,
  up_next,
}

with test_tabs, Dealer = KnownDealer {}

test "Measure me explains a sitting, and begins one only if it's asked to" {
  tab = open_quick_game()
  tab.click("Measure me")
  expect tab.has_text(role(:dialog), "24 rounds, with 2, 4 and 6 diamonds in turn")
  tab.click("Not now")
  tab.click("Drop the diamonds")
  expect detail(tab) == "3 diamonds at 12 cm/s." and not tab.is_visible("Measure me")
  expect tab.count(css(".place")) == 0 and tab.stored(:local, "sittings") is none
}

test "a sitting can be begun and started by keyboard" {
  tab = open_quick_game()
  tab.press_in("Measure me", "enter")
  tab.press("enter")
  expect headline(tab) == "Your sitting" and chosen_level(tab).is_empty()
  tab.press("enter")
  expect detail(tab) == "2 diamonds at 24 cm/s." and tab.is_visible("Round 1 of 24")
}

test "a sitting sets its own levels, whatever is clicked on the chart, and outlasts a reload" {
  set_time_limit(5m)
  tab = open_quick_game()
  tab.click("Faster")
  begin_sitting(tab)
  for at, (diamonds, speed, play) in [
    (2, 24, "F"), (4, 16, "M"), (6, 8, "M"), (2, 28, "M"), (4, 12, "F"), (6, 4, "M"), (2, 24, "F"),
    (4, 16, "F"),
  ] {
    tab.click(css(".cell[data-tip^='1 diamond at 40']"))
    level = "{diamonds} diamonds at {speed} cm/s"
    expect up_next(tab) == "Round {at + 1} of 24 is next: {level}."
    expect tab.count(css(".cell.next[data-tip^='{level}']")) == 1
    play_sitting(tab, play)
    if at == 3 { tab.reload() }
  }

  expect up_next(tab) == "Round 9 of 24 is next: 6 diamonds at 4 cm/s."
    and tab.is_visible("8 rounds")
}
