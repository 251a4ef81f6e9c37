import test_tabs { css, role }
import ../dealer { Dealer }
import ../player {
  KnownDealer, answer, begin_sitting, cell, chosen_level, clear_everything, detail, end_sitting,
  headline, news, open_quick_game, open_with_sittings, play_sitting, up_next,
}
import ../rules/helpers { mixed_plays }

with test_tabs, Dealer = KnownDealer {}

test "Measure me explains a sitting, and begins one only if it's asked to" {
  tab = open_quick_game()
  tab.click("Measure me")
  expect tab.has_text(role(:dialog), "24 rounds, with 2, 4 and 6 diamonds in turn")
  tab.click("Not now")
  tab.click("Drop the diamonds")
  expect detail(tab) == "3 diamonds at 12 cm/s." and not tab.is_visible("Measure me")
  expect tab.count(css(".place")) == 0 and tab.stored(:local, "sittings") is none
}

test "a sitting can be begun and started by keyboard" {
  tab = open_quick_game()
  tab.press_in("Measure me", "enter")
  tab.press("enter")
  expect headline(tab) == "Your sitting" and chosen_level(tab).is_empty()
  tab.press("enter")
  expect detail(tab) == "2 diamonds at 24 cm/s." and tab.is_visible("Round 1 of 24")
}

test "a sitting sets its own levels, whatever is clicked on the chart, and outlasts a reload" {
  set_time_limit(5m)
  tab = open_quick_game()
  tab.click("Faster")
  begin_sitting(tab)
  for at, (diamonds, speed, plays) in [
    (2, 24, "F"), (4, 16, "M"), (6, 8, "M"), (2, 28, "M"), (4, 12, "F"), (6, 4, "M"), (2, 24, "F"),
    (4, 16, "F"),
  ] {
    tab.click(cell("1 diamond at 40"))
    level = "{diamonds} diamonds at {speed} cm/s"
    expect up_next(tab) == "Round {at + 1} of 24 is next: {level}."
    expect tab.count(css(".cell.next[data-tip^='{level}']")) == 1
    play_sitting(tab, plays)
    if at == 3 { tab.reload() }
  }

  expect up_next(tab) == "Round 9 of 24 is next: 6 diamonds at 4 cm/s."
    and tab.is_visible("8 rounds")
}

test "a sitting is ended only after a yes, and the next starts over with its own forgiven drop" {
  tab = open_with_sittings(["DFFF"])
  tab.click("End this sitting")
  tab.click("Keep going")
  expect up_next(tab) == "Round 4 of 24 is next: 2 diamonds at 28 cm/s."
  end_sitting(tab)
  expect headline(tab) == "Don't blink" and chosen_level(tab) == ["3 diamonds", "12 cm/s"]
  begin_sitting(tab)
  for key in ["enter", "escape"] { tab.press(key) }

  expect up_next(tab) == "Round 1 of 24 is next: 2 diamonds at 24 cm/s."
    and news(tab).contains("forgiven")
}

test "the question goes if another tab ends the sitting, so that it can't end the next" {
  (first, second) = (open_with_sittings(["F"]), open_quick_game())
  for tab in [first, second] { tab.click("End this sitting") }

  second.click("End it")
  expect not first.is_visible("End it")
}

test "Clear forgets a finished sitting or one that's under way, even with no rounds on the chart" {
  tab = open_with_sittings([each("D", mixed_plays)])
  before = tab.stored(:local, "sittings")
  tab.click("Clear")
  expect tab.has_text(
    css("dialog"),
    "every sitting will be forgotten, even a sitting that's under way",
  )
  tab.click("Cancel")
  expect tab.stored(:local, "sittings") == before
  clear_everything(tab)
  tab.reload()
  expect tab.is_visible("Measure me") and not tab.is_visible("Clear")
}

test "a round from a sitting that has been cleared doesn't count in the next" {
  set_time_limit(120s)
  (first, second) = (open_with_sittings([""]), open_quick_game())
  first.click("Start round 1")
  clear_everything(second)
  begin_sitting(second)
  second.click("Start round 1")
  answer(first, 2, 6, 0)
  expect news(first).contains("counts only as practice") and second.is_visible("Round 1 of 24")
}

test "the help explains a sitting, its drops and its result" {
  tab = open_quick_game()
  tab.click("How to play")
  for words in ["24 rounds", "The first drop is forgiven", "last six readings", "History"] {
    expect tab.has_text(role(:dialog), words)
  }
}
