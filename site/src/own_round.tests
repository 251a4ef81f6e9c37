// Drops, reloads and tabs.
import json
import test_tabs { css, wait }
import ./dealer { Dealer }
import ./player {
  KnownDealer, answer, begin_sitting, detail, headline, news, open_quick_game, open_with_sittings,
  play_sitting, up_next, wait_for_the_stop,
}
import ./rules/helpers { diary_of, mixed_plays }

with test_tabs, Dealer = KnownDealer {}

const only_practice = "This round is no longer part of a sitting, so it counts only as practice."

fn forgiven(number: Int) -> Text {
  "Round {number} was dropped. The first drop is forgiven, so it's dealt afresh."
}

test "a stop is forgiven, and then a reload and a hidden tab each count as a miss" {
  set_time_limit(120s)
  tab = open_quick_game()
  begin_sitting(tab)
  tab.click("Start round 1")
  tab.click("Stop this round")
  expect news(tab) == forgiven(1)
  tab.click("Start round 1")
  expect detail(tab) == "2 diamonds at 24 cm/s." and Dealer.seeds.calls.size == 2

  wait_for_the_stop(tab)
  tab.reload()
  expect news(tab)
    == "Round 1 was left unanswered, or is open in another tab. Going on drops it, and it counts as a miss."
  expect up_next(tab) == "Round 2 of 24 is next: 4 diamonds at 16 cm/s."
  tab.click("Go on with the sitting")
  expect tab.is_visible("Round 2 of 24")
    and news(tab) == "Round 1 was dropped, and counts as a miss."

  wait(5s)
  tab.hide()
  tab.show()
  expect headline(tab) == "You looked away"
    and news(tab) == "Round 2 was dropped, and counts as a miss."
  expect up_next(tab) == "Round 3 of 24 is next: 6 diamonds at 8 cm/s."
  play_sitting(tab, "F")
  expect up_next(tab) == "Round 4 of 24 is next: 2 diamonds at 20 cm/s."
  expect news(tab) == "" and tab.is_visible("1 round")
  play_sitting(tab, "F")
  expect up_next(tab) == "Round 5 of 24 is next: 4 diamonds at 12 cm/s."
}

test "closing the page drops its round just once, whether it was moving or had stopped" {
  set_time_limit(120s)
  first = open_quick_game()
  begin_sitting(first)
  first.click("Start round 1")
  if each(false, true) { wait_for_the_stop(first) }
  first.close()
  second = open_quick_game()
  second.press("enter")
  expect second.is_visible("Round 1 of 24") and news(second) == forgiven(1)
}

test "a second tab drops a round only by going on, and a late answer is then only practice" {
  set_time_limit(120s)
  first = open_quick_game()
  begin_sitting(first)
  first.click("Start round 1")
  wait_for_the_stop(first)
  first.hide()
  second = open_quick_game()
  first.show()
  answer(first, 2, 6, 0)
  for tab in [first, second] {
    expect up_next(tab) == "Round 2 of 24 is next: 4 diamonds at 16 cm/s." and news(tab) == ""
  }

  first.click("Start round 2")
  wait_for_the_stop(first)
  expect news(second).ends_with("Going on drops it, and this first drop is forgiven.")
  second.click("Go on with the sitting")
  expect second.is_visible("Round 2 of 24") and news(second) == forgiven(2)
  expect first.count(css(".place")) == 0 and news(first) == only_practice
  answer(second, 4, 4, 1)
  answer(first, 4, 4, 0)
  expect headline(first) == "You found all 4" and news(first) == only_practice
  for tab in [first, second] {
    expect up_next(tab) == "Round 3 of 24 is next: 6 diamonds at 8 cm/s."
      and tab.is_visible("3 rounds")
  }

  second.close()
  play_sitting(first, "FF")
  expect up_next(first) == "Round 5 of 24 is next: 4 diamonds at 12 cm/s." and news(first) == ""
}

test "stopping a round that another tab has dropped doesn't drop that tab's round" {
  set_time_limit(120s)
  (first, second) = (open_quick_game(), open_quick_game())
  begin_sitting(first)
  for tab in [first, second] { tab.press("enter") }

  first.press("escape")
  answer(second, 2, 6, 0)
  expect up_next(first) == "Round 2 of 24 is next: 4 diamonds at 16 cm/s."
  expect news(first) == "" and news(second) == ""
}

test "a practice round stays practice when another tab begins a sitting" {
  set_time_limit(120s)
  (first, second) = (open_quick_game(), open_quick_game())
  first.click("Drop the diamonds")
  begin_sitting(second)
  answer(first, 3, 3, 0)
  expect up_next(first) == "Round 1 of 24 is next: 2 diamonds at 24 cm/s."
    and first.is_visible("1 round")
}

test "a tab that slept through another's going on still can't answer late" {
  set_time_limit(120s)
  tab = open_quick_game()
  begin_sitting(tab)
  tab.click("Start round 1")
  moved_on = json.encode(diary_of(["DM"]))
  tab.store(:local, "sittings", moved_on, is_heard: false)
  answer(tab, 2, 6, 0)
  expect tab.stored(:local, "sittings") == moved_on and news(tab) == only_practice
}

test "no run of clicks, keys and reloads near a sitting's end breaks the page or its saved sittings" {
  set_time_limit(4m)
  tab = open_with_sittings([mixed_plays, "D" + "F".repeat(22)])
  tab.set_frame_rate(10)
  tab.run_random_steps(40)
  tab.reload()
  expect tab.is_visible("History") and tab.count(css(".unreadable")) == 0
}
