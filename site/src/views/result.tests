import json
import test_tabs { BrowserTab, css, wait }
import ../dealer { Dealer }
import ../player {
  KnownDealer, answer, begin_sitting, cell, clear_everything, detail, end_sitting, headline,
  history_of, news, open_quick_game, open_with_sittings, play, play_sitting, result_shown, up_next,
  wait_for_the_stop,
}
import ../rules/diary { Diary }
import ../rules/helpers { mixed_plays }

with test_tabs, Dealer = KnownDealer {}

test "the last answer brings the result and its chart, beside that round's replay" {
  set_time_limit(120s)
  tab = open_with_sittings(["FMM FFM MFF FMM MMF MFF FMM FF"])
  expect result_shown(tab).is_empty()
  play_sitting(tab, "M")
  expect result_shown(tab) == [
    "Overall: 17 cm/s, with no drops.",
    "2 diamonds: 29 cm/s (26 to 30)",
    "4 diamonds: 15 cm/s (14 to 18)",
    "6 diamonds: 7 cm/s (6 to 10)",
  ]

  // Each cm/s is 2.5 high, going up from 125.
  expect tab.attribute(css(".own .trend"), "points") == some("75,52.5 165,87.5 255,107.5")
  expect tab.attribute(css(".own > g:first-of-type .range"), "d")
    == some("M -4 60 h 8 m -4 0 V 50 m -4 0 h 8")
  expect tab.count(css(".own .range")) == 3 and tab.count(css(".previous")) == 0

  tab.click("Replay")
  wait(1s)
  expect tab.is_visible("Pause") and tab.is_visible("Your result")
  tab.click("Next round")
  expect result_shown(tab).is_empty() and tab.count(css(".place")) == 0
}

test "full scores all through are better, and the previous sitting is drawn behind" {
  set_time_limit(120s)
  tab = open_with_sittings([mixed_plays, "F".repeat(23)])
  play_sitting(tab, "F")
  expect result_shown(tab) == [
    "Overall: 34 cm/s, with no drops.",
    "That's better than the previous sitting's 17 cm/s.",
    "2 diamonds: at least 40 cm/s (34 to 42)",
    "4 diamonds: at least 35 cm/s (26 to 42)",
    "6 diamonds: at least 28 cm/s (18 to 38)",
  ]
  expect tab.attribute(css(".previous polyline"), "points") == some("75,52.5 165,87.5 255,107.5")
}

test "misses all through are worse, and have no ranges" {
  set_time_limit(120s)
  tab = open_with_sittings([mixed_plays, "F".repeat(24), "M".repeat(23)])
  play_sitting(tab, "M")
  expect result_shown(tab) == [
    "Overall: 0 cm/s, with no drops.",
    "That's worse than the previous sitting's 34 cm/s.",
    "2 diamonds: not found",
    "4 diamonds: not found",
    "6 diamonds: not found",
  ]
  expect tab.count(css(".own .range")) == 0 and tab.count(css(".previous .range")) == 3
}

test "a stopped round that counts reads 0" {
  set_time_limit(120s)
  tab = open_with_sittings(["D FMM FFM MFF FMM MMF MFF FMM"])
  tab.click("Start round 22")
  tab.click("Stop this round")
  play_sitting(tab, "FM")
  expect result_shown(tab)[..2]
    == ["Overall: 15 cm/s, with 2 drops.", "2 diamonds: 24 cm/s (0 to 30)"]
}

test "a last round that's dropped brings the result too, and no other round is dealt" {
  set_time_limit(120s)
  tab = open_with_sittings([mixed_plays, "D FMM FFM MFF FMM MMF MFF FMM FF"])
  tab.click("Start round 24")
  if each(false, true) {
    wait_for_the_stop(tab)
    tab.reload()
    expect up_next(tab) == "There are no more rounds to deal."
    tab.click("Go on with the sitting")
  } else {
    tab.hide()
    tab.show()
  }

  expect headline(tab) == "The sitting is over"
    and news(tab) == "Round 24 was dropped, and counts as a miss."
  expect result_shown(tab)[..2] == [
    "Overall: 17 cm/s, with 2 drops.",
    "That's about the same as the previous sitting's 17 cm/s.",
  ]
}

test "a round that the screen slowed reads lower, but doesn't change the levels" {
  set_time_limit(10m)
  tab = open_with_sittings(["FMM FFM"])
  tab.click("Start round 7")

  // Three frames of a second each make the swirl 2.7 seconds late.
  wait(5s)
  tab.set_frame_rate(1)
  wait(3s)
  tab.set_frame_rate(24)
  answer(tab, 2, 8, 1)
  expect detail(tab)
    == "This screen couldn't keep up with 32 cm/s, so the round counts as 2 diamonds at 24 cm/s."
  play_sitting(tab, "FF")
  expect up_next(tab) == "Round 10 of 24 is next: 2 diamonds at 28 cm/s."
  play_sitting(tab, "FMM MMF MFF FMM FFM")
  expect result_shown(tab)[..2]
    == ["Overall: 16 cm/s, with no drops.", "2 diamonds: 27 cm/s (22 to 30)"]
}

// Whichever of a result and the words about its sitting's end the panel has.
fn traces_of_ending(tab: BrowserTab) -> List<Str> {
  phrases = ["Overall", "last round", "The sitting is over", "Its result is kept", "Round 24 was"]
  phrases.filter(words => tab.has_text(css("#panel"), words))
}

test "ending a sitting early, in either tab, doesn't bring back the previous result" {
  set_time_limit(120s)
  tab = open_with_sittings(["F".repeat(23)])
  play_sitting(tab, "F")
  expect result_shown(tab)[0] == "Overall: 34 cm/s, with no drops."
  expect traces_of_ending(tab) == ["Overall", "last round"]

  is_elsewhere = each(false, true)
  ending = if is_elsewhere { open_quick_game() } else { tab }
  begin_sitting(ending)
  if is_elsewhere { play_sitting(ending, "FM") }
  end_sitting(ending)
  expect traces_of_ending(tab).is_empty()
  expect history_of(tab) == ["1. Mar 1, 2027 at least 40 at least 35 at least 28 34 0"]
}

test "ending a sitting early doesn't bring back the words about the previous one's last drop" {
  tab = open_with_sittings(["D" + "F".repeat(23)])
  tab.click("Start round 24")
  tab.click("Stop this round")
  expect result_shown(tab)[0] == "Overall: 32 cm/s, with 2 drops."
  expect traces_of_ending(tab).size == 5

  begin_sitting(tab)
  end_sitting(tab)
  expect traces_of_ending(tab).is_empty()
  expect history_of(tab) == ["1. Mar 1, 2027 at least 40 at least 35 22 32 2"]
}

type Finish = answer | stop | hide | reload

fn finish_by(way: Finish) -> BrowserTab {
  tab = open_with_sittings(["D" + "F".repeat(23)])
  tab.click("Start round 24")
  match way {
    :answer => answer(tab, 6, 9, 0)
    :stop => tab.click("Stop this round")
    :hide => {
      tab.hide()
      tab.show()
    }
    :reload => {
      wait_for_the_stop(tab)
      tab.reload()
      tab.click("Go on with the sitting")
    }
  }

  expect tab.is_visible("Your result")
  tab
}

type Sequel = practice | sitting_here | sitting_elsewhere | sitting_unheard | old_save_restored

test "however a sitting finished, whatever sends its result from the panel does so for good" {
  set_time_limit(5m)
  (way, sequel) = (each(Finish.all), each(Sequel.all))
  tab = finish_by(way)
  saved = tab.stored(:local, "sittings") else panic("the result was saved")
  match sequel {
    :practice => {
      tab.click(css(".panel button.primary"))
      tab.click("Stop this round")
    }
    :sitting_here | :sitting_elsewhere => {
      other = if sequel == :sitting_here { tab } else { open_quick_game() }
      begin_sitting(other)
      expect traces_of_ending(tab).is_empty() and headline(tab) != "You looked away"
      end_sitting(other)
    }
    // A tab that's asleep learns only how the diary was left.
    :sitting_unheard => {
      var diary = json.decode<Diary>(saved)
      diary.begin()
      diary.abandon()
      tab.store(:local, "sittings", json.encode(diary))
    }
    :old_save_restored => {
      tab.store(:local, "sittings", "\{}")
      expect traces_of_ending(tab).is_empty()
      tab.store(:local, "sittings", saved)
    }
  }

  expect traces_of_ending(tab).is_empty() and headline(tab) != "You looked away"
  expect history_of(tab).size == 1
}

test "a result outlasts another tab's practice, but not its Clear" {
  set_time_limit(120s)
  first = open_with_sittings(["F".repeat(23)])
  play_sitting(first, "F")
  second = open_quick_game()
  second.click(cell("3 diamonds at 12 "))
  play(second, 3, 3, 0)
  expect result_shown(first)[0] == "Overall: 34 cm/s, with no drops."
  expect first.is_visible("That was the sitting's last round.") and result_shown(second).is_empty()

  clear_everything(second)
  expect traces_of_ending(first).is_empty()
  expect first.is_visible("There's nothing left to take back.")
}
