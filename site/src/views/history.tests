import json
import test_tabs { css }
import ../dealer { Dealer }
import ../player {
  KnownDealer, begin_sitting, cell, clear_everything, end_sitting, history_of, open_game,
  open_quick_game, open_with_sittings, play, play_sitting, result_shown, up_next,
}
import ../rules/helpers { diary_of, mixed_plays }

with test_tabs, Dealer = KnownDealer {}

test "a whole sitting stays in the history through practice, reloads and an ended one, until Clear" {
  set_time_limit(10m)
  tab = open_quick_game()
  begin_sitting(tab)
  play_sitting(tab, mixed_plays)
  (shown, listed) = (result_shown(tab), history_of(tab))
  expect shown[0] == "Overall: 17 cm/s, with no drops."
    and listed == ["1. Mar 1, 2027 29 15 7 17 0"]

  begin_sitting(tab)
  expect result_shown(tab).is_empty()
  play_sitting(tab, "FFF")
  tab.click("End this sitting")
  tab.click("Keep going")
  expect up_next(tab).starts_with("Round 4 of 24") and history_of(tab) == listed
  end_sitting(tab)
  expect result_shown(tab).is_empty() and history_of(tab) == listed and tab.is_visible("27 rounds")

  tab.click(cell("2 diamonds at 40"))
  play(tab, 2, 10, 0)
  tab.reload()
  expect history_of(tab) == listed
  tab.click("History")
  expect result_shown(tab) == shown
  tab.press("escape")

  begin_sitting(tab)
  expect up_next(tab) == "Round 1 of 24 is next: 2 diamonds at 24 cm/s."
  clear_everything(tab)
  tab.reload()
  expect history_of(tab).is_empty()
    and tab.count(css(".cell path")) == 0
    and tab.is_visible("Measure me")
}

test "the history lists the newest first, charts the overall, and shows the result that's chosen" {
  tab = open_with_sittings(["D" + mixed_plays, "F".repeat(24), "M".repeat(24), "FF"])
  expect history_of(tab) == [
    "3. Feb 3, 2027 not found not found not found 0 0",
    "2. Feb 2, 2027 at least 40 at least 35 at least 28 34 0",
    "1. Feb 1, 2027 29 15 7 17 1",
  ]

  tab.press_in("History", "enter")
  expect not tab.overflows_horizontally(css(".sittings"))
  expect tab.attribute(css("#trend .trend"), "points") == some("75,82.5 165,40 255,125")
  expect result_shown(tab)[0] == "Overall: 0 cm/s, with no drops."
  tab.press_in("2. Feb 2, 2027", "enter")
  expect result_shown(tab)[1] == "That's better than the previous sitting's 17 cm/s."
  tab.click("1. Feb 1, 2027")
  expect result_shown(tab)[..2]
    == ["Overall: 17 cm/s, with 1 drop.", "2 diamonds: 29 cm/s (26 to 30)"]

  tab.press("escape")
  tab.click("Start round 3")
  expect not tab.is_visible("History") and not tab.is_visible("End this sitting")
}

test "the chart of the overall has a dot for each sitting, and at most eight numbers along its foot" {
  (sittings, numbers) = each((8, "1 2 3 4 5 6 7 8"), (9, "2 4 6 8"), (17, "3 6 9 12 15"))
  tab = open_with_sittings(List.filled(sittings, mixed_plays))
  tab.click("History")
  expect tab.count(css("#trend circle")) == sittings
  expect tab.texts(css("#trend .count:not(.unit)")).join(" ") == numbers
}

test "the numbers along the foot move with their dots when another tab finishes a sitting" {
  tab = open_with_sittings([mixed_plays, mixed_plays])
  tab.click("History")
  expect tab.attribute(css("#trend .count", text: "1"), "x") == some("97.5")
  tab.store(:local, "sittings", json.encode(diary_of([mixed_plays, mixed_plays, mixed_plays])))
  expect tab.attribute(css("#trend .count", text: "1"), "x") == some("75")
}

test "a finger can use a sitting and the history on a small phone, whose own date is shown" {
  set_time_limit(120s)
  tab = open_game(width: 360, height: 640, has_touch: true, time_zone: "Pacific/Auckland")
  tab.store(:local, "sittings", json.encode(diary_of([mixed_plays, "F".repeat(24)])))
  tab.reload()
  for control in [
    "Measure me", "Begin", "Start round 1", "Stop this round", "History", "1. Feb 2, 2027",
  ] {
    tab.tap(control)
    expect not tab.overflows_horizontally(css("html, dialog, .sittings"))
  }

  chosen = tab.bounding_box(css(".result"))
  expect result_shown(tab)[0] == "Overall: 17 cm/s, with no drops."
  expect chosen.y >= 0.0 and chosen.y + chosen.height <= 640.0
}

test "at 390 by 800, the list has an edge between its last row and the result" {
  tab = open_with_sittings([mixed_plays, mixed_plays, mixed_plays])
  tab.resize(390, 800)
  tab.click("History")
  tab.scroll_by(css(".sittings"), 0.0, 1000.0)

  // A test can't see a border, but it can see the room that one takes.
  list = tab.bounding_box(css(".sittings"))
  rows = tab.bounding_box(css(".sittings table"))
  expect rows.x == list.x + 1.0 and (list.y + list.height - rows.y - rows.height).round() == 1.0
  expect list.y + list.height < tab.bounding_box(css("#chosen-sitting")).y
  expect not tab.overflows_horizontally(css("html, dialog, .sittings"))
}
