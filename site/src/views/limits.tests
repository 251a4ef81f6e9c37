import test_tabs { css, role }
import ../dealer { Dealer }
import ../player {
  KnownDealer, cell, chosen_level, clear_everything, detail, open_game, open_with_rounds, play,
  play_picking, reason, upshot_of, wait_for_the_stop,
}

with test_tabs, Dealer = KnownDealer {}

test "an empty chart has no marks, and nothing to clear" {
  tab = open_game()
  expect upshot_of(tab) == "How many can you follow, and how fast? Each round adds a mark."
  expect tab.count(css(".cell path, .frontier")) == 0 and not tab.is_visible("Clear")
}

test "the chart marks each level that was played, and joins the limits" {
  tab = open_with_rounds([
    (5, 2, 5), (2, 6, 2), (2, 7, 1), (3, 4, 3), (3, 4, 0), (3, 5, 3), (3, 5, 2), (3, 5, 1),
    (6, 1, 4),
  ])
  expect upshot_of(tab) == "You can follow 2 diamonds at 24 cm/s, or 5 at 8 cm/s."
    and tab.is_visible("9 rounds")
  expect tab.is_visible(
    role(
      :img,
      "A chart of your limits: 2 diamonds at 24 cm/s, 3 diamonds at 16 cm/s, 5 diamonds at 8 cm/s",
    )
  )
  expect tab.texts(css(".tally")) == ["1/2", "1/3"]
  expect tab.count(css(".cell .held")) == 3 and tab.count(css(".cell .missed")) == 3
  expect tab.count(css("[data-tip='3 diamonds at 20 cm/s: all found in 1 of 3 rounds'] .missed"))
    == 1

  // Columns are 45 wide, starting from 30, and rows are 20 high, going up from 218.
  expect tab.attribute(css(".frontier"), "points") == some("97.5,108 142.5,148 232.5,188")
  expect tab.attribute(cell("2 diamonds at 24"), "transform") == some("translate(97.5 108)")
  expect tab.attribute(css(".count", text: "2"), "x") == some("97.5")
  expect tab.attribute(css(".speed", text: "24"), "y") == some("112")
}

test "rounds are charted once each, steer the next level, and outlast a reload" {
  set_time_limit(120s)
  tab = open_game()
  tab.click("Drop the diamonds")
  tab.click("Stop this round")
  play(tab, 3, 3, 0)
  expect upshot_of(tab) == "You can follow 3 diamonds at 12 cm/s." and tab.is_visible("1 round")
  expect chosen_level(tab) == ["3 diamonds", "16 cm/s"] and reason(tab) == "Next, a little faster."
  play(tab, 3, 4, 1)
  tab.reload()
  expect tab.is_visible("2 rounds") and chosen_level(tab) == ["4 diamonds", "8 cm/s"]
  expect tab.count(css("[data-tip^='3 diamonds at 16'] .missed")) == 1
}

test "a round that a slow screen held back is charted at the speed that was shown" {
  set_time_limit(120s)
  tab = open_game()
  tab.click(cell("3 diamonds at 40 "))

  // At ten frames a second, these pieces cover about 22 cm in a second.
  play(tab, 3, 10, 0)
  expect upshot_of(tab) == "You can follow 3 diamonds at 24 cm/s."
  expect detail(tab)
    == "This screen couldn't keep up with 40 cm/s, so the round counts as 3 diamonds at 24 cm/s."
  tab.reload()
  expect tab.count(css("[data-tip^='3 diamonds at 24'] .held")) == 1
  expect tab.count(css(".cell path")) == 1
}

test "a cell of the chart chooses the level, for one round" {
  set_time_limit(120s)
  tab = open_game()
  tab.click(cell("6 diamonds at 8 "))
  expect chosen_level(tab) == ["6 diamonds", "8 cm/s"]
    and reason(tab) == "Next, a level of your own."
  expect tab.attribute(css(".cell.next"), "data-tip") == some("6 diamonds at 8 cm/s: not tried")
  play(tab, 6, 2, 2)
  expect chosen_level(tab) == ["6 diamonds", "4 cm/s"] and reason(tab) == "Next, a little slower."
  expect upshot_of(tab) == "No limit yet. Try a slower tray, or fewer diamonds."
}

test "the chart is cleared only after asking" {
  tab = open_with_rounds([(5, 2, 5)])
  tab.click("Clear")
  tab.click("Cancel")
  expect tab.is_visible("1 round")
  clear_everything(tab)
  tab.reload()
  expect tab.count(css(".cell path")) == 0 and chosen_level(tab) == ["3 diamonds", "12 cm/s"]
}

test "rounds that overlap in two tabs are both kept" {
  set_time_limit(120s)
  (first, second) = (open_game(), open_game())
  for tab in [first, second] { tab.click("Drop the diamonds") }
  for tab in [first, second] {
    wait_for_the_stop(tab)
    for letter in ["D", "N", "P"] { tab.click("Piece {letter}") }
  }

  for tab in [first, second] { tab.click("Check my picks") }
  for tab in [first, second] { expect tab.texts(css(".tally")) == ["2/2"] }
}

test "at 1280 by 800, the whole chart and the next round's button are in view after a miss" {
  set_time_limit(120s)
  tab = open_game()
  play_picking(tab, "B M P")
  tab.resize(1280, 800)
  for part in [css("#limits h2"), css("#limits > svg"), css("#limits .key"), "Next round"] {
    box = tab.bounding_box(part)
    expect box.y >= 0.0 and box.y + box.height <= 800.0
  }
}
