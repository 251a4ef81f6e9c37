import json
import test_tabs { BoundingBox, BrowserTab, css, role, wait }
import ../dealer { Dealer }
import ../player {
  KnownDealer, answer, begin_sitting, cell, chosen_level, clear_everything, detail, end_sitting,
  has_save_notice, headline, news, open_game, open_quick_game, open_with_sittings, play,
  play_picking, play_sitting, reason, up_next, upshot_of, wait_for_the_stop,
}
import ../rules/helpers { logbook_of, mixed_plays }

with test_tabs, Dealer = KnownDealer {}

const taken_back = "This round was taken back."
const nothing_left = "There's nothing left to take back."
const not_in_a_sitting = "A sitting's round can't be taken back."
const empty_chart = "How many can you follow, and how fast? Each round adds a mark."

fn offer(tab: BrowserTab) -> Text { tab.texts(css(".take-back")).join(" ") }
fn rounds(tab: BrowserTab) -> Text { tab.texts(css(".rounds")).join(" ") }

// The marked cells, from the fewest diamonds and the slowest.
fn marks(tab: BrowserTab) -> List<Text> {
  List.filled_by(tab.count(css(".cell:has(path)")), at => {
    tab.attribute(css(":nth-child({at + 1} of .cell:has(path))"), "data-tip") else "no tip"
  })
}

test "a round that's taken back leaves the chart, and its score stays on show" {
  set_time_limit(120s)
  tab = open_game()
  play(tab, 3, 3, 0)
  expect offer(tab) == "Take it back" and rounds(tab) == "1 round"
  tab.click("Take it back")
  expect rounds(tab) == "" and marks(tab).is_empty() and upshot_of(tab) == empty_chart
  expect chosen_level(tab) == ["3 diamonds", "12 cm/s"]
  expect headline(tab) == "You found all 3" and offer(tab) == taken_back

  tab.click("Faster")
  expect chosen_level(tab) == ["3 diamonds", "16 cm/s"]
    and reason(tab) == "Next, a level of your own."
}

test "the level is offered again, for a new deal" {
  set_time_limit(120s)
  tab = open_game()
  play(tab, 3, 3, 0)
  play(tab, 3, 4, 1)
  expect chosen_level(tab) == ["4 diamonds", "8 cm/s"]
  tab.click("Take it back")
  expect rounds(tab) == "1 round"
    and marks(tab) == ["3 diamonds at 12 cm/s: all found in 1 of 1 round"]
  expect chosen_level(tab) == ["3 diamonds", "16 cm/s"]
    and reason(tab) == "Next, the same level again."

  play(tab, 3, 4, 0)
  expect Dealer.seeds.calls.size == 3 and offer(tab) == "Take it back"
  expect rounds(tab) == "2 rounds" and upshot_of(tab) == "You can follow 3 diamonds at 16 cm/s."
  expect chosen_level(tab) == ["3 diamonds", "20 cm/s"]
}

test "a lucky limit goes, and after a reload the suggestion comes from the rounds that remain" {
  set_time_limit(120s)
  tab = open_quick_game()
  play(tab, 3, 3, 0)
  tab.click(cell("1 diamond at 40 "))
  play(tab, 1, 10, 0)
  expect upshot_of(tab) == "You can follow 1 diamond at 40 cm/s, or 3 at 12 cm/s."
  tab.click("Take it back")
  expect upshot_of(tab) == "You can follow 3 diamonds at 12 cm/s."
  expect chosen_level(tab) == ["1 diamond", "40 cm/s"]
  tab.reload()
  expect rounds(tab) == "1 round" and chosen_level(tab) == ["3 diamonds", "16 cm/s"]
  expect offer(tab) == ""
}

test "a double click takes back one round, and starts none" {
  set_time_limit(120s)
  tab = open_quick_game()
  for mistakes in [0, 1, 1] {
    tab.click(cell("2 diamonds at 20 "))
    play(tab, 2, 5, mistakes)
  }

  expect upshot_of(tab) == "No limit yet. Try a slower tray, or fewer diamonds."
  tab.double_click("Take it back")
  expect rounds(tab) == "2 rounds" and upshot_of(tab) == "You can follow 2 diamonds at 20 cm/s."
  expect headline(tab) == "You found 1 of 2" and chosen_level(tab) == ["2 diamonds", "20 cm/s"]
}

test "a slowed round's mark goes, and the speed that was set is offered" {
  set_time_limit(120s)
  tab = open_game()
  tab.click(cell("2 diamonds at 40 "))
  play(tab, 2, 10, 0)
  expect marks(tab) == ["2 diamonds at 24 cm/s: all found in 1 of 1 round"]
  tab.click("Take it back")
  expect marks(tab).is_empty() and chosen_level(tab) == ["2 diamonds", "40 cm/s"]
  expect detail(tab)
    == "This screen couldn't keep up with 40 cm/s, so the round counted as 2 diamonds at 24 cm/s."
}

test "a replay carries on, with the same diamond and encounters" {
  set_time_limit(120s)
  tab = open_game()
  play_picking(tab, "A B M")
  tab.click("Follow N")
  tab.click("Slow motion")
  tab.click("Replay")
  wait(2s)
  review = css(".verdicts, .follow [aria-pressed=true], .panel h3, .encounters li")
  (shown, time) = (tab.texts(review), tab.value("Time in the replay").to_int() else panic("a time"))
  expect shown[..2] == ["Lost: D, N, P Only ice: A, B, M", "N"] and time > 0

  tab.click("Take it back")
  expect tab.value("Time in the replay") == "{time}" and rounds(tab) == ""
  wait(1s)
  expect tab.value("Time in the replay") == "{time + 1000}" and tab.texts(review) == shown
}

test "starting another round or reloading ends the offer, and the round stays" {
  set_time_limit(120s)
  tab = open_game()
  play(tab, 3, 3, 0)
  if each(false, true) {
    tab.reload()
  } else {
    tab.click("Next round")
    expect offer(tab) == ""
    tab.click("Stop this round")
  }

  expect offer(tab) == "" and rounds(tab) == "1 round"
}

test "a round that counts in a sitting can't be taken back, and the next in practice can" {
  set_time_limit(120s)
  tab = open_with_sittings([mixed_plays[..mixed_plays.size - 2]])
  for _ in 0..2 {
    play_sitting(tab, "F")
    expect offer(tab) == not_in_a_sitting
  }

  expect tab.is_visible("Your result")
  tab.click(cell("3 diamonds at 12 "))
  play(tab, 3, 3, 0)
  tab.click("Take it back")
  expect rounds(tab) == "2 rounds"
}

test "each tab takes back its own round, whatever the other has played since" {
  set_time_limit(120s)
  (first, second) = (open_game(), open_game())
  play(first, 3, 3, 0)
  play(second, 3, 4, 1)
  first.click("Take it back")
  for tab in [first, second] {
    expect rounds(tab) == "1 round" and upshot_of(tab).starts_with("No limit yet.")
    expect marks(tab) == ["3 diamonds at 16 cm/s: all found in 0 of 1 round"]
  }

  second.click("Take it back")
  for tab in [first, second] {
    expect upshot_of(tab) == empty_chart and offer(tab) == taken_back
  }
}

test "a round that another tab has cleared isn't mistaken for its twin" {
  set_time_limit(120s)
  (first, second) = (open_game(), open_game())
  play(first, 3, 3, 0)
  clear_everything(second)
  play(second, 3, 3, 0)
  expect offer(first) == nothing_left and offer(second) == "Take it back"
  for tab in [first, second] {
    expect rounds(tab) == "1 round" and upshot_of(tab) == "You can follow 3 diamonds at 12 cm/s."
  }
}

test "a tab that slept through a Clear and a twin round takes nothing back" {
  set_time_limit(120s)
  tab = open_game()
  play(tab, 3, 3, 0)
  twin = `{"scores":[{"level":{"diamonds":3,"speed":3},"found":3,"id":"another tab's"}]}`
  tab.store(:local, "logbook", twin, is_heard: false)
  tab.click("Take it back")
  expect offer(tab) == nothing_left and rounds(tab) == "1 round"
  expect tab.stored(:local, "logbook") == twin
}

test "rounds that were saved without ids open, and are left just as they were" {
  set_time_limit(120s)
  tab = open_game()
  tab.store(
    :local,
    "logbook",
    `{"scores":[{"level":{"diamonds":3,"speed":3},"found":3},`
      + `{"level":{"diamonds":3,"speed":2},"found":3}]}`,
  )
  tab.reload()
  expect rounds(tab) == "2 rounds" and offer(tab) == ""
  play(tab, 3, 3, 0)
  tab.click("Take it back")
  expect tab.stored(:local, "logbook") == json.encode(logbook_of([(3, 3, 3), (3, 2, 3)]))
}

test "if the browser won't save, the round is taken back until a reload" {
  set_time_limit(120s)
  was_saved = each(false, true)
  tab = open_game()
  tab.set_storage_full(not was_saved)
  play(tab, 3, 3, 0)
  tab.set_storage_full(true)
  tab.click("Take it back")
  expect offer(tab) == taken_back and rounds(tab) == ""
  expect has_save_notice(tab)
  tab.reload()
  expect rounds(tab) == if was_saved { "1 round" } else { "" }
}

test "a double click on Check my picks doesn't take the round back" {
  set_time_limit(120s)
  tab = open_game()
  tab.click(cell("1 diamond at 40 "))
  tab.click("Drop the diamonds")
  wait_for_the_stop(tab)
  tab.press("a")

  // A slowed round's longer words push the one button down to where the other was.
  tab.resize(1280, 960)
  check = tab.bounding_box("Check my picks")
  tab.point_at("Check my picks", 40.0, 3.0)
  tab.double_click("Check my picks")
  expect rounds(tab) == "1 round"
  pointer = BoundingBox { x: check.x + 40.0, y: check.y + 3.0, width: 1.0, height: 1.0 }
  expect tab.bounding_box("Take it back").overlaps(pointer)
}

test "the keyboard can take a round back, and then go on" {
  set_time_limit(120s)
  tab = open_game()
  play(tab, 3, 3, 0)
  tab.press_in("Take it back", each("enter", "space"))
  expect offer(tab) == taken_back and rounds(tab) == ""
  tab.press("enter")
  expect headline(tab) == "Watch for the glint" and detail(tab) == "3 diamonds at 12 cm/s."
}

test "a finger or a pointer can take a round back, and no control slides into the button's place" {
  set_time_limit(120s)
  (width, height, has_touch) = each((360, 640, true), (900, 600, false), (1280, 800, false))
  tab = open_game(width: width, height: height, has_touch: has_touch)
  play(tab, 3, 3, 1)
  tab.hover("Take it back")
  controls = css(".take-back, .transport")
  before = tab.bounding_boxes(controls)
  if has_touch { tab.tap("Take it back") } else { tab.click("Take it back") }
  expect offer(tab) == taken_back and tab.bounding_boxes(controls) == before
  expect not tab.overflows_horizontally(css("html"))
}

test "a sitting's round stays counted when another tab finishes the sitting" {
  set_time_limit(120s)
  first = open_with_sittings([mixed_plays[..mixed_plays.size - 2]])
  play_sitting(first, "F")
  second = open_quick_game()
  play_sitting(second, "M")
  expect first.is_visible("Measure me") and offer(first) == not_in_a_sitting
}

test "once a sitting is ended early, in either tab, the round on the tray can be taken back" {
  set_time_limit(120s)
  (first, second) = (open_with_sittings([mixed_plays, "F"]), open_quick_game())
  play_sitting(first, "M")
  ending = if each(false, true) { first } else { second }
  ending.click("End this sitting")
  expect offer(first) == not_in_a_sitting
  ending.click("End it")
  expect offer(first) == "Take it back"

  // The next sitting has no hold on it.
  begin_sitting(ending)
  sittings = first.stored(:local, "sittings")
  first.click("Take it back")
  expect rounds(second) == "" and first.stored(:local, "sittings") == sittings
}

test "a late answer can be taken back, and its drop stands" {
  set_time_limit(120s)
  (first, second) = (open_with_sittings(["D"]), open_quick_game())
  for tab in [first, second] { tab.press("enter") }

  answer(second, 4, 4, 0)
  answer(first, 2, 6, 0)
  sittings = first.stored(:local, "sittings")
  first.click("Take it back")
  expect marks(second) == ["4 diamonds at 16 cm/s: all found in 1 of 1 round"]
  expect news(first) == "This round is no longer part of a sitting, so it counted only as practice."
  expect up_next(first) == "Round 3 of 24 is next: 6 diamonds at 8 cm/s."
  expect first.stored(:local, "sittings") == sittings
}

test "a practice round can be taken back after a sitting begins, whose level stays on offer" {
  set_time_limit(120s)
  tab = open_game()
  tab.click(cell("1 diamond at 8 "))
  play(tab, 1, 2, 0)
  begin_sitting(tab)
  tab.click("Take it back")
  expect rounds(tab) == "" and up_next(tab) == "Round 1 of 24 is next: 2 diamonds at 24 cm/s."
  expect tab.attribute(css(".cell.next"), "data-tip") == some("2 diamonds at 24 cm/s: not tried")
  end_sitting(tab)
  expect chosen_level(tab) == ["1 diamond", "8 cm/s"]
}

test "the help explains taking a round back" {
  tab = open_game()
  tab.click("How to play")
  for words in ["press Take it back", "no redo", "in a sitting can't be taken back"] {
    expect tab.has_text(role(:dialog), words)
  }
}
