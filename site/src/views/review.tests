// In the known round of three diamonds at 12 cm/s, the diamonds end up as D, N and P.
import test_tabs { BrowserTab, becomes_true, css, wait }
import ../dealer { Dealer }
import ../player { KnownDealer, headline, open_game, play, play_picking }

with test_tabs, Dealer = KnownDealer {}

fn time_shown(tab: BrowserTab) -> Text { tab.texts(css(".transport .time"))[0] }

test "a miss lists its verdicts and encounters, and each leads to its moment" {
  set_time_limit(120s)
  tab = open_game()
  play(tab, 3, 3, 2)
  expect tab.texts(css(".verdicts li")) == ["Found: P", "Lost: D, N", "Only ice: B, M"]
  expect tab.is_visible("6 close encounters") and tab.count(css(".ticks span")) == 6
  expect tab.texts(css(".story")) == [
    "N passed 15 mm from M", "N bumped B", "N bumped B", "D bumped M beneath a napkin",
    "N passed 13 mm from B", "N passed 11 mm from B",
  ]
  expect tab.texts(css(".encounters .time"))
    == ["1.3 s", "1.5 s", "2.1 s", "2.3 s", "3.4 s", "4.5 s"]

  // The last is 4,520 ms into a film of 9,352.
  expect (tab.attribute(css(".ticks span:last-child"), "style") else "").contains("left: 48.33")
  tab.click(css(".encounters li:last-child button"))
  expect time_shown(tab) == "4.5 s" and tab.texts(css("[aria-current=true] b")) == ["6"]
}

test "the page says so when a lost diamond never met the wrong cube" {
  set_time_limit(120s)
  tab = open_game()
  play(tab, 3, 3, 1)
  expect tab.count(css(".no-encounters")) == 1 and tab.count(css(".story")) == 0
}

test "the replay plays, pauses and scrubs, and a new round puts an end to it" {
  set_time_limit(120s)
  tab = open_game()
  play(tab, 3, 3, 0)
  expect tab.texts(css(".verdicts li")) == ["Found: D, N, P"]
  expect tab.count(css(".no-encounters")) == 0 and time_shown(tab) == "9.4 s"
  tab.click("Replay")
  wait(2s)
  tab.click("Pause")
  paused_at = time_shown(tab)
  expect "1.5 s" <= paused_at <= "2.0 s"
  wait(1s)
  expect time_shown(tab) == paused_at

  tab.type("Time in the replay", "8000")
  tab.press_in("Time in the replay", "right")
  expect time_shown(tab) == "8.1 s"
  tab.click("Play")
  wait(2s)
  expect time_shown(tab) == "9.4 s" and tab.is_visible("Replay")

  tab.click("Replay")
  tab.click("Next round")
  expect headline(tab) == "Watch for the glint" and not tab.is_visible("Pause")
}

test "the left arrow pauses the replay a tenth of a second earlier, and stops at its start" {
  set_time_limit(120s)
  tab = open_game()
  play(tab, 3, 3, 0)
  tab.click("Replay")
  expect becomes_true(1s, () => time_shown(tab) == "0.2 s")
  for time in ["0.1 s", "0.0 s", "0.0 s"] {
    tab.press_in("Time in the replay", "left")
    wait(500ms)
    expect time_shown(tab) == time and tab.is_visible("Play")
  }
}

test "a replay goes on from where it was when its tab was hidden" {
  set_time_limit(120s)
  tab = open_game()
  play_picking(tab, "B M P")
  tab.click("Replay")
  wait(1s)
  tab.hide()
  wait(30s)
  tab.show()
  wait(200ms)
  expect "0.9 s" <= time_shown(tab) <= "1.2 s" and tab.is_visible("Pause")
  wait(1s)
  expect "1.3 s" <= time_shown(tab) <= "2.2 s"
}

fn heading(tab: BrowserTab) -> Text { tab.texts(css(".panel h3"))[0] }
fn followed(tab: BrowserTab) -> List<Text> { tab.texts(css(".follow [aria-pressed=true]")) }
fn numbers(tab: BrowserTab) -> Text { tab.texts(css(".encounters b")).join(" ") }

test "following a diamond leaves only its rows and ticks, with the numbers that they had" {
  set_time_limit(120s)
  tab = open_game()
  play_picking(tab, "B M P")
  expect tab.texts(css(".follow button")) == ["All", "D", "N"] and followed(tab) == ["All"]

  tab.click("Follow N")
  expect heading(tab) == "5 of 6 close encounters" and followed(tab) == ["N"]
  expect numbers(tab) == "1 2 3 5 6" and tab.count(css(".ticks span")) == 5

  tab.click("Follow D")
  expect heading(tab) == "1 of 6 close encounters" and numbers(tab) == "4"
  expect tab.texts(css(".story")) == ["D bumped M beneath a napkin"]
  expect tab.texts(css(".encounters .time")) == ["2.3 s"]
  expect (tab.attribute(css(".ticks span"), "style") else "").contains("left: 24.")
  tab.click(css(".encounters button"))
  expect time_shown(tab) == "2.3 s"

  tab.click("Follow all")
  expect heading(tab) == "6 close encounters" and numbers(tab) == "1 2 3 4 5 6"
}

test "a diamond can be followed by finger, by its button's keys, or by typing its letter" {
  set_time_limit(120s)
  tab = open_game()
  play_picking(tab, "B M P")
  tab.tap("Follow N")
  expect followed(tab) == ["N"]
  tab.press_in("Follow D", "enter")
  expect followed(tab) == ["D"]
  tab.press_in("Follow all", "space")
  expect followed(tab) == ["All"]

  // P was found, and B is only ice.
  for (key, chosen) in [("n", "N"), ("p", "N"), ("b", "N"), ("shift+d", "D"), ("d", "All")] {
    tab.press(key)
    expect followed(tab) == [chosen]
  }
}

test "the page says so when the followed diamond had no encounter, and stays paused" {
  set_time_limit(120s)
  tab = open_game()
  play_picking(tab, "B C P")
  tab.type("Time in the replay", "3000")
  tab.click("Follow D")
  wait(1s)
  expect tab.is_visible("D had no close encounter with a cube that you picked.")
  expect heading(tab) == "0 of 4 close encounters" and tab.count(css(".story, .ticks span")) == 0
  expect time_shown(tab) == "3.0 s" and tab.is_visible("Play")
  tab.click("Follow N")
  expect heading(tab) == "4 of 4 close encounters" and tab.count(css(".no-encounters")) == 0
}

test "there's no choice of a diamond unless two were lost" {
  set_time_limit(120s)
  (letters, choices) = each(("D N P", 0), ("B D P", 0), ("B C P", 3))
  tab = open_game()
  play_picking(tab, letters)
  expect tab.count(css(".follow button")) == choices
}

test "a crowded replay opens on one diamond, whatever the last replay followed" {
  set_time_limit(120s)
  tab = open_game()
  play_picking(tab, "A B M")
  expect followed(tab) == ["D"] and heading(tab) == "5 of 13 close encounters"
  tab.click("Faster")
  play_picking(tab, "A B F")
  expect followed(tab) == ["All"] and heading(tab) == "12 close encounters"
}

test "slow motion starts on, and stays as it's set until the page is reloaded" {
  set_time_limit(120s)
  tab = open_game()
  play_picking(tab, "B M P")
  expect tab.is_checked("Slow motion")
  tab.click("Slow motion")
  tab.click("Faster")
  play_picking(tab, "B M P")
  expect not tab.is_checked("Slow motion")
  tab.reload()
  play_picking(tab, "B M P")
  expect tab.is_checked("Slow motion")
}

test "neither control moves the replay, starts it or stops it, or changes the score" {
  set_time_limit(120s)
  tab = open_game()
  play_picking(tab, "B M P")
  logbook = tab.stored(:local, "logbook")
  controls = ["Follow N", "Slow motion", "Follow D", "Slow motion", "Follow all"]
  tab.type("Time in the replay", "1300")
  for button in ["Play", "Pause"] {
    before = tab.value("Time in the replay")
    for control in controls {
      tab.click(control)
      expect tab.value("Time in the replay") == before and tab.is_visible(button)
    }

    tab.click(button)
    wait(500ms)
  }

  expect headline(tab) == "You found 1 of 3" and tab.is_visible("1 round")
  expect logbook is not none and tab.stored(:local, "logbook") == logbook
}

test "the switch takes effect while the replay plays" {
  set_time_limit(120s)
  tab = open_game()
  play_picking(tab, "B M P")

  // From here to 2.5 s, an encounter is nearly always at hand.
  tab.type("Time in the replay", "1100")
  tab.click("Play")
  wait(1100ms)
  expect time_shown(tab) == "1.6 s"
  tab.click("Slow motion")
  wait(1s)
  expect time_shown(tab) == "2.6 s"
}

// Whether the list shows the whole of this row, counting from 1.
fn is_in_view(tab: BrowserTab, place: Int) -> Bool {
  list = tab.bounding_box(css(".encounters"))
  row = tab.bounding_box(css(".encounters li:nth-child({place})"))
  row.y > list.y - 1.0 and row.y + row.height < list.y + list.height + 1.0
}

test "the list keeps up with the replay, and leaves the page and the focus alone" {
  set_time_limit(120s)
  tab = open_game()
  play_picking(tab, "B M P")

  // The list is then partly below the window, where showing a row could scroll the page.
  (width, height) = each((900, 380), (360, 560))
  tab.resize(width, height)
  expect is_in_view(tab, 1) and not is_in_view(tab, 6)
  tab.click("Replay")
  top = tab.bounding_box(css(".panel h2")).y
  for (time, place) in [("2.4 s", 4), ("3.5 s", 5), ("4.6 s", 6)] {
    expect not is_in_view(tab, place)
    expect becomes_true(5s, () => time_shown(tab) >= time)
    expect is_in_view(tab, place)
  }

  expect tab.bounding_box(css(".panel h2")).y == top and tab.is_focused("Pause")
  expect tab.bounding_box(css(".encounters li:last-child")).y > F64(height)

  wait(6s)
  tab.click("Replay")
  wait(300ms)
  expect is_in_view(tab, 1)
}

test "a replay of 112 encounters opens on 20, and its list can be played to the last" {
  set_time_limit(120s)
  tab = open_game()
  for _ in 0..3 { tab.click("More diamonds") }
  for _ in 0..7 { tab.click("Faster") }

  tab.set_frame_rate(24)
  play_picking(tab, "B C E F K N")
  tab.set_frame_rate(10)
  expect followed(tab) == ["A"] and heading(tab) == "20 of 112 close encounters"
  tab.click("Follow J")
  expect heading(tab) == "13 of 112 close encounters"

  tab.click("Follow all")
  tab.click("Slow motion")
  expect is_in_view(tab, 1)
  tab.click("Replay")
  wait(9s)
  expect tab.is_visible("Pause")
  wait(400ms)
  expect tab.is_visible("Replay") and time_shown(tab) == "9.2 s"
  expect is_in_view(tab, 112) and numbers(tab).ends_with(" 111 112")

  tab.click("Follow J")
  expect is_in_view(tab, 13) and not is_in_view(tab, 1)
}

test "the buttons stay under the pointer as the list grows and shrinks" {
  set_time_limit(120s)
  tab = open_game()
  play_picking(tab, "B M P")

  // There's one window for each of the page's layouts.
  for (width, height) in [(900, 600), (1440, 800), (360, 740)] {
    tab.resize(width, height)
    tab.click("Follow all")
    before = tab.bounding_box("Follow D")
    tab.click("Follow D")
    expect tab.bounding_box("Follow D") == before and not tab.overflows_horizontally(css("html"))
  }
}
