// What the page tests share: a dealer whose luck is known, and the ways to open, play and read the
// page.
import json
import test_tabs { BoundingBox, BrowserTab, TestColor, becomes_true, css, open_blank_tab }
import ./dealer { Dealer }
import ./rules/cues { Cue }
import ./rules/film { Frame }
import ./rules/helpers { cubes_of, diamonds_of, diary_of, logbook_of, stopped_round }
import ./rules/letters { letter_of }
import ./rules/round { Round, Seeds }
import ./rules/spot { Spot }
import ./speaker { Speaker }

// Every round that this deals is the one that `stopped_round` gives for its level.
pub data KnownDealer {}

pub KnownDealer is Dealer {
  fn seeds(self) -> Seeds { Seeds { swirl: 1, diamonds: 1 } }
}

pub data SilentSpeaker {}

pub SilentSpeaker is Speaker {
  fn wake(self) {}
  fn play(self, _cue: Cue) {}
}

// Ten frames a second is the fewest at which the game keeps to real time, and then only up to
// 16 cm/s.
pub fn open_game(
  width: Int = 900,
  height: Int = 600,
  has_touch: Bool = false,
  time_zone: Str? = none,
) -> BrowserTab {
  tab = open_blank_tab()
  if has_touch { tab.add_touch_screen() }
  if time_zone is some(zone) { tab.set_time_zone(zone) }
  tab.resize(width, height)
  tab.visit("/")
  tab.set_frame_rate(10)
  tab
}

// At 24 frames a second, the game keeps to real time at every speed.
pub fn open_quick_game() -> BrowserTab {
  tab = open_game()
  tab.set_frame_rate(24)
  tab
}

// Each sitting is given as it is for `diary_of`.
pub fn open_with_sittings(sittings: List<Text>) -> BrowserTab {
  tab = open_quick_game()
  tab.store(:local, "sittings", json.encode(diary_of(sittings)))
  tab
}

// Each round is given as it is for `logbook_of`.
pub fn open_with_rounds(rounds: [(Int, Int, Int)]) -> BrowserTab {
  tab = open_game()
  tab.store(:local, "logbook", json.encode(logbook_of(rounds)))
  tab
}

pub fn headline(tab: BrowserTab) -> Text { tab.texts(css(".panel [role=status] h2"))[0] }
pub fn detail(tab: BrowserTab) -> Text { tab.texts(css(".panel [role=status] p"))[0] }
pub fn chosen_level(tab: BrowserTab) -> List<Text> { tab.texts(css("output")) }
pub fn reason(tab: BrowserTab) -> Text { tab.texts(css(".reason"))[0] }
pub fn upshot_of(tab: BrowserTab) -> Text { tab.texts(css(".upshot"))[0] }
pub fn cell(tip: Str) -> Text { css(".cell[data-tip^='{tip}']") }
pub fn picks(tab: BrowserTab) -> List<Text> { tab.texts(css(".piece[aria-pressed=true]")) }
pub fn tray_of(tab: BrowserTab) -> BoundingBox { tab.bounding_box(css("#stage")) }

pub fn has_save_notice(tab: BrowserTab) -> Bool {
  tab.count(css("#panel [role=alert]"), showing: "Your changes couldn't be saved on this device.")
    == 1
}

// The color at a spot, or this many millimeters to the right of it and below it.
pub fn color_at(tab: BrowserTab, spot: Spot, right: F64 = 0.0, down: F64 = 0.0) -> TestColor {
  scale = tab.bounding_box(css("#tray")).width / 560.0
  point = spot.in_mm()
  tab.color_at(css("#tray"), (280.0 + point.x + right) * scale, (280.0 + point.y + down) * scale)
}

// A diamond's middle is nearly white, a cube's is mid blue, and the tray is dark.
pub fn thing_at(tab: BrowserTab, spot: Spot) -> Text {
  red = color_at(tab, spot, right: 1.0, down: 3.0).r
  if red > 220 { "diamond" } else if red > 90 { "cube" } else { "tray" }
}

pub fn things_in(tab: BrowserTab, frame: Frame) -> List<Text> {
  frame.layout.spots.map(spot => thing_at(tab, spot))
}

pub fn truth_of(round: Round) -> List<Text> {
  List.filled_by(16, piece => if diamonds_of(round).has(piece) { "diamond" } else { "cube" })
}

pub fn wait_for_the_stop(tab: BrowserTab) {
  expect becomes_true(20s, () => tab.is_visible("Check my picks"))
}

pub fn button_for(round: Round, piece: Int) -> Text { "Piece {letter_of(round.film, piece)}" }

// Plays the round that's on offer, and picks this many cubes in place of its first diamonds.
pub fn play(tab: BrowserTab, diamonds: Int, speed: Int, mistakes: Int) {
  tab.click(css(".panel button.primary"))
  answer(tab, diamonds, speed, mistakes)
}

// The same, for a round that has been started.
pub fn answer(tab: BrowserTab, diamonds: Int, speed: Int, mistakes: Int) {
  round = stopped_round(diamonds, speed: speed)
  wait_for_the_stop(tab)
  for piece in cubes_of(round)[..mistakes] { tab.click(button_for(round, piece)) }
  for piece in diamonds_of(round)[mistakes..] { tab.click(button_for(round, piece)) }

  tab.click("Check my picks")
}

// Plays the round that's on offer, and picks the pieces that end up with these letters.
pub fn play_picking(tab: BrowserTab, letters: Str) {
  tab.click(css(".panel button.primary"))
  wait_for_the_stop(tab)
  for letter in letters.words() { tab.click("Piece {letter}") }

  tab.click("Check my picks")
}

pub fn begin_sitting(tab: BrowserTab) {
  tab.click("Measure me")
  tab.click("Begin")
}

pub fn end_sitting(tab: BrowserTab) {
  tab.click("End this sitting")
  tab.click("End it")
}

pub fn clear_everything(tab: BrowserTab) {
  tab.click("Clear")
  tab.click("Clear the chart")
}

pub fn news(tab: BrowserTab) -> Text { tab.texts(css(".news")).join(" ") }
pub fn result_shown(tab: BrowserTab) -> List<Text> { tab.texts(css(".result p, .result li")) }
pub fn up_next(tab: BrowserTab) -> Text { tab.texts(css(".up-next p")).join(" ") }

// Plays a sitting's next rounds at the levels that the panel gives. F is a full score, and M a
// miss.
pub fn play_sitting(tab: BrowserTab, plays: Str) {
  for letter in plays.replace(" ", "").chars {
    [.., diamonds, speed] = up_next(tab).words().list().filter_map(word => word.to_int())
      else panic("the panel gives a level")
    play(tab, diamonds, speed / 4, if letter == 'F' { 0 } else { 1 })
    expect detail(tab) == "{diamonds} diamonds at {speed} cm/s."
  }
}

pub fn history_of(tab: BrowserTab) -> List<Text> {
  tab.click("History")
  rows = tab.texts(css("tbody tr:has(button)"))
  expect tab.is_visible("You haven't finished a sitting yet.") == rows.is_empty()
  expect tab.is_visible(css("#trend")) == (rows.size >= 2)
  tab.click("Close")
  rows
}
