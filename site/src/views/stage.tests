// These read the canvas's own pixels, and compare them with the known round's film.
import math { tau }
import test_tabs { BrowserTab, becomes_true, css, wait }
import vectors { vec2 }
import ../dealer { Dealer }
import ../player {
  KnownDealer, button_for, color_at, headline, open_game, play, play_picking, thing_at, things_in,
  tray_of, truth_of, wait_for_the_stop,
}
import ../rules/encounters { encounters_in }
import ../rules/film { Film, Frame }
import ../rules/helpers { answered, diamonds_of, piece_lettered, stopped_round }
import ../rules/layout { Piece, are_apart }
import ../rules/round { Verdict }
import ../rules/spot { Spot, Vector, polar }

with test_tabs, Dealer = KnownDealer {}

// Where a spot is seen while the tray dips, which shifts it downhill and foreshortens it.
fn as_seen(spot: Spot, tilt: Vector) -> Spot {
  downhill = tilt.normalize_or_zero()
  Spot.nearest_to(spot.in_mm() + tilt * 6.0 - tilt * (0.025 * spot.in_mm().dot(downhill)))
}

// Expects ice wherever this frame has a piece in the open, and bare tray between the pieces.
fn expect_frame(tab: BrowserTab, frame: Frame) {
  pieces = frame.layout.spots
  in_the_open = pieces.filter(spot => frame.napkins.all(napkin => napkin.is_clear_of(spot)))
  gaps = List
    .filled_by(36, at => Spot { x: 5000 * (at % 6) - 12_500, y: 5000 * (at / 6) - 12_500 })
    .filter(spot => frame.napkins.all(napkin => napkin.is_clear_of(spot)))
    .filter(spot => pieces.all(piece => are_apart(piece, spot, 2400)))

  expect in_the_open.size >= 5 and gaps.size >= 5
  for spot in in_the_open { expect thing_at(tab, as_seen(spot, frame.tilt)) == "cube" }
  for spot in gaps { expect thing_at(tab, as_seen(spot, frame.tilt)) == "tray" }
}

test "a live swirl shows the film, second by second, with every piece as ice" {
  set_time_limit(120s)
  film = stopped_round(3).film
  tab = open_game()
  tab.click("Drop the diamonds")

  // The drop takes this long.
  wait(3450ms)
  for second in 1..=9 {
    wait(1s)
    expect_frame(tab, film.frame_at(1000 * second))
  }
}

test "the diamonds show at the drop, are ice at the stop, and show again after the answer" {
  set_time_limit(120s)
  round = stopped_round(3)
  tab = open_game()
  tab.click("Drop the diamonds")
  wait(2600ms)
  expect things_in(tab, round.film.frames[0]) == truth_of(round)

  wait_for_the_stop(tab)
  expect things_in(tab, round.film.last_frame()) == List.filled(16, "cube")

  for letter in ["A", "B", "C"] { tab.click("Piece {letter}") }

  tab.click("Check my picks")
  wait(3s)
  expect things_in(tab, round.film.last_frame()) == truth_of(round)
  tab.type("Time in the replay", "0")
  expect things_in(tab, round.film.frames[0]) == truth_of(round)
}

test "each diamond is seen to glint, and has frosted over before anything moves" {
  set_time_limit(120s)
  round = stopped_round(3)
  start = round.film.frames[0]
  tab = open_game()
  tab.click("Drop the diamonds")

  // The middle of the star is on the diamond's shoulder, and this is just beyond its edge.
  for (pause, is_glinting) in [(1200ms, false), (300ms, true), (1s, false)] {
    wait(pause)
    for piece in diamonds_of(round) {
      red = color_at(tab, start.layout.spots[piece], right: 10.0, down: -17.5).r
      expect (red > 200) == is_glinting
    }
  }

  wait(800ms)
  expect headline(tab) == "Watch for the glint" and things_in(tab, start) == List.filled(16, "cube")
}

test "at the stop, no cloth is painted anywhere on the tray" {
  set_time_limit(120s)
  pieces = stopped_round(3).film.last_frame().layout.spots
  tab = open_game()
  tab.click("Drop the diamonds")
  wait_for_the_stop(tab)

  // A napkin is wider than the gaps between these, and would have to cross them to reach a piece.
  rim = List.filled_by(48, step => Spot.nearest_to(polar(195.0, tau * F64(step) / 48.0)))
  bare = rim.filter(spot => pieces.all(piece => are_apart(piece, spot, 2400)))
  expect bare.size >= 36
  for spot in bare { expect thing_at(tab, spot) == "tray" }
}

test "each button lies over its own piece, at any size of window" {
  set_time_limit(120s)
  round = stopped_round(3)
  tab = open_game()
  tab.click("Drop the diamonds")
  wait_for_the_stop(tab)
  for (width, height) in [(1100, 600), (360, 700)] {
    tab.resize(width, height)
    canvas = tab.bounding_box(css("#tray"))
    for piece, spot in round.film.last_frame().layout.spots {
      button = tab.bounding_box(button_for(round, piece))
      x = (button.x + button.width / 2.0 - canvas.x) * 560.0 / canvas.width - 280.0
      y = (button.y + button.height / 2.0 - canvas.y) * 560.0 / canvas.height - 280.0
      expect x.is_near(spot.in_mm().x, 1.0) and y.is_near(spot.in_mm().y, 1.0)
      expect button.width >= 40.0 and thing_at(tab, spot) == "cube"
    }

    expect not tab.overflows_horizontally(css("html"))
  }
}

test "a found diamond is ringed in green, a lost one in pink, and a wrong cube in amber" {
  set_time_limit(120s)
  round = answered(stopped_round(3), 1)
  tab = open_game()
  play(tab, 3, 3, 1)
  wait(3s)
  ring_colors = [
    (:found, (111, 227, 165)),
    (:lost, (255, 125, 156)),
    (Verdict.wrong, (255, 180, 84)),
  ]
  for (verdict, (red, green, blue)) in ring_colors {
    for piece in round.pieces_with(verdict) {
      color = color_at(tab, round.film.last_frame().layout.spots[piece], right: 22.9, down: 2.0)
      expect (color.r - red).abs() + (color.g - green).abs() + (color.b - blue).abs() < 40
    }
  }
}

test "on a small phone, starting a round brings the whole tray into view" {
  tab = open_game()
  tab.resize(360, 480)
  tab.scroll_by(css("#stage"), 0.0, 400.0)
  expect becomes_true(2s, () => tray_of(tab).y < -50.0)
  tab.click("Drop the diamonds")
  wait(500ms)
  stage = tray_of(tab)
  expect stage.y > -1.0 and stage.y + stage.height <= 480.0
}

test "in mid-swirl, napkins lie on the tray and nothing shows through them" {
  film = stopped_round(3).film
  tab = open_game()
  tab.click("Drop the diamonds")

  // This is 2.3 seconds into the swirl, when a cube is beneath the first napkin.
  wait(5850ms)
  frame = film.frame_at(2300)
  expect frame.layout.spots.any(spot => frame.napkins[0].hides(spot))
  for napkin in frame.napkins {
    color = color_at(tab, napkin.middle)
    expect color.r > 210 and color.r > color.b
  }
}

test "the tray idles before the first round, unless the player has asked for less motion" {
  wants_stillness = each(false, true)
  tab = open_game()
  tab.set_reduced_motion(wants_stillness)
  tab.reload()
  start = Film(2, 7).frames[0]
  before = things_in(tab, start)
  wait(2s)
  expect before.count(thing => thing == "diamond") == 3
  expect (things_in(tab, start) == before) == wants_stillness
}

test "a gold ring goes round the picked piece, and no other" {
  set_time_limit(120s)
  round = stopped_round(3)
  tab = open_game()
  tab.click("Drop the diamonds")
  wait_for_the_stop(tab)
  tab.click(button_for(round, 5))
  for piece, spot in round.film.last_frame().layout.spots {
    color = color_at(tab, spot, right: 23.0)
    expect (color.r > 210 and color.b < 150) == (piece == 5)
  }
}

// Midway between the pair in the sixth encounter, when B, M and P are picked.
fn sixth_pin() -> Spot {
  round = answered(stopped_round(3), 2)
  sixth = encounters_in(round)[5]
  spots = round.film.frames[sixth.nearest].layout.spots
  Spot.nearest_to((spots[sixth.diamond].in_mm() + spots[sixth.cube].in_mm()) / 2.0)
}

test "an encounter's place has a dark pin, which lights up when it's chosen" {
  set_time_limit(120s)
  place = sixth_pin()
  tab = open_game()
  play(tab, 3, 3, 2)
  bare_tray = color_at(tab, place, right: 13.0)
  expect color_at(tab, place, right: 6.0).b < bare_tray.b - 15
  tab.click(css(".encounters li:last-child button"))
  expect color_at(tab, place).r > bare_tray.r + 40
}

// How many dark strokes are crossed in going 14 mm this way, with this point in the middle.
fn strokes_through(tab: BrowserTab, point: Vector, way: Vector) -> Int {
  var strokes = 0, was_dark = false
  for step in -14..=14 {
    is_dark = color_at(tab, Spot.nearest_to(point + way * (0.5 * F64(step)))).r < 60
    if is_dark and not was_dark { strokes += 1 }
    was_dark = is_dark
  }

  strokes
}

// Tells five capitals apart by their strokes: down the middle, across it, and across the foot.
table capital_with(down: Int, across: Int, foot: Int) -> Str {
  3 | _     | 2 => "B"
  2 | 2     | 2 => "D"
  2 | _     | 1 => "P"
  1 | 4     | _ => "M"
  1 | 2..=3 | 2 => "N"
  _ | _     | _ => "no letter"
}

// Reads the badge that's below a piece and to its left.
fn letter_on(tab: BrowserTab, frame: Frame, piece: Piece) -> Text {
  spot = frame.layout.spots[piece]
  middle = as_seen(Spot { x: spot.x - 1700, y: spot.y + 1700 }, frame.tilt).in_mm()
  capital_with(
    strokes_through(tab, middle, vec2(0.0, 1.0)),
    strokes_through(tab, middle + vec2(0.0, -1.0), vec2(1.0, 0.0)),
    strokes_through(tab, middle + vec2(0.0, 1.6), vec2(1.0, 0.0)),
  )
}

// Picks B, M and P, and goes to the moment at which D bumps M beneath a napkin. Returns its frame.
fn go_to_fourth_encounter(tab: BrowserTab) -> Frame {
  round = answered(stopped_round(3), 2)
  play_picking(tab, "B M P")
  wait(2s)
  tab.click(css(".encounters li:nth-child(4) button"))
  round.film.frames[encounters_in(round)[3].nearest]
}

test "in the replay, every diamond and pick carries its own letter" {
  set_time_limit(120s)
  film = stopped_round(3).film
  tab = open_game()
  frame = go_to_fourth_encounter(tab)
  tab.click(each("Follow all", "Follow D"))
  tab.resize(900, 600, pixel_ratio: 2.0)
  for letter in ["D", "N", "P", "B", "M"] {
    expect letter_on(tab, frame, piece_lettered(film, letter)) == letter
  }
}

test "in the replay, a cube can be seen through the napkin that covers it" {
  set_time_limit(120s)
  tab = open_game()
  frame = go_to_fourth_encounter(tab)
  spot = frame.layout.spots[piece_lettered(stopped_round(3).film, "M")]
  expect frame.napkins[0].hides(spot)

  // Ice is blue and linen is cream, and the napkin is still there to lighten the bare tray.
  cube = color_at(tab, as_seen(spot, frame.tilt), right: 1.0, down: 3.0)
  cloth = color_at(tab, as_seen(frame.napkins[0].middle, frame.tilt))
  expect cube.b > cube.r + 30 and cube.b > cloth.b + 60
  expect 60 < cloth.r < 130
}

test "the followed diamond has a white halo, and only its encounters have pins" {
  set_time_limit(120s)
  (film, place) = (stopped_round(3).film, sixth_pin())
  tab = open_game()
  play_picking(tab, "B M P")
  wait(2s)

  // The sixth encounter is N's.
  for (choice, has_pin) in [("N", true), ("D", false), ("all", true)] {
    tab.click("Follow {choice}")
    bare_tray = color_at(tab, place, right: 13.0)
    expect (color_at(tab, place, right: 6.0).b < bare_tray.b - 15) == has_pin
    for letter in ["D", "N", "P", "B", "M"] {
      spot = film.last_frame().layout.spots[piece_lettered(film, letter)]
      color = color_at(tab, spot, right: 29.0)
      expect (min(color.r, color.b) > 240) == (letter == choice)
    }
  }
}
