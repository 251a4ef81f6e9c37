// One swirl is played twice, with different pieces as its diamonds. Once they've frosted over,
// nothing may tell the two rounds apart. The proofs stop the page from asking which are diamonds,
// and this also catches it remembering them from the drop.
import test_tabs { BoundingBox, BrowserTab, TestColor, css, wait }
import ./dealer { Dealer }
import ./player { KnownDealer, SilentSpeaker, color_at, headline, open_game, wait_for_the_stop }
import ./rules/cues { Cue }
import ./rules/helpers { diamonds_of }
import ./rules/level { Level }
import ./rules/round { Round, Seeds }
import ./speaker { Speaker }

with test_tabs, Dealer = KnownDealer {}, Speaker = SilentSpeaker {}

const first_level = Level { diamonds: 3, speed: 3 }

// A test can't list an element's attributes, so these are the ones that could mark it unheard.
const telling_attributes = ["class", "style", "id", "title", "data-tip"]

// All that a player could notice at one moment.
data Sight {
  words: Text,
  markup: List<Text>,
  boxes: List<BoundingBox>,
  colors: List<TestColor>,
  sounds: List<Cue>,
}

fn markup_of(tab: BrowserTab, selector: Str) -> List<Text> {
  var lines = telling_attributes.list().filter_map(name => {
    tab.attribute(css(selector), name).map(value => "{selector} has {name}={value}")
  })

  for child in 1..=tab.count(css("{selector} > *")) {
    lines.append(markup_of(tab, "{selector} > :nth-child({child})"))
  }

  lines
}

// The colors are read at the middle of each piece, and from there out to where a ring would be.
fn look(tab: BrowserTab, round: Round, film_ms: Int, sounds_before: Int) -> Sight {
  spots = round.film.frame_at(film_ms).layout.spots
  Sight {
    words: tab.screen(),
    markup: markup_of(tab, "#stage") + markup_of(tab, "#panel"),
    boxes: tab.bounding_boxes(css("main *")),
    colors: spots.flat_map(
      spot => [0.0, 12.0, 23.0].map(right => color_at(tab, spot, right: right))
    ),
    sounds: Speaker.play.calls[sounds_before..].map(call => call.args.cue),
  }
}

// Looks during the drop, three times in the swirl, at the stop, and with some picks made.
fn watch(seeds: Seeds) -> List<Sight> {
  (round, sounds_before) = (Round(first_level, seeds), Speaker.play.calls.size)
  Dealer.seeds.answer_next(seeds)
  tab = open_game()
  tab.click("Drop the diamonds")
  wait(2550ms)
  var sights: List<Sight> = [look(tab, round, 0, sounds_before)]

  for (pause, film_ms) in [(1s, 100), (3900ms, 4000), (5s, 9000)] {
    wait(pause)
    expect headline(tab) == "Keep your eyes on them"
    sights.push(look(tab, round, film_ms, sounds_before))
  }

  wait_for_the_stop(tab)
  sights.push(look(tab, round, round.film.duration_ms(), sounds_before))

  // These are the first round's diamonds, and then one pick too many.
  for letters in [["D", "N"], ["P", "A"]] {
    for letter in letters { tab.click("Piece {letter}") }
    sights.push(look(tab, round, round.film.duration_ms(), sounds_before))
  }

  tab.close()
  sights
}

test "from the first movement to the answer, the page is the same whichever pieces are diamonds" {
  set_time_limit(4m)
  (one, other) = (Seeds { swirl: 1, diamonds: 1 }, Seeds { swirl: 1, diamonds: 4 })
  others = diamonds_of(Round(first_level, other))
  expect not diamonds_of(Round(first_level, one)).any(piece => others.has(piece))

  (first, second) = (watch(one), watch(other))

  // At the drop they do differ, which shows that a difference would be seen.
  expect first[0].colors != second[0].colors
  for moment in 1..first.size {
    expect first[moment].words == second[moment].words
    expect first[moment].markup == second[moment].markup
    expect first[moment].boxes == second[moment].boxes
    expect first[moment].colors == second[moment].colors
    expect first[moment].sounds == second[moment].sounds
  }
}
