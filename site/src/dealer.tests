import test_tabs { BrowserTab, TestColor, wait }
import ./player { KnownDealer, color_at, open_game, things_in, truth_of }
import ./rules/level { Level }
import ./rules/round { Round }
import ./rules/spot { Spot, mm }

test "the real dealer never repeats a seed, for a swirl or for its diamonds"
    with Dealer = RandomDealer {} {
  var seen = Set<Int>()
  for _ in 0..1000 {
    seeds = Dealer.seeds()
    expect seen.add(seeds.swirl) and seen.add(seeds.diamonds)
  }
}

// Starts a round, and waits until its diamonds lie in plain sight.
fn drop_diamonds(tab: BrowserTab) {
  tab.click("Drop the diamonds")
  wait(2600ms)
}

fn colors_across(tab: BrowserTab) -> List<TestColor> {
  List.filled_by(25, at => color_at(tab, Spot {
    x: 50 * mm * (at % 5 - 2),
    y: 50 * mm * (at / 5 - 2),
  }))
}

test "with the page's own dealer, no tray is like the last, even after a reload" with test_tabs {
  set_time_limit(120s)
  tab = open_game()
  var trays = List<List<TestColor>>()
  for is_reloaded in [false, false, true] {
    if is_reloaded { tab.reload() }
    drop_diamonds(tab)
    expect not trays.has(colors_across(tab))
    trays.push(colors_across(tab))
    tab.click("Stop this round")
  }
}

test "each round is dealt afresh, and shows the diamonds that it was dealt"
    with test_tabs, Dealer = KnownDealer {} {
  set_time_limit(120s)
  tab = open_game()
  for (swirl, diamonds) in [(1, 1), (1, 4), (2, 4)] {
    seeds = Seeds { swirl, diamonds }
    Dealer.seeds.answer_next(seeds)
    drop_diamonds(tab)
    round = Round(Level { diamonds: 3, speed: 3 }, seeds)
    expect things_in(tab, round.film.frames[0]) == truth_of(round)
    tab.click("Stop this round")
  }
}
