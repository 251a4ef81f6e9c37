import test_tabs
import ./dealer { Dealer }
import ./player

with test_tabs, Dealer = player.KnownDealer {}, Speaker = player.SilentSpeaker {}

test "a round is heard from the drop to the result" {
  set_time_limit(120s)
  (mistakes, ending) = each((0, Cue.full), (1, Cue.miss))
  player.play(player.open_game(), 3, 3, mistakes)
  heard = Speaker.play.calls.map(call => call.args.cue)
  expect heard.any(cue => cue is :bump(_))
  expect heard.filter(cue => cue is not :bump(_))
    == [:landing, :landing, :landing, :glint, :pick, :pick, :pick, ending]
}

test "with the sound off nothing is heard, even after a reload" {
  set_time_limit(120s)
  tab = player.open_game()
  tab.click("Sound")
  tab.reload()
  expect tab.attribute("Sound", "aria-pressed") == some("false")
  player.play(tab, 3, 3, 0)
  expect Speaker.play.calls.is_empty() and Speaker.wake.calls.is_empty()
}

test "each click or key that starts a round wakes the audio, before there's anything to hear" {
  tab = player.open_game()
  expect Speaker.wake.calls.is_empty()
  tab.press("enter")
  expect Speaker.wake.calls.size == 1
  tab.press("escape")
  tab.click("Drop the diamonds")
  expect Speaker.wake.calls.size == 2 and Speaker.play.calls.is_empty()
}

test "turning the sound on wakes the audio, and turning it off doesn't" {
  tab = player.open_game()
  tab.click("Sound")
  expect Speaker.wake.calls.is_empty()
  tab.click("Sound")
  expect Speaker.wake.calls.size == 1
}
