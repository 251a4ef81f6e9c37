import time
import ./helpers { score_at, sitting_of }

fn noon() -> Moment {
  time.parse("2027-01-08T12:00:00Z") else panic("it's a moment")
}

fn level_dealt(edit diary: Diary, id: Str) -> Level {
  diary.go_on(Deal { id }, noon()) else panic("a sitting is under way")
}

test "going on drops the unanswered round, whose late answer or drop then changes nothing" {
  var diary = Diary { under_way: Sitting() }
  level = level_dealt(edit diary, "first")
  expect level_dealt(edit diary, "second") == level and diary.under_way == sitting_of("D")
  expect not diary.answer(Deal { id: "first" }, score_at(level, true), noon())
  diary.drop_round(Deal { id: "first" }, noon())
  expect diary.answer(Deal { id: "second" }, score_at(level, false), noon())
  expect not diary.answer(Deal { id: "second" }, score_at(level, true), noon())
  expect diary.under_way == sitting_of("DM")
}

test "going on from an unanswered last round finishes the sitting, and deals nothing" {
  plays = "D" + "F".repeat(23)
  var diary = Diary { under_way: sitting_of(plays) }
  _ = level_dealt(edit diary, "last")
  expect diary.upcoming() == sitting_of(plays + "D")
  expect diary.go_on(Deal { id: "one too many" }, noon()) is none
  expect diary == Diary { finished: [Finished { ended: noon(), sitting: sitting_of(plays + "D") }] }
}

type Tab = left | right
type Step = go_on(Tab) | answer(Tab, is_full: Bool) | stop(Tab) | reload(Tab) | begin | abandon

// The model is the plays of each sitting, and which tab has the round that counts. It starts near a
// sitting's end, so that a few steps can finish one.
test "whatever two tabs do, each round that's dealt is counted once" (steps: List<Step>) {
  var diary = Diary { under_way: sitting_of("F".repeat(21)) }
  var trays: List<(Deal, Level)?> = [none, none]
  var plays: Text? = "F".repeat(21), done = List<Text>(), holder: Tab? = none
  for number, step in steps {
    var counted = ""
    match step {
      :go_on(tab) => {
        deal = Deal { id: "{number}" }
        trays[Int(tab)] = diary.go_on(deal, noon()).map(level => (deal, level))
        if holder is not none { counted = "D" }
        holder = tab
      }
      :answer(tab, is_full) => if trays[Int(tab)].take() is some((deal, level)) {
        expect diary.answer(deal, score_at(level, is_full), noon()) == (holder == tab)
        if holder == tab {
          (counted, holder) = (if is_full { "F" } else { "M" }, none)
        }
      }
      :stop(tab) => if trays[Int(tab)].take() is some((deal, _)) {
        diary.drop_round(deal, noon())
        if holder == tab { (counted, holder) = ("D", none) }
      }
      :reload(tab) => {
        trays[Int(tab)] = none
        diary = json.decode<Diary>(json.encode(diary))
      }
      :begin => {
        diary.begin()
        if plays is none { plays = "" }
      }
      :abandon => {
        diary.abandon()
        plays = none
      }
    }

    plays = plays.map(so_far => so_far + counted)
    if plays is some(all) and all.size == (if all.has('D') { 25 } else { 24 }) {
      done.push(all)
      plays = none
    }

    if plays is none { holder = none }
    expect diary.under_way == plays.map(it => sitting_of(it))
    expect diary.finished.map(it => it.sitting) == done.map(it => sitting_of(it))
  }
}
