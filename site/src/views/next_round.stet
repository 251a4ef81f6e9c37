// The level that's on offer, with the buttons that change it and start it.
import ../game
import ../measuring
import ../own_round
import ../progress
import ../rules/coach { Reason }
import ../rules/level { Level, most_diamonds, top_speed }
import ./controls { StepButton, Stepper }
import ./history { History }
import ./sitting { EndSitting, MeasureMe, NextInSitting }
import ./words { diamonds_text, speed_text }

table explain(reason: Reason) -> Str {
  :first_round   => "Start here, and the rounds will adapt to you."
  :faster        => "Next, a little faster."
  :slower        => "Next, a little slower."
  :more_diamonds => "Next, try one more diamond."
  :back_to_one   => "Next, back to a single diamond."
}

pub view NextRound(label: Str) {
  if measuring.diary.upcoming() is some(upcoming) {
    <NextInSitting upcoming={upcoming}/>
  } else {
    <NextInPractice label={label}/>
  }
  <div class="others">
    if measuring.is_on { <EndSitting/> } else { <MeasureMe/> }
    <History/>
  </div>
}

view NextInPractice(label: Str) {
  live level = progress.next_level

  <p class="reason">
    if own_round.offer is some(:taken_back(level)) and level == @level {
      "Next, the same level again."
    } else if @level == progress.advice.level {
      {explain(progress.advice.reason)}
    } else {
      "Next, a level of your own."
    }
  </p>
  <div class="levels">
    <Stepper
      label="Diamonds"
      shown={diamonds_text(@level.diamonds)}
      less="Fewer diamonds"
      more="More diamonds"
      number={@level.diamonds}
      most={most_diamonds}
      on.set={progress.choose_level(Level { ..@level, diamonds: value })}
    />
    <Stepper
      label="Speed"
      shown={speed_text(@level.speed)}
      less="Slower"
      more="Faster"
      number={@level.speed}
      most={top_speed}
      on.set={progress.choose_level(Level { ..@level, speed: value })}
    />
  </div>
  <StepButton class="primary" on.press={game.start()}>{label}</StepButton>
}
