// What's happening in the round, and what to do next.
import ../game
import ./controls { StepButton }
import ./next_round { NextRound }
import ./picking { Picks }
import ./review { Review }
import ./sitting { FreshResult }
import ./status { Status }
import ./take_back { TakeBack }
import ./warnings { Warnings }

pub view Panel() {
  <section id="panel" class="panel" aria-label="The round">
    <Warnings/>
    <FreshResult/>
    <Status/>
    match game.phase {
      none => <NextRound label="Drop the diamonds"/>
      some(:dropping) | some(:swirling) => <StepButton on.press={game.give_up()}>
        "Stop this round"
      </StepButton>
      some(:picking) => if game.round is some(round) { <Picks round={round}/> }
      some(:answered) => {
        <TakeBack/>
        if game.replay is some(replay) { <Review replay={replay}/> }
        <NextRound label="Next round"/>
      }
    }
  </section>
}
