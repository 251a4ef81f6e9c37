// A game of keeping your eyes on several diamonds as they swirl among ice cubes.
import ./dealer { Dealer, RandomDealer }
import ./views/panel { Panel }
import ./views/stage { Stage }

with Dealer = RandomDealer {}

view Page() {
  <main class="game dark">
    <header class="masthead">
      <h1>"Diamonds " <span>"in the Ice Bucket"</span></h1>
    </header>
    <Stage/>
    <div class="sidebar">
      <Panel/>
    </div>
  </main>
}
