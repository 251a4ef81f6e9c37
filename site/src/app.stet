// A game of keeping your eyes on several diamonds as they swirl among ice cubes.
import widgets/dialog
import widgets/tooltips
import ./dealer { Dealer, RandomDealer }
import ./views/limits { Limits }
import ./views/panel { Panel }
import ./views/stage { Stage }

with Dealer = RandomDealer {}

view Page() {
  <main class="game dark">
    <header class="masthead">
      <h1>"Diamonds " <span>"in the Ice Bucket"</span></h1>
    </header>
    <Stage/>
    <div class="sidebar">
      <Panel/>
      <Limits/>
    </div>
    <dialog.ConfirmDialog/>
    <tooltips.Tooltips/>
  </main>
}
