// A game of keeping your eyes on several diamonds as they swirl among ice cubes.
import widgets/dialog
import widgets/tooltips
import ./dealer { Dealer, RandomDealer }
import ./keys
import ./views/help { Help }
import ./views/limits { Limits }
import ./views/panel { Panel }
import ./views/stage { Stage }

with Dealer = RandomDealer {}

view Page() {
  <main class="game dark" on.keydown={keys.press(event)}>
    <header class="masthead">
      <h1>"Diamonds " <span>"in the Ice Bucket"</span></h1>
      <Help/>
    </header>
    <Stage/>
    <div class="sidebar">
      <Panel/>
      <Limits/>
    </div>
    <dialog.ConfirmDialog/>
    <tooltips.Tooltips/>
  </main>
}
