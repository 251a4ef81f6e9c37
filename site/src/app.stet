// A game of keeping your eyes on several diamonds as they swirl among ice cubes.
import icons { Icon }
import widgets/dialog
import widgets/tooltips
import ./dealer { Dealer, RandomDealer }
import ./game
import ./keys
import ./measuring
import ./own_round
import ./paint/picture { paint_scene }
import ./progress
import ./rules/diary { Diary }
import ./rules/logbook { Logbook }
import ./rules/round { Round }
import ./rules/scene { Scene }
import ./saving
import ./sound
import ./speaker { Speaker, WebAudioSpeaker }
import ./views/help { Help }
import ./views/limits { Limits }
import ./views/panel { Panel }
import ./views/picking
import ./views/stage { Stage }

with Dealer = RandomDealer {}
with Speaker = WebAudioSpeaker {}

// Until a round is answered, the painter is handed that round's own scene and no other.
claim before paint_scene(_, scene, _) {
  if game.round is some(round) and round.phase() != :answered {
    identical(scene, Scene.of_round(round))
  }
}

// Nor can the page find the diamonds by answering a copy of the round, or by dealing it again.
claim never uses Round.answer except [game.answer]
claim never uses Round.new except [game.start]

// Only checking the picks adds a score to the chart or a sitting, so no control of a replay can.
claim never uses progress.record except [game.answer]
claim never uses measuring.record except [game.answer]

// There's one way to take a round back, and it spares a round that counts in a sitting.
claim never uses Logbook.take_back except [progress.take_back]
claim never uses progress.take_back except [own_round.take_back]
claim before progress.take_back(_, _) { not own_round.is_counted }

// The chart and the sittings are wiped, and a sitting is ended early, only after a yes.
claim before progress.clear() { dialog.confirm returned true }
claim before measuring.clear() { dialog.confirm returned true }
claim before measuring.abandon() { dialog.confirm returned true }
claim never uses Diary.abandon except [measuring.abandon]

// Nothing is saved except by these two, each of which reports whether its save failed.
claim never uses Storage.set except [saving.change, saving.set]

// Only the rounds, the sittings and the sound setting are saved, and the notice watches all three.
claim never uses saving.set except [progress.clear, measuring.clear, sound.toggle]

claim never uses saving.change except [
  progress.record,
  progress.take_back,
  measuring.begin,
  measuring.abandon,
  measuring.go_on,
  measuring.record,
  measuring.drop_round,
]

view Page() {
  <main
    id="game"
    class="game dark"
    style.--held-height="{picking.held_height}px"
    on.keydown={keys.press(event)}
  >
    <header class="masthead">
      <h1>"Diamonds " <span>"in the Ice Bucket"</span></h1>
      <SoundButton/>
      <Help/>
    </header>
    <Stage/>
    <div id="sidebar" class="sidebar">
      <Panel/>
      <Limits/>
    </div>
    <dialog.ConfirmDialog/>
    <tooltips.Tooltips/>
  </main>
}

view SoundButton() {
  <button
    class="ghost icon"
    aria-label="Sound"
    aria-pressed={sound.is_on}
    data-tip="Sound"
    on.click={sound.toggle()}
  >
    <Icon name={if sound.is_on { icons.volume_2 } else { icons.volume_x }}/>
  </button>
}
