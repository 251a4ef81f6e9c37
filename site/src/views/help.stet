import icons { Icon }
import widgets/dialog
import widgets/shortcuts
import ../game
import ../keys
import ./sitting { AboutSittings }

// The button is off while the tray moves, since the dialog would cover it.
pub view Help() {
  var is_open = false

  <button
    class="ghost icon"
    aria-label="How to play"
    data-tip="How to play"
    disabled={game.is_moving}
    on.click={@is_open = true}
  >
    <Icon name={icons.circle_question_mark}/>
  </button>
  if @is_open {
    <dialog.Dialog aria-label="How to play" on.close={@is_open = false}>
      <div class="help">
        <h2 class="heading" tabindex="-1" autofocus>"How to play"</h2>
        <Steps/>
        <h3 class="subheading">"The thief plays fair"</h3>
        <p>
          "Diamonds and ice look and move alike. No diamond is added or taken away, and no two pieces "
          "trade places, even beneath a napkin. You aren't asked until every piece is uncovered and apart."
        </p>
        <h3 class="subheading">"A tip"</h3>
        <p>
          "Don't chase them one at a time. Rest your eyes between them, and follow the shape that they make."
        </p>
        <h3 class="subheading">"Take it back"</h3>
        <p>
          "If a finger slipped or a blind guess came off, press Take it back before you start another "
          "round or reload. Your chart forgets that round, and its level is offered again. There's no "
          "redo, and a round that counts in a sitting can't be taken back."
        </p>
        <h3 class="subheading">"Measure me"</h3>
        <AboutSittings/>
        <p>
          "A round reads as its speed, plus 2 cm/s for a full score or minus 2 for a miss, and a drop "
          "that counts reads 0. Each number's result is the mean of its last six readings, and the "
          "overall is the mean of the three. It takes 5 cm/s to be better or worse than last time. "
          "History has every sitting that you've finished."
        </p>
        <h3 class="subheading">"Keys"</h3>
        <shortcuts.Sheet commands={keys.fixed_commands}/>
        <p>"To pick a piece or put it back, type its letter."</p>
        <p>
          "If you lost several diamonds, type one's letter to follow it in the replay, and again for all."
        </p>
        <button class="primary" on.click={@is_open = false}>"Got it"</button>
      </div>
    </dialog.Dialog>
  }
}

view Steps() {
  <ol>
    <li><b>"Watch. "</b> "The diamonds land among the ice, glint once and frost over."</li>
    <li>
      <b>"Follow. "</b>
      "The tray swirls for eight seconds. Speeds are measured on the tray, which is 40 cm wide."
    </li>
    <li><b>"Pick. "</b> "Choose one piece for each diamond."</li>
    <li>
      <b>"Review. "</b>
      "The replay marks each time that a diamond you lost came within 2 cm of a cube you picked."
    </li>
  </ol>
}
