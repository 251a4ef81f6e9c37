// The verdicts on an answered round, and the controls for its replay.
import browser
import icons { Icon }
import ../game
import ../rules/encounters { Encounter }
import ../rules/film { Film }
import ../rules/letters { letter_of }
import ../rules/replay { Replay }
import ../rules/round { Verdict }

pub view Review(replay: Replay) {
  <Verdicts replay={replay}/>
  <Transport replay={replay}/>
  <div class="options">
    <FollowButtons replay={replay}/>
    <label>
      <input
        type="checkbox"
        role="switch"
        checked={game.has_slow_motion}
        on.change={game.set_slow_motion(checked)}
      />
      "Slow motion"
    </label>
  </div>
  if not replay.encounters.is_empty() or replay.followed is not none {
    <Encounters replay={replay}/>
  } else if not replay.round.has_full_score() {
    <p class="no-encounters">
      "No lost diamond came within 2 cm of a cube that you picked. Watch the replay to see where it went."
    </p>
  }
}

// This is also the key to the rings on the tray.
view Verdicts(replay: Replay) {
  round = replay.round

  <ul class="verdicts">
    for (verdict, label) in [
      (Verdict.found, "Found"),
      (Verdict.lost, "Lost"),
      (Verdict.wrong, "Only ice"),
    ]
        key label {
      letters = round.pieces_with(verdict).map(piece => letter_of(round.film, piece)).sorted()
      if letters.is_empty() { continue }
      <li class={verdict.name}>"{label}: {letters.join(", ")}"</li>
    }
  </ul>
}

view Transport(replay: Replay) {
  <div class="transport">
    <button on.click={game.play_or_pause()}>
      if replay.is_playing {
        <Icon name={icons.pause}/>
        "Pause"
      } else {
        <Icon name={icons.play}/>
        if replay.time_ms() == replay.duration_ms() { "Replay" } else { "Play" }
      }
    </button>
    <div class="timeline">
      <div class="ticks">
        for it in replay.shown() {
          <span style.left="{100.0 * F64(it.encounter.time_ms()) / F64(replay.duration_ms())}%"></span>
        }
      </div>
      <input
        type="range"
        aria-label="Time in the replay"
        aria-valuetext={seconds_text(replay.time_ms())}
        min="0"
        max={replay.duration_ms()}
        value={replay.time_ms()}
        on.input={game.pause_at(value)}
        on.keydown.left.prevent={game.pause_at(replay.time_ms() - 100)}
        on.keydown.right.prevent={game.pause_at(replay.time_ms() + 100)}
      />
    </div>
    <span class="time">{seconds_text(replay.time_ms())}</span>
  </div>
}

view FollowButtons(replay: Replay) {
  live choices = replay.choices()

  if not @choices.is_empty() {
    <div class="follow">
      <span id="follow">"Follow"</span>
      <div class="segmented" role="group" aria-labelledby="follow">
        <button
          aria-label="Follow all"
          aria-pressed={replay.followed is none}
          on.click={game.follow(none)}
        >
          "All"
        </button>
        for named in @choices {
          <button
            class="lost"
            aria-label="Follow {named.letter}"
            aria-pressed={replay.followed == named.piece}
            on.click={game.follow(named.piece)}
          >
            {named.letter}
          </button>
        }
      </div>
    </div>
  }
}

view Encounters(replay: Replay) {
  live shown = replay.shown()
  live total = replay.encounters.size.with_noun("close encounter", "close encounters")
  live rows_passed = @shown.count(it => it.encounter.time_ms() <= replay.time_ms())

  // Between one row and the next, the player is free to scroll.
  task keep_up {
    run while replay.has_played
    restart on @rows_passed, replay.followed, replay.is_playing

    await next_draw()
    if not @shown.is_empty() { scroll_list_to(max(@rows_passed, 1)) }
  }

  <div>
    <h3 class="subheading" aria-live="polite">
      if replay.followed is none { {@total} } else { "{@shown.size} of {@total}" }
    </h3>
    if replay.followed is some(diamond) and @shown.is_empty() {
      <p class="no-encounters">
        "{letter_of(replay.round.film, diamond)} had no close encounter with a cube that you picked."
      </p>
    }
    <ol id="encounters" class="encounters" key={replay.followed}>
      for it in @shown {
        encounter = it.encounter
        <li>
          <button
            class="plain"
            aria-current={encounter.is_happening(replay.time_ms())}
            on.click={game.pause_at(encounter.time_ms())}
          >
            <b>"{it.number}"</b>
            <Story encounter={encounter} film={replay.round.film}/>
            <span class="time">{seconds_text(encounter.time_ms())}</span>
          </button>
        </li>
      }
    </ol>
  </div>
}

// Scrolls just far enough to show this row, counting from 1. `scroll_into_view` would move the page
// too.
fn scroll_list_to(place: Int) {
  list = document.element("ol#encounters")
  row = list.children.get(place - 1) else return
  (outer, inner) = (list.get_bounding_client_rect(), row.get_bounding_client_rect())
  if inner.top < outer.top {
    list.scroll_top -= (outer.top - inner.top).ceil()
  } else if inner.bottom > outer.bottom {
    list.scroll_top += (inner.bottom - outer.bottom).ceil()
  }
}

view Story(encounter: Encounter, film: Frozen<Film>) {
  live gap = encounter.gap_mm(film)

  <span class="story">
    <span class="lost">{letter_of(film, encounter.diamond)}</span>
    if @gap == 0 { " bumped " } else { " passed {@gap} mm from " }
    <span class="wrong">{letter_of(film, encounter.cube)}</span>
    if encounter.was_hidden(film) { " beneath a napkin" }
  </span>
}

fn seconds_text(ms: Int) -> Text { "{(F64(ms) / 1000.0).to_fixed(1)} s" }
