// What the rounds so far say about the player: the chart, its key and its upshot.
import widgets/dialog
import ../game
import ../measuring
import ../progress
import ../rules/logbook { Logbook }
import ./chart_parts { Cross, Gem }
import ./practice_chart { PracticeChart }
import ./words { level_text, speed_text }

pub view Limits() {
  live rounds = progress.logbook.scores.size

  // It fades during a round, so as not to draw the eye.
  <section id="limits" class="limits" aria-label="Your limits" inert={game.is_under_way}>
    <header>
      <h2>"Your limits"</h2>
      if @rounds > 0 {
        <span class="rounds">{@rounds.with_noun("round", "rounds")}</span>
      }
      if @rounds > 0 or measuring.is_on or not measuring.diary.finished.is_empty() {
        <button class="ghost small" on.click={await ask_to_clear()}>"Clear"</button>
      }
    </header>
    <p class="upshot">{upshot(progress.logbook)}</p>
    <PracticeChart/>
    <ul class="key">
      <li>
        <svg viewBox="-8 -8 16 16" aria-hidden="true"><Gem/></svg>
        "All found, at least half the time"
      </li>
      <li>
        <svg viewBox="-8 -8 16 16" aria-hidden="true"><Cross/></svg>
        "Less often"
      </li>
      <li><span class="next"></span>"Next"</li>
    </ul>
  </section>
}

fn ask_to_clear() {
  is_sure = await dialog.confirm(
    "Clear your chart and your sittings?",
    detail: "Every round and every sitting will be forgotten, even a sitting that's under way.",
    accept: "Clear the chart",
    is_destructive: true,
  )

  if not is_sure { return }
  progress.clear()
  measuring.clear()
}

// The two ends of the tradeoff: the fastest that the player has managed, and the most diamonds.
fn upshot(logbook: Logbook) -> Text {
  limits = logbook.limits()
  (some(fastest), some(most)) = (limits.max_by(it => (it.speed, it.diamonds)), limits.last()) else {
    if logbook.scores.is_empty() {
      return "How many can you follow, and how fast? Each round adds a mark."
    }

    return "No limit yet. Try a slower tray, or fewer diamonds."
  }

  if fastest == most { return "You can follow {level_text(most)}." }
  "You can follow {level_text(fastest)}, or {most.diamonds} at {speed_text(most.speed)}."
}
