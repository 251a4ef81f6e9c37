// What the panel says when something couldn't be saved or read.
import notices { Notices }
import ../measuring
import ../progress
import ../saving
import ../sound

pub view Warnings() {
  <SaveNotice/>

  // These are for Stet's own messages, which would otherwise float over the tray.
  <Notices class="notices"/>
  <Notices status class="notices"/>
  if progress.is_unreadable {
    <p class="unreadable">"Your saved rounds couldn't be read, so the chart starts afresh."</p>
  }
  if measuring.is_unreadable {
    <p class="unreadable">"Your saved sittings couldn't be read, so the history starts afresh."</p>
  }
}

// When a save fails, saving.stet brings this back, and scrolls to it by its id.
view SaveNotice() {
  live is_anything_unsaved = progress.is_unsaved or measuring.is_unsaved or sound.is_unsaved

  if @is_anything_unsaved and not saving.is_notice_dismissed {
    <div id="unsaved" class="notices" role="alert">
      "Your changes couldn't be saved on this device. "
      <button on.click={saving.dismiss_notice()}>"Dismiss"</button>
    </div>
  }
}
