// A warning for each save that couldn't be read, which stays until it's dismissed.
import ../state/document
import ../state/double_clicks
import ../state/files
import ../state/unread

pub view UnreadWarnings() {
  for at, text in unread.texts key at {
    <div class="alert warning">
      <p>
        if at == 0 and document.is_unreadable {
          "The panel that was saved here couldn't be read, so this is the example."
        } else {
          "A panel that was saved here earlier couldn't be read."
        }
      </p>
      <div class="row">
        <button class="small" on.click={files.download_unread(text)}>"Download its text"</button>
        <button
          class="small"
          on.click={if double_clicks.is_first(event) { document.dismiss(text) }}
        >
          "Dismiss"
        </button>
        <small>"Dismissing this discards the text."</small>
      </div>
    </div>
  }
}
