// The menu for starting again, and for getting a design in and out.
import icons { Icon }
import uploads { DropZone, FileButton }
import widgets/dialog { AlertDialog, Dialog }
import widgets/menus { Menu, MenuItem }
import ../rules/design { Design }
import ../rules/examples
import ../rules/names
import ../state/document
import ../state/double_clicks
import ../state/files { Question }
import ../state/trial

pub view FileMenu() {
  var is_opening = false

  // The menu needs the plain keys, so neither a trial nor the shortcuts may have them.
  <div
    on.pointerdown={trial.end()}
    on.keydown={if not event.ctrl and not event.meta { event.stop_propagation() }}
  >
    <Menu class="ghost">
      view label() { "File" <Icon name={icons.chevron_down}/> }
      <MenuItem on.click={files.switch_to(Design { controls: [] })}>"New empty panel"</MenuItem>
      <MenuItem on.click={files.switch_to(examples.backup_settings())}>"Open the example"</MenuItem>
      <MenuItem on.click={@is_opening = true}>"Open a file…"</MenuItem>
      <hr/>
      <MenuItem on.click={files.download_design()}>"Download the design"</MenuItem>
      <MenuItem on.click={files.download_notes()}>"Download notes for developers"</MenuItem>
    </Menu>
  </div>
  if @is_opening { <OpenDialog on.close={@is_opening = false}/> }
  if files.question is some(question) { <ReplaceDialog question={question}/> }
}

view OpenDialog(on.close) {
  fn open(offered: [File]) {
    files.open(offered.first() else return)
    on.close()
  }

  <Dialog aria-label="Open a file" on.close={on.close()}>
    <h2>"Open a file"</h2>
    <DropZone class="empty" on.files={open(value)}>
      <p>"Drop a design that was downloaded from this page."</p>
      <FileButton accept=".json,application/json" multiple={false} on.files={open(value)}>
        "Choose a file"
      </FileButton>
    </DropZone>
    <footer><button on.click={on.close()}>"Cancel"</button></footer>
  </Dialog>
}

view ReplaceDialog(question: Question) {
  fn agree(click: PointerEvent, downloads_first: Bool) {
    if double_clicks.is_first(click) { files.agree(downloads_first) }
  }

  <AlertDialog aria-labelledby="replace-title" on.close={files.cancel()}>
    <h2 id="replace-title">"Replace “{names.of_panel(document.design)}”?"</h2>
    <p>
      "This browser saves only one panel. Undo can bring this one back, but not after a reload."
    </p>
    if question.is_repeated {
      <p class="alert warning" role="alert">
        "Another tab changed it after you were asked, so it hasn't been replaced yet."
      </p>
    }
    <footer>
      <button autofocus on.click={files.cancel()}>"Cancel"</button>
      <button on.click={agree(event, false)}>"Replace"</button>
      <button class="primary" on.click={agree(event, true)}>"Download and replace"</button>
    </footer>
  </AlertDialog>
}
