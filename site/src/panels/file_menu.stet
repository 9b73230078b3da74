// The menu for starting again, and for getting a design in and out.
import icons { Icon }
import uploads { DropZone, FileButton }
import widgets/dialog { Dialog }
import widgets/menus { Menu, MenuItem }
import ../rules/design { Design }
import ../rules/examples
import ../state/files
import ../state/trial

pub view FileMenu() {
  var is_opening = false

  // The menu needs the plain keys, so neither a trial nor the page's shortcuts may have them.
  <div
    on.pointerdown={trial.end()}
    on.keydown={if not event.ctrl and not event.meta { event.stop_propagation() }}
  >
    <Menu class="ghost">
      view label() { "File" <Icon name={icons.chevron_down}/> }
      <MenuItem on.click={files.switch_to(Design { controls: [] })}>"New empty panel"</MenuItem>
      <MenuItem on.click={files.switch_to(examples.backup_settings())}>"Open the example"</MenuItem>
      <MenuItem on.click={@is_opening = true}>"Open a file…"</MenuItem>
      <hr/>
      <MenuItem on.click={files.download_design()}>"Download the design"</MenuItem>
      <MenuItem on.click={files.download_notes()}>"Download notes for developers"</MenuItem>
    </Menu>
  </div>
  if @is_opening { <OpenDialog on.close={@is_opening = false}/> }
}

view OpenDialog(on.close) {
  fn open(chosen: [File]) {
    files.open(chosen.first() else return)
    on.close()
  }

  <Dialog aria-label="Open a file" on.close={on.close()}>
    <h2>"Open a file"</h2>
    <DropZone class="empty" on.files={open(value)}>
      <p>"Drop a design that was downloaded from this page."</p>
      <FileButton accept=".json,application/json" multiple={false} on.files={open(value)}>
        "Choose a file"
      </FileButton>
    </DropZone>
    <footer><button on.click={on.close()}>"Cancel"</button></footer>
  </Dialog>
}
