// Opening and downloading designs. Opening one is a change like any other, so it can be undone.
import browser
import json
import widgets/toasts
import ../rules/design { Design }
import ../rules/handoff
import ../rules/names
import ../rules/saved
import ./document
import ./selection
import ./trial
import ./workspace

pub fn switch_to(opened: Design) {
  trial.end()
  selection.select([])
  if opened == document.design { return }
  document.change(design => if saved.is_sound(opened) { design = opened })
  workspace.show_mode(opened.modes[0].id)
  toasts.show("Opened “{names.of_panel(opened)}”. Undo brings back the panel that was here.")
}

pub action open(file: File) {
  queue if running

  if await Files.read_text(file) is some(text) and saved.read(text) is some(design) {
    switch_to(design)
  } else {
    toasts.show("That file isn't a design from this page, so nothing was changed.", kind: :error)
  }
}

pub fn download_design() {
  download(json.pretty(saved.write(document.design)), "focus.json")
}

pub fn download_notes() { download(handoff.notes(document.design), "focus.md") }

fn download(text: Str, ending: Str) {
  Files.download(File([text], "{names.of_panel(document.design)}.{ending}"))
}
