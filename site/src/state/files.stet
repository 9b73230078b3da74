// Opening and downloading designs. Opening one is a change like any other, so it can be undone.
import browser
import json
import widgets/toasts
import ../rules/design { Design }
import ../rules/handoff
import ../rules/names
import ../rules/saved
import ./document
import ./selection
import ./trial
import ./workspace

// Whether `opened` may replace `at_stake`, which is what was saved when the person was asked.
// It's repeated if another tab saved something else before she answered.
pub data Question { opened: Design, at_stake: Design, is_repeated: Bool }

pub var question: Question? = none

pub fn switch_to(opened: Design) { switch_or_ask(opened, none) }

pub fn cancel() { @question = none }

pub fn agree(downloads_first: Bool) {
  asked = @question.take() else return
  if downloads_first and document.may_replace(asked.at_stake) { download_design() }
  switch_or_ask(asked.opened, asked.at_stake)
}

fn switch_or_ask(opened: Design, agreed: Design?) {
  if not document.may_replace(agreed) {
    @question = Question { opened, at_stake: document.design, is_repeated: agreed is not none }
    return
  }

  trial.end()
  selection.select([])
  if opened == document.design { return }
  document.replace_with(opened)
  workspace.show_mode(opened.modes[0].id)
  toasts.show("Opened “{names.of_panel(opened)}”. Undo brings back the panel that was here.")
}

pub action open(file: File) {
  queue if running

  if await Files.read_text(file) is some(text) and saved.read(text) is some(design) {
    switch_to(design)
  } else {
    toasts.show("That file isn't a design from this page, so nothing was changed.", kind: :error)
  }
}

pub fn download_design() {
  download(json.pretty(saved.write(document.design)), "focus.json")
}

pub fn download_notes() { download(handoff.notes(document.design), "focus.md") }

pub fn download_unread(text: Str) { Files.download(File([text], "Unreadable panel.txt")) }

fn download(text: Str, ending: Str) {
  Files.download(File([text], "{names.of_panel(document.design)}.{ending}"))
}
