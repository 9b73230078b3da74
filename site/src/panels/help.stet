// First steps, and the rules behind what the web page reports.
import widgets/dialog { Dialog }
import widgets/shortcuts
import ../state/commands

pub view FirstSteps() {
  <section>
    <h2>"Getting started"</h2>
    <ol class="steps">
      <li>
        "Add controls with the tiles under the mockup, and drag them into place. The wires are guessed."
      </li>
      <li>"Click a control to rewire it, or to disable or hide it in this mode."</li>
      <li>"Shift-click, or drag round several, to group them."</li>
      <li>"Work through the problems until every mode has a tick."</li>
    </ol>
  </section>
}

pub view Help(on.close) {
  <Dialog class="help" aria-label="How it works" on.close={on.close()}>
    <header>
      <h2>"How it works"</h2>
      <button class="small" on.click={on.close()}>"Close"</button>
    </header>
    <div class="sheets">
      <dl class="terms">
        <dt>"Guesses"</dt>
        <dd>
          "Tab reads across and then down, and finishes a group before it moves on. An arrow goes to "
          "the nearest control that way in the same group, unless the control needs that key itself."
        </dd>
        <dt>"Chosen"</dt>
        <dd>
          "One member of a one-stop group can be chosen, and has a dot. Guesses for Tab and Shift+Tab "
          "enter the group there, and so does the start of a mode that names none."
        </dd>
        <dt>"Passing over"</dt>
        <dd>
          "The wires are the same in every mode. If one leads to a control that's disabled, hidden or "
          "outside the open popup, the focus carries on along that control's wire for the same key. "
          "If that leads nowhere, it stays put."
        </dd>
        <dt>"Pages"</dt>
        <dd>
          "Each tab of the strip has a page, which shows when the focus lands on that tab. Other "
          "controls are on one page, or shared by all. Each page is guessed, wired and checked as if "
          "the others weren't there, and the counts and the traps follow the keys between them."
        </dd>
        <dt>"Trap"</dt>
        <dd>
          "Controls that the focus can get into, and from which no keys lead back to the start."
        </dd>
        <dt>"Skipped by Tab"</dt>
        <dd>
          "Controls that some keys reach, but that Tab alone never gets to from the start. Landing on "
          "one member of a one-stop group counts for all of them."
        </dd>
        <dt>"Backward jump, or dead end"</dt>
        <dd>
          "Tab goes to an earlier control, Shift+Tab to a later one, or an arrow against its own "
          "direction. Each mode is read without its hidden controls, so even a guess can jump "
          "backward. Wrapping round from one end to the other is fine. A dead end is a Tab or a "
          "Shift+Tab that does nothing."
        </dd>
        <dt>"Keystrokes"</dt>
        <dd>
          "The fewest from the mode's start, using any of the six keys. Shift+Tab counts as one."
        </dd>
      </dl>
      <div>
        <shortcuts.Sheet commands={commands.commands}/>
        <p class="muted">
          "On the mockup, Enter selects a control and Shift+Enter adds one. The arrows move the "
          "selection, or resize it with Shift."
        </p>
      </div>
    </div>
  </Dialog>
}
