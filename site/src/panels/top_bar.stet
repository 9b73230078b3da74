// The bar along the top of the web page.
import icons { Icon }
import ../state/commands
import ../state/document
import ./file_menu { FileMenu }

pub view TopBar() {
  <header>
    <span class="logo"><Icon name={icons.keyboard}/></span>
    <h1>"Keyboard Focus Wiring"</h1>
    <p class="muted">"Does this panel work without a mouse, in every mode?"</p>
    <div class="tools">
      <button
        class="ghost icon"
        aria-label="Undo"
        data-tip="Undo"
        disabled={not document.can_undo}
        on.click={document.undo()}
      >
        <Icon name={icons.undo_2}/>
      </button>
      <button
        class="ghost icon"
        aria-label="Redo"
        data-tip="Redo"
        disabled={not document.can_redo}
        on.click={document.redo()}
      >
        <Icon name={icons.redo_2}/>
      </button>
      <FileMenu/>
      <button
        class="ghost icon"
        aria-label="How it works"
        data-tip="How it works"
        on.click={commands.run(:help)}
      >
        <Icon name={icons.circle_question_mark}/>
      </button>
    </div>
  </header>
}
