// The buttons that add a control, below the board.
import icons { Icon }
import ../rules/design { Kind }
import ../state/selection
import ../state/workspace

pub view Palette() {
  <div class="tiles" role="group" aria-label="Add to the mockup">
    for kind in Kind.all {
      <button aria-label="Add a {kind.label.lower_ascii()}" on.click={selection.add(kind)}>
        <Icon name={icon_for(kind)}/>
        {kind.label}
      </button>
    }
    <button aria-label="Add a page" on.click={selection.add_page()}>
      <Icon name={icons.panels_top_left}/>"Add a page"
    </button>
    <button aria-label="Add a popup" on.click={workspace.add_popup()}>
      <Icon name={icons.app_window}/>"Popup"
    </button>
  </div>
}

fn icon_for(kind: Kind) -> icons.Drawing {
  match kind {
    :button => icons.rectangle_horizontal
    :checkbox => icons.square_check
    :radio => icons.circle_dot
    :field => icons.text_cursor_input
    :dropdown => icons.square_chevron_down
    :slider => icons.sliders_horizontal
    :list => icons.list
    :tab => icons.notebook_tabs
  }
}
