// A mockup of a dialog, wired for Tab and the arrow keys, and checked in each of its modes.
import widgets/toasts { ToastList }
import widgets/tooltips { Tooltips }
import ./board/board { Board }
import ./board/keypad { Keypad }
import ./board/palette { Palette }
import ./board/toolbar { Legend, Toolbar }
import ./panels/count_table { CountTable }
import ./panels/finding_list { FindingList }
import ./panels/group_editor { GroupEditor }
import ./panels/help { FirstSteps, Help }
import ./panels/inspector { Inspector }
import ./panels/mode_editor { ModeEditor }
import ./panels/mode_list { ModeList }
import ./panels/panel_editor { PanelEditor }
import ./panels/top_bar { TopBar }
import ./panels/trial_log { TrialLog }
import ./panels/unread_warnings { UnreadWarnings }
import ./panels/wire_editor { WireEditor }
import ./state/commands
import ./state/document
import ./state/double_clicks
import ./state/selection
import ./state/steady_height
import ./state/trial
import ./state/unread

// The design is only saved by way of the test that it can be read back. `discard` only removes.
claim never uses Storage.set except [document.save, unread.discard]

// Another panel is only put in place once what's saved has been found free to go.
claim before document.replace_with(_) { document.may_replace returned true }

view Page() {
  <div
    class="app"
    class.held={steady_height.is_held}
    style.--held-height="{steady_height.pixels}px"
    on.mount={double_clicks.listen()}
    on.keydown={commands.hear(event)}
  >
    <TopBar/>
    <aside class="sidebar checks" aria-label="Checks"><ModeList/><FindingList/></aside>
    <main class="desk">
      <Stage/>
      <div class="counts"><CountTable/></div>
    </main>
    <aside class="sidebar details" aria-label="Details">
      <Details/>
    </aside>
    if commands.shows_help { <Help on.close={commands.close_help()}/> }
    <Tooltips/>
    <ToastList/>
  </div>
}

view Stage() {
  <div class="stage">
    <UnreadWarnings/>
    <Toolbar/>
    <Board/>
    if trial.is_on { <Keypad/> } else { <Legend/><Palette/> }
  </div>
}

view Details() {
  if trial.is_on {
    <TrialLog/>
  } else if not selection.ids.is_empty() {
    <Inspector/>
    if selection.only is some(at) { <WireEditor at={at}/> }
    <GroupEditor/>
  } else {
    <ModeEditor/>
    <PanelEditor/>
    <FirstSteps/>
  }
}
