// What's wrong in the current mode. One finding is open at a time, and is lit up on the board.
import icons { Icon }
import ../rules/findings { Finding }
import ../rules/wording
import ../state/workspace
import ./key_run { KeyRun }
import ./remedies { Intended, Remedies }

pub view FindingList() {
  <section id="findings" tabindex="-1">
    <h2>"Problems in this mode"</h2>
    for at, finding in workspace.checkup.findings key at { <FindingCard finding={finding}/> }
    if workspace.report.start is none {
      <p class="verdict muted">"Nothing can take the focus in this mode."</p>
    } else if workspace.checkup.findings.is_empty() {
      <AllClear/>
    }
    <Intended/>
  </section>
}

view AllClear() {
  farthest = workspace.wiring.order.filter_map(at => workspace.report.keystrokes(at)).max() else 0

  <div class="verdict note" data-kind="clear">
    <strong><Icon name={icons.circle_check}/>"None found"</strong>
    <p>
      "Every control that can take the focus is within "
      "{farthest.with_noun("keystroke", "keystrokes")} of the start, and has a way back."
    </p>
  </div>
}

view FindingCard(finding: Finding) {
  live is_open = workspace.open_finding == finding

  <article class="finding note" class.open={@is_open} data-kind={finding.kind()}>
    <button class="plain" aria-expanded={@is_open} on.click={workspace.show_finding(finding)}>
      <strong>
        <Icon name={icon_for(finding)}/>
        {wording.title(workspace.named, workspace.checkup, finding)}
      </strong>
      <span>{wording.explanation(workspace.named, workspace.checkup, finding)}</span>
    </button>
    if finding.keys(workspace.report) is some(keys) and (@is_open or finding is :trap(_)) {
      <p class="way-in"><span class="muted">"From the start: "</span><KeyRun keys={keys}/></p>
    }
    if @is_open { <Remedies finding={finding}/> }
  </article>
}

fn icon_for(finding: Finding) -> icons.Drawing {
  match finding {
    :trap(_) => icons.lock
    :unreachable(_) => icons.unplug
    :skipped(_, _) => icons.redo_dot
    :jump(jump) => if jump.is_dead_end() { icons.ban } else { icons.undo_2 }
  }
}
