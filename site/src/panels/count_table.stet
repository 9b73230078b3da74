// The table of keystrokes, with a column for each mode.
import extra/data_table { column }
import ../rules/count_sheet { Cell, Row }
import ../rules/names
import ../state/workspace

pub view CountTable() {
  live rows = count_sheet.rows(workspace.named, workspace.wiring, workspace.checkups)
  live columns = [column("control", "Control", width: 176)]
    + [column("page", "Page", width: 88)].filter(_ => workspace.design.strip is not none)
    + workspace.design.modes.map(
      mode => column(
        "{mode.id}",
        names.of_mode(mode),
        sortable: false,
        width: 78,
        numeric: true,
        has_data: false,
      )
    )
    + [column("worst", "Worst", width: 72, numeric: true)]
  live table = data_table.table(@rows, row => "{row.at}", @columns, is_paged: false)

  <section class="sheet">
    <h2>"Fewest keystrokes, in every mode"</h2>
    <data_table.Table
      table={@table}
      label="Keystrokes"
      empty="Add a control to see its counts."
      cards={false}
    >
      view cell(row, field) {
        match field {
          "control" => "{row.control}"
          "page" => "{row.page}"
          "worst" => <Count cell={row.worst_cell()}/>
          else => <ModeCount row={row} field={field}/>
        }
      }
    </data_table.Table>
  </section>
}

view ModeCount(row: Row, field: Str) {
  checkup = workspace.checkups.first_where(each => each.mode.id == field.to_int()) else return

  <Count cell={count_sheet.cell(workspace.design, checkup, row.at)}/>
}

// The longer the way to a control, the deeper its tint.
view Count(cell: Cell) {
  match cell {
    :count(count) => <span class="tinted" style.--depth="{min(count, 12) * 3}%">{cell.text()}</span>
    :trapped(_) => <span class="tinted problem" data-kind="trap">{cell.text()}</span>
    :unreachable => <span
      class="tinted problem"
      data-kind="unreachable"
      role="img"
      aria-label="unreachable"
    >
      {cell.text()}
    </span>
    else => <span class="absent">{cell.text()}</span>
  }
}
