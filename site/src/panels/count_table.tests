import test_tabs { css, open_tab }
import ../browser_steps { open_design, select }
import ../rules/design { Mode }
import ../rules/page_samples { dialog, network }

with test_tabs

test "the table has each control's count in each mode, in reading order" {
  tab = open_tab("/")
  expect tab.texts(css(".sheet thead tr"))
    == ["Control First run Everyday Offline Managed by IT Confirming Worst"]
  rows = tab.texts(css(".sheet tbody tr"))
  expect rows.size == 18
  expect rows[3] == "Encrypt backups 3 3 3 disabled – 3"
  expect rows[7] == "Network drive 7 7 ∞ 6 – ∞"
  expect rows[10] == "Add… 4, trap 5 5 hidden – 5"
  expect rows[17] == "Restore – – – – 1 1"
  expect tab.texts(css(".sheet [data-kind=trap]")) == ["5, trap", "4, trap"]
  expect tab.texts(css(".sheet [data-kind=unreachable]")) == ["∞", "∞", "∞", "∞"]
}

test "the table follows a change, and sorts the worst to the top" {
  tab = open_tab("/")
  select(tab, 4)
  tab.click("Delete")
  tab.click("Worst")
  tab.click("Worst")
  expect tab.texts(css(".sheet tbody tr"))[0] == "External disk 7 7 7 6 – 7"
}

test "the table says which page each control is on" {
  var design = dialog()
  design.modes.push(Mode { id: 2, name: "Offline", disabled: [network] })
  tab = open_design(design)
  expect tab.texts(css(".sheet thead tr")) == ["Control Page Everyday Offline Worst"]
  rows = tab.texts(css(".sheet tbody tr"))
  expect rows.size == 19 and rows[18] == "OK (shared) 1 1 1"
  expect rows[6..9]
    == ["Time zone General 2 2 2", "Network (shared) 1 disabled 1", "No proxy Network 2 hidden 2"]
}
