import ./examples { backup_settings }
import ./keys { Key }

const list_loops_on = Finding.jump(Jump { from: 9, key: :shift_tab, to: 10 })
const add_loops_back = Finding.jump(Jump { from: 10, key: :tab, to: 9 })

fn dead_end(at: Size, key: Key) -> Finding { :jump(Jump { from: at, key, to: at }) }

fn example_checkups() -> List<Checkup> {
  design = backup_settings()
  check_every_mode(design, Wiring.of(design))
}

test "each of the example's modes has the problems that it was built to show" {
  [first_run, everyday, offline, managed, confirming] =
    example_checkups() else panic("it has five modes")
  keys: Route = [:shift_tab, :shift_tab, :shift_tab, :shift_tab]
  expect first_run.findings
    == [:trap(Trap { keys, entry: 10, members: [9, 10] }), list_loops_on, add_loops_back]
  expect everyday.findings == [list_loops_on, add_loops_back]
  expect offline.findings == [:unreachable([4, 5]), list_loops_on, add_loops_back]
  expect managed.findings
    == [dead_end(3, :tab), dead_end(4, :tab), dead_end(5, :tab), dead_end(13, :shift_tab)]
  expect confirming.findings == []
}

test "the keys that show a jump end with the jump itself" {
  report = example_checkups()[0].report
  expect add_loops_back.keys(report) == some([:shift_tab, :shift_tab, :shift_tab, :shift_tab, :tab])
}
