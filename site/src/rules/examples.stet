// The design that a first visit opens. It has a trap, some unreachable and skipped controls and
// a backward jump, of the kinds that real panels have.
import ./bounds { Bounds }
import ./design { Control, Design, Group, Id, Kind, Mode, Popup, Wire }

const schedule = 31
const destination = 32
const encryption = 33
const skipping = 34
const restoring = 41

const cloud = 4
const skipped_folders = 10
const add_folder = 11
const remove_folder = 12
const not_now = 17

pub fn backup_settings() -> Design {
  Design {
    title: "Backup settings",
    controls: panel_controls() + popup_controls(),
    groups: [
      Group { id: schedule, name: "Schedule" },
      Group { id: destination, name: "Back up to", is_one_stop: true },
      Group { id: encryption, name: "Encryption" },
      Group { id: skipping, name: "Leave out" },
    ],
    popups: [Popup { id: restoring, name: "Restore the defaults?" }],
    modes: [
      Mode { id: 51, name: "First run", disabled: [remove_folder] },
      Mode { id: 52, name: "Everyday" },
      Mode { id: 53, name: "Offline", disabled: [cloud] },
      Mode {
        id: 54,
        name: "Managed by IT",
        disabled: [7, 13],
        hidden: [skipped_folders, add_folder, remove_folder],
      },
      Mode { id: 55, name: "Confirming", popup: restoring, start: not_now },
    ],
    wires: [
      Wire { from: add_folder, key: :tab, to: skipped_folders },
      Wire { from: skipped_folders, key: :shift_tab, to: add_folder },
    ],
  }
}

fn panel_controls() -> List<Control> {
  [
    control(1, :checkbox, "Back up automatically", (56, 64, 256, 24), group: schedule),
    control(2, :dropdown, "Every evening", (56, 112, 256, 32), group: schedule),
    control(3, :slider, "Keep 90 days", (56, 168, 256, 24), group: schedule),
    control(cloud, :radio, "Cloud storage", (56, 264, 256, 24), group: destination),
    control(5, :radio, "Network drive", (56, 304, 256, 24), group: destination),
    control(6, :radio, "External disk", (56, 344, 256, 24), group: destination),
    control(7, :checkbox, "Encrypt backups", (400, 64, 280, 24), group: encryption),
    control(8, :field, "Passphrase", (400, 112, 280, 32), group: encryption),
    control(9, :checkbox, "Show passphrase", (400, 168, 280, 24), group: encryption),
    control(skipped_folders, :list, "Skipped folders", (400, 264, 160, 104), group: skipping),
    control(add_folder, :button, "Add…", (600, 264, 80, 32), group: skipping),
    control(remove_folder, :button, "Remove", (600, 320, 80, 32), group: skipping),
    control(13, :button, "Restore defaults…", (40, 424, 152, 32)),
    control(14, :button, "Cancel", (480, 424, 96, 32)),
    control(15, :button, "Save", (600, 424, 96, 32)),
  ]
}

fn popup_controls() -> List<Control> {
  [
    control(16, :checkbox, "Keep my skipped folders", (224, 200, 272, 24)),
    control(not_now, :button, "Not now", (280, 264, 96, 32)),
    control(18, :button, "Restore", (400, 264, 96, 32)),
  ].map(inside => Control { ..inside, popup: restoring })
}

fn control(
  id: Id,
  kind: Kind,
  label: Str,
  place: (Int, Int, Int, Int),
  group: Id? = none,
) -> Control {
  (x, y, width, height) = place
  Control { id, kind, label, bounds: Bounds { x, y, width, height }, group }
}
