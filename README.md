# Keyboard Focus Wiring
A web page for making a settings panel work without a mouse. You sketch the panel, and it guesses where Tab, Shift+Tab and the arrows should send the focus. In each of the panel's modes it finds traps, unreachable controls and surprising jumps, and counts the keystrokes to every control. It has no server, and is written in Stet, whose pages are experimental. It has only been tried in Chromium.

    stet run --watch    # serves it at http://127.0.0.1:8080
    stet test           # some of the tests need Chromium
    stet prove
    stet release        # writes the site to site/dist

## Using it
It opens on an example with a few faults in it. Press **Play the keys** to watch the focus fall into a trap, and **Fix it** to free it.

- **Place** controls with the tiles under the mockup, and drag them about. Select several to group them.
- **Rewire** a control by selecting it and dragging one of its six keys onto another, or from the lists on the right.
- **Add modes,** and in each one disable or hide some controls, or open a popup.
- **Try the keys** with your own keyboard. Esc gives them back to the page.
- **File** downloads the design, or notes for developers with every wire, count and problem.

The design is saved in the browser, the last 200 changes of a visit can be undone, and the page itself works from the keyboard. Press `?` for the shortcuts.

## The rules that it keeps
These three are proved, for any wires, any mode and any run of keys. They're the claims of `Report.of`, in site/src/rules/report.stet.

1. **The focus never lands on a hidden or disabled control, and never leaves an open popup.** Nor does it enter a closed one. No other control is barred from it, and a key goes to the first control along its wires that may have it.
2. **Keystroke counts are the true minimum.** The keys given for a control do lead to it, no shorter run does, and a control is called unreachable just when it could take the focus and no keys lead to it.
3. **Every trap comes with the keys that lead into it.** After those keys, no others lead back to the start, or to a control that the trap doesn't list. None is missed: a control that can be reached either has a way back or is in a reported trap.

The proofs begin with a finished set of wires, and end with a mode's report. These parts are only tested:

- guessing the wires, laying yours over them, and choosing which control the focus starts on
- that a trap lists no control that has a way back, and that its keys stop at the point of no return
- backward jumps, dead ends and suggested fixes
- editing, saving, files, and all that the page draws or says, including copying the counts into the badges, the table and the notes

The tests compare the counts and the traps with a second method on generated wires, read figures back from the page, and use it at random. On generated panels, they check that a mode reports the same jumps once its hidden controls are deleted, given the same start and with each key landing where it did. The largest panel that they try has 200 controls in eight modes.

## What was decided
The brief left these open.

- **One set of wires serves every mode.** If a wire leads to a control that can't take the focus, the focus goes on along that control's wire for the same key. If that leads nowhere, it stays put. A toolkit that skips controls in another way may behave differently.
- **A trap** is somewhere from which no keys, of any of the six, lead back to the mode's start. So if the focus can't leave the start, the rest is reported as unreachable. Two ways into the same dead end can be reported as two traps.
- **A backward jump** is Tab to an earlier control in reading order, Shift+Tab to a later one, or an arrow against its direction. Wrapping from one end to the other isn't one. A Tab or a Shift+Tab that does nothing is reported too, as a dead end. Either can be marked as intended.
- **Each mode has its own reading order,** that of what it shows, as if its hidden controls had been deleted. A hidden member doesn't stretch its group, though the mockup still draws the frame round it. A disabled control is seen, so it still counts. Backward jumps and suggested fixes go by that order, in a popup too, and Tab may wrap round between its first and last stops that can be reached.
- **Guesses** read across and then down, and finish a group before moving on. Arrows stay within a group. Text fields and sliders keep left and right for themselves, and dropdowns and lists keep up and down.
- **The guesses come from all the controls, hidden or not,** and so does the start of a mode that doesn't name one. So a guessed wire may be reported as a backward jump in a mode that hides something. Rewire it, or mark it as intended.
- **A one-stop group,** such as a set of radios, is entered at its first control. Disabling that one cuts off the rest, until you wire another way in.
- **Every popup is modal,** and a mode has at most one open. Enter and Escape aren't wired, so keys never change the mode.
- **Shift+Tab is one keystroke.**
- **A suggested fix** changes one wire, and is offered only if it traps or cuts off no control that was usable, in any mode. Only a few likely ones are tried, so there may be a fix when none is found.
- **A panel** is from 400 × 240 to 1200 × 960 pixels, and things move on a grid of 8.

## The code
In site/src, rules/ has plain functions with no vars or views, state/ has the vars, board/ draws the mockup, and panels/ has what's round it.

It uses Stet's look, icons, data_table, undo, uploads, dialog, menus, toasts, tooltips and shortcuts. It leaves these parts:

- **zoomable** takes drags and arrow keys for panning, and the board needs both for itself.
- **tabs** would suit the modes, but a mode governs the whole page and not one panel beside the list.
- **sortable** has nothing to order, since the Tab order comes from positions and wires.
- **panes** would keep three columns on a phone, where these have to stack.
- **combobox** is more than a wire's target needs. A plain select can already be typed into.
