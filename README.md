# Keyboard Focus Wiring
This web page helps a designer make a settings panel work without a mouse. You sketch the panel's controls in a mockup, and it guesses where Tab, Shift+Tab and the four arrows should send the focus from each one. Each of those links is a **wire**, and you can set any of them by hand.

You then describe the panel's **modes**, such as "Offline", in which some controls are disabled or hidden, or a popup is open. In each mode, the web page counts the keystrokes to every control, and lists the problems that someone with only a keyboard would meet. The worst is a **trap**, a place from which no keys lead back to where the focus started. A mode with no problems gets a **tick**.

## Running it
It's written in Stet, and has no server of its own.

    stet run --watch    # serves it at http://127.0.0.1:8080
    stet test           # some of the tests need Chromium
    stet prove
    stet release        # writes the site to site/dist

### From a problem to the notes for developers
A first visit opens an example called "Backup settings". **File → Open the example** brings it back later.

1. The mode "First run" is showing, and its first problem is "Trap at “Add…”". Press **Play the keys**. After four presses of Shift+Tab, the line under the mockup says "Trapped: no key leads back."
2. The problem suggests "Put Tab from “Add…” back to its guess, “Remove”." Press **Fix it**, and the problems in all the modes fall from 16 to 5.
3. One problem is left in this mode, "Shift+Tab jumps backward". Press **Fix it** again.
4. Click the mode "Offline", where "No keys lead to “Network drive” and “External disk”." Press **Fix it**, and all five modes have a tick.
5. Pick **File → Download notes for developers**. The file, "Backup settings.focus.md", has every wire, count and remaining problem. Its table of wires includes the one that you just added:

       | From | Tab | Shift+Tab | Left arrow | Right arrow | Up arrow | Down arrow |
       | Show passphrase | Network drive | Passphrase | – | – | Passphrase | – |

### Making a panel of your own
Begin with **File → New empty panel**. Add controls with the tiles under the mockup, and drag them into place. To group several, Shift-click them or drag a **lasso** round them. To set a wire, select a control and drag one of the six **handles** round it onto another control, or use the lists on the right. Press **New mode** for each mode, and disable or hide controls in it. **Try the keys** begins a **trial**, in which you use the panel with your own keyboard, until you press Esc. The web page itself works from the keyboard, and `?` lists its shortcuts.

## The rules
SPEC.md is the owner's brief, and the rest of the rules are here. From now on, a "page" is always one of the panel's own.

### Controls, groups and popups
- A panel is from 400 × 240 to 1200 × 960 pixels. Things move on a grid, in steps of 8, and stop at its edges.
- Tab stops just once in a **one-stop group**, such as a set of radios, and the arrows move within it.
- Every popup is modal, and a mode has at most one open. A popup goes with its last control. One that no mode opens isn't checked, and costs no mode its tick.
- Controls may share a label. Outside the mockup they're told apart by their popup, their page or their group, as in "Cancel (Sign in)", or else numbered from the top down, as in "Browse… #2".

### Pages
A panel may have one **strip**, which is a one-stop group of page tabs alone, outside any popup. Each of its tabs has a **page**. Every other control on the panel is on one page, or is **shared** by them all, as the tabs are. Popups belong to no page, and a group may have members on several.

- **Add a page** makes the strip or adds to it. The new tab goes beside the last one if there's room, or else below the strip. The tile **Page tab** adds a plain control, which has no page unless it joins the strip. Making a one-stop group of those the strip leaves every control shared.
- The strip stays one Tab stop, takes in only page tabs, and goes with its last tab. A tab can't leave it or change its kind, and deleting a tab deletes its page's controls.
- A new control goes on the page that's showing, or is shared if none is. A copy is on its original's page, or shared if that is, and a copy of a tab has an empty page.
- Landing on a tab shows its page, at no extra keystroke, and no other move changes the page.
- If a mode disables or hides a tab, its page can't show, and that page's controls count as hidden. If no page can show, the shared controls remain.

### The chosen member
One member of a one-stop group other than the strip may be **chosen**, whatever its kind. To give it that **mark**, select it and tick **Chosen in its group**. The mockup shows a filled dot on a radio, and a dark frame with a dot on any other kind.

- A group has one mark, which is saved with the design, is the same in every mode, and isn't moved by keys. A page that doesn't have the chosen member acts as if nothing were chosen.
- A shared control can take the mark from any member. A control that's on a page can take it only from a member on that page. Otherwise its details name the member to take it off first.
- The mark goes when another member is chosen, when its control is deleted or leaves the group, and when the group stops being one Tab stop or becomes the strip. It stays if its control changes page or kind. A copy isn't chosen.

### Guesses
- The **reading order** goes across and then down, and finishes a group before it moves on. A tall control or group is read between what's to its left and what's to its right, and each side keeps its own rows.
- Tab and Shift+Tab follow that order. They enter the strip at the showing page's tab, and any other one-stop group at its chosen member, or else at its first control.
- An arrow stays within its group. Text fields and sliders keep left and right for themselves, and dropdowns and lists keep up and down.
- Each page is guessed as if the other pages' controls were deleted. Controls that a mode hides still count.

### Wires
- One set of wires serves every mode. If a wire leads to a control that can't take the focus, because it's disabled, hidden or on the wrong side of a popup, the focus goes on along that control's wire for the same key. If that leads nowhere, it stays put. So disabling or hiding the way into a one-stop group cuts off the rest, until you wire another.
- A wire that's set by hand wins over its guess. A key of a shared control, or of a popup's, may have a wire into each page, and one more that holds on the remaining pages. Taking away a wire into a page brings back that other one, or else the guess.
- Wiring such a key to a shared control, or to nowhere, also drops its wire into the showing page, which would otherwise win.
- The page behind a popup can't be turned, so each wire from a popup into another page gets a list of its own.
- No wire joins two pages, or leads from a tab into another tab's page. Moving a control, or putting a tab in the strip, drops any wire that would. If a move would give a key two wires on one page, the one that already held there stays.

### Where a mode starts
1. It starts on the control that it names, if that may have the focus.
2. Otherwise it starts on the first control in reading order that may, or on the chosen member of that control's group if that may too.

In the first case, a tab or a page's control brings its own page. Otherwise the starting page is the first in reading order that can show. Like the guesses, this order counts hidden controls. Any change of a mode's popup forgets the start that it named.

### Counts and problems
A control's **count** is the fewest keys from the start to it, whichever page is showing when they arrive. Shift+Tab is one keystroke. The count is on the control's **badge**, and in the table under the mockup. The problems are listed in this order:

1. A **trap** is somewhere from which none of the six keys leads back to the start, with the starting page showing. So a loop that holds the start isn't a trap, and what it cuts off is unreachable. A shared control's badge says that it's trapped if it is on any page, but a trial says so only on that page.
2. A control is **unreachable** if it may have the focus, but no keys reach it on any page.
3. **Tab skips** a control if some keys reach it, but pressing Tab over and over never lands on it. Tab is pressed from the start on the starting page, and from its own tab on any other. That first control counts as landed on, and so does all of a one-stop group if one member is. What Tab lands on after it leaves a page doesn't count for that page, apart from the strip. So a shared control has to work on every page. Each page's skips are one problem.
4. A **backward jump** is Tab to an earlier control, Shift+Tab to a later one, or an arrow against its direction. Wrapping from one end to the other of what can be reached isn't one, and nor is an arrow from a group's edge to the farthest member straight behind it. A **dead end** is a Tab or a Shift+Tab that does nothing, and is listed with the jumps.

Skips, jumps and dead ends are judged on each page that keys can show, and name their pages. A jump on several pages is listed once.

Jumps and suggested fixes go by the reading order of what the mode shows, as if its hidden controls had been deleted. A disabled control is seen, so it counts. A hidden one doesn't stretch its group, though the mockup still draws the frame round it. Since the guesses do count hidden controls, even a guess can be a jump.

### Mending a problem
- **Fix it** changes one wire, and only if that harms no **usable** control, which is one that the focus can get to and back from. It may cut off a control that was in a trap, bring a freed control's own jumps to light, or leave that control skipped by Tab.
- Its wire is like any that's set by hand, so it holds in every mode, may hold on every page, and may lead past a chosen member. It never adds a wire that turns the page, so a page that no keys show is only mended by taking a wire away.
- **It's intended** accepts a jump or a dead end, in every mode and on every page. That's forgotten once no wire could join its ends. Skips can't be accepted, since a one-stop group is the way to say that.

### What's on show
- The mockup shows the page of what's selected, even after a move or an Undo. It stays where it is for several tabs, or for a tab with some of a page's controls. Picking a mode or its start shows the starting page, unless the selection has a page of its own.
- Leaving a trial goes back to the page that was being edited.
- Opening a problem stays on the showing page if that's one of its own. A problem that opens by itself doesn't turn the page.
- A page that can't show in the mode is drawn with hidden controls and no wires when you select its tab. Of another page's tab, only the wires to other tabs are drawn.
- The Tab and Right handles give way to a badge, by moving to the nearest place that's clear of the badges, the control and its other handles. The Shift+Tab handle slides sideways.
- The table and the notes list each page's controls after its tab.
- The notes have a table of wires for each page, and one for no page if a mode needs it. They name every control of a problem, where the screen may name three and count the rest. They also list the chosen controls, the accepted moves that would be problems in each mode, and the popups that weren't checked.

### Clicks and lists
- A press on the mockup is a **click** if the pointer strays by at most three of the screen's pixels, across and down, or ends within three of the mockup's. The mockup stays still in the window while something is held.
- A double click on **Fix it** or **It's intended** is one click, whatever has come to lie under the pointer. The browser says what was a double click, except that for a second the mockup ignores a press near that spot. A double click also deletes just one mode, dismisses one warning, or answers one question about replacing a panel.
- An entry that's reached by arrows or typing in a closed list waits until Enter, until the list is left, or until a shortcut such as Undo. It then does just what picking it directly does, in one step.

### Saving and Undo
- The browser saves one design, which all its tabs share. The last 200 changes of a visit can be undone, until another browser tab changes the design.
- **New** and **Open** ask before they replace a panel, unless it has no controls or is the untouched example. They go by what's saved now, and ask again if another browser tab saves before the answer. A file that's refused raises no question.
- When Undo or Redo swaps one panel for another, nothing is selected. Within a panel the selection stays, and never passes to another control. After another browser tab's save, a control stays selected only if it has the same label.
- A save that can't be read gets its own warning, which offers that exact text as a download. It stays through edits and reloads, in every browser tab, until it's dismissed, which discards the text.
- A saved design with a wire from a tab into another tab's page opens without that wire.

## What is proved
These must always hold. `stet prove` shows that they do, for any wires, any mode and any run of keys. The files are in site/src/rules.

1. **The focus never lands on a hidden or disabled control, and never leaves an open popup.** It never enters a closed popup, or a page that isn't showing, and only landing on a tab changes the page. Every other control may have the focus, and a key goes to the first of them along its wires (report.stet, states.stet, focus_map.stet).
2. **Counts are the true minimum.** The keys given for a control lead to it, and no fewer do. A control is called unreachable just when it is (report.stet).
3. **Every trap comes with the keys that lead into it.** Before the last of them there's still a way back. After it there's none, and the focus stays among the controls that the trap lists. The traps list every control where the focus can get stuck, and no other (report.stet, traps.stet).
4. **The badges, the table and the list of problems get those same answers.** The list has every trap and every unreachable control, and writing keys as "Tab ×4" loses none of them (count_sheet.stet, findings.stet, wording.stet).
5. **In a mode with a tick, Tab alone gets to every control that may have the focus, or to its one-stop group,** and keys can show every page whose tab may have the focus. A control is listed as skipped just when it is (tabbing.stet, findings.stet).
6. **A wire that's set by hand wins over its guess,** and one into the showing page wins over one for the remaining pages. Every other key follows its guess (hand_wires.stet, wiring.stet).
7. **A mode starts where the rule above says** (start.stet).
8. **A suggested fix changes one wire, and harms no usable control.** On every page of every mode, such a control stays usable, Tab doesn't begin to skip it, and nothing new is trapped. A fix for a trap frees its entry, and one for unreachable or skipped controls frees at least one. Each suggestion is checked before it's offered, and the proof is that no bad one passes (fixes.stet, fix_checks.stet).
9. **Nothing on one page changes a guess on another,** whatever a control's place, size, kind or group, and whether you choose it or take its mark off (guesses.stet, mark_edits.stet).
10. **Choosing a member marks it, unless the rule above refuses, and changes no arrow and no wire that was set by hand.** On a page that has the chosen member, a guessed Tab or Shift+Tab leads to no other member of its group (mark_edits.stet, guesses.stet, wiring.stet).
11. **A hidden control has no say in which jumps are backward.** With the same start and the same wires, a mode reports the same jumps whatever the place, size or group of its hidden controls (jumps.stet).
12. **Every edit leaves a design that can be saved and read back unchanged,** from the browser or from a file. In it no wire joins two pages or leads from a tab into another tab's page, each page has its tab in the strip, and what's chosen is a member of a one-stop group other than the strip. A design is also checked each time that it's opened or saved, which covers Undo and Redo (edits.stet, soundness.stet, saved.stet).
13. **A click on the mockup moves, stretches, rewires and lassoes nothing** (gesture.stet).
14. **New and Open replace nothing until they've checked** that the panel has no work in it, or that you've agreed (site/src/app.stet).

## What is only tested
The proofs stop short of the screen. It's only tested that the web page passes your keys, clicks and design to those rules, that it shows their answers and writes them in the notes, and that it never panics. Any rule that the list above doesn't give is at most tested. These are the ones most easily taken for proved:

- The reading order and the guesses are only tested, apart from 9 and 10, and that the order leaves out no control. So is that Tab comes to a group in its turn, and that adding or deleting a control or a group changes no guess on another page.
- Which moves count as jumps or dead ends is only tested, and so is that deleting the hidden controls gives the same jumps.
- So are the table's Worst column, the totals of anything but traps, which pages a problem names, and which pages are judged in a mode with no tick.
- It's only tested that a fix is ever found, and what it does to jumps.
- It's only tested that an edit does what you asked and nothing else, that a handle or a list sets just the wire that you meant, and that every wire that's set by hand can be seen and removed in its control's lists.
- Measuring how far the pointer strayed in 13 is only tested, and so is the check itself in 14.
- So is the browser's part in saving and in files, and that one browser tab doesn't erase another's work.

The tests compare the counts and the traps with a second method on generated wires. They compare the badges, the skips, the table, the notes and a trial with a slow model that shares no code with the checks. A second model follows the keys across pages, and takes only its reading order, and its guesses with nothing chosen, from the real code. They also use the web page at random, and follow the example above. Their largest panel has 200 controls in eight modes, with no pages and with ten.

## Known limits
Three bugs are open:

- The lasso also takes controls behind a popup or in a closed one, and they turn up selected in another mode.
- The Shift+Tab and Down handles of a control at the panel's bottom edge can't be pressed in their middles. The lists on the right still work.
- A popup at the panel's top right corner can cover "Try the keys".

There are some other limits:

- Stet's web pages are experimental, and this one has only been tried in Chromium.
- Enter and Escape aren't wired, so keys never change the mode.
- A toolkit that passes over disabled controls in another way may behave differently.
- Only a few likely fixes are tried, so there may be one when none is found.
- Two ways into the same trap can be reported as two traps.
- If two browser tabs save within a few milliseconds, one change may be lost.
- A copy or a new control that finds no room lies over another. A panel whose size isn't a multiple of 8 can leave a control off the grid.
- In a tight grid of narrow controls, the Tab and Right handles may move outside the grid.

## The code
In site/src, rules/ has plain functions with no vars or views, state/ has the vars, board/ draws the mockup, and panels/ has what's round it. Begin with rules/design.stet, which says what's saved, and then hand_wires.stet and report.stet beside it. The tests' shared helpers are browser_steps.tests, and the files in rules/ with "sample" in their names.

It uses Stet's look, icons, data_table, undo, uploads, dialog, menus, toasts, tooltips and shortcuts. It leaves these parts:

- **zoomable** takes drags and arrow keys for panning, and the board needs both for itself.
- **tabs** would suit the modes, but a mode governs the whole web page and not one panel beside the list. The mockup's own tabs are shapes in a drawing, to be dragged and wired.
- **sortable** has nothing to order, since the Tab order comes from positions and wires.
- **panes** would keep three columns on a phone, where these have to stack.
- **combobox** is more than a wire's target needs. A plain select can already be typed into, and panels/pick_list.stet keeps it from acting on the entries on the way.
