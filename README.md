# Keyboard Focus Wiring
A web page for making a settings panel work without a mouse. You sketch the panel, and it guesses where Tab, Shift+Tab and the arrows should send the focus. In each of the panel's modes it finds traps, unreachable controls, controls that Tab skips and surprising jumps, and counts the keystrokes to every control. It has no server, and is written in Stet, whose pages are experimental. It has only been tried in Chromium.

    stet run --watch    # serves it at http://127.0.0.1:8080
    stet test           # some of the tests need Chromium
    stet prove
    stet release        # writes the site to site/dist

## Using it
It opens on an example with a few faults in it. Press **Play the keys** to watch the focus fall into a trap, and **Fix it** to free it.

- **Place** controls with the tiles under the mockup, and drag them about. Select several to group them.
- **Rewire** a control by selecting it and dragging one of its six keys onto another, or from the lists on the right.
- **Choose** a member of a one-stop group, such as a set of radios, by selecting it and ticking **Chosen in its group**. Tab then enters the group there.
- **Add a page** to give the panel a strip of tabs, or make a one-stop group of page tabs the strip. Select a tab to see its page, and use **On page** to move controls there or share them.
- **Add modes,** and in each one disable or hide some controls, or open a popup.
- **Try the keys** with your own keyboard. Esc gives them back to the page.
- **File** downloads the design, or notes for developers with every wire, count and problem.

The browser saves one design, which all its tabs share. The last 200 changes of a visit can be undone, until another tab changes the design. The page itself works from the keyboard, and `?` lists the shortcuts.

## The rules that it keeps
These are proved, for any wires, any mode and any run of keys, apart from what's called tested. The files are in site/src/rules, and the terms are explained from "What was decided" on.

**The proofs stop short of the screen.** It's only tested that the page passes your keys, clicks and design to these rules, that it shows their answers and writes them in the notes, and that it never panics. REVIEWS.md begins with the bugs that are known there.

1. **The focus never lands on a hidden or disabled control, and never leaves an open popup.** It never enters a closed popup, or a page that isn't showing. Only landing on a tab changes the page, so keys never show a page whose tab is disabled or hidden. Every other control may have the focus, and a key goes to the first of them along its wires (report.stet, states.stet, focus_map.stet).
2. **Keystroke counts are the true minimum, across pages.** The keys given for a control lead to it, and no fewer do. A control is called unreachable just when it may have the focus and no keys lead to it (report.stet).
3. **Every trap comes with the keys that lead into it.** Before the last of those keys, there's still a way back to the start and its page. After it there's none, and the focus stays among the controls that the trap lists. The traps list every control where the focus can get stuck, on any page, and no other (report.stet, traps.stet).
4. **The badges, the table and the list of problems get those same answers.** The list has every trap and every unreachable control, and writing keys as "Tab ×4" loses none of them (report.stet, count_sheet.stet, findings.stet, wording.stet). The Worst column, and the totals of anything but traps, are only tested.
5. **A wire that's set by hand wins over its guess,** and every other key follows its guess. Where a key has a wire into a page and one to a shared control, the first wins on that page (wiring.stet). That dragging a key or picking from its list sets just the wire that you meant is only tested.

   **The focus starts where the mode asks,** if that control may have it. Otherwise it starts on the first control that may, on the first page that can show, or on the chosen member of that control's group if it's there and may too (start.stet).
6. **A suggested fix changes one wire, and harms no usable control,** which is one that the focus can get to and back from. On every page of every mode, such a control stays usable, Tab doesn't begin to skip it, and nothing new is trapped. A fix for a trap frees its entry, and one for unreachable or skipped controls frees at least one. Each suggestion is checked before it's offered, and the proof is that no bad one passes (fixes.stet). That a fix is ever found is only tested, and so is its effect on jumps.
7. **Every edit leaves a design that can be saved and read back unchanged,** from the browser or from a file. In that design no wire joins two pages or leads from a tab into another tab's page, each page has its tab in the strip, and what's chosen is a member of a one-stop group other than the strip (edits.stet, soundness.stet, saved.stet). A design is also checked each time that it's opened or saved, which covers Undo and Redo. That an edit does what you asked, and nothing else, is only tested.
8. **A hidden control has no say in which jumps are backward.** With the same start and the same wires, a mode reports the same jumps whatever the place, size or group of its hidden controls (jumps.stet). They can still change the guesses and the start. That deleting them gives the same jumps too is only tested.
9. **A click on the mockup moves, stretches, rewires and lassoes nothing.** It's a click if the pointer strays by at most three of the screen's pixels, across and down, or ends within three of the mockup's (gesture.stet). Measuring that is only tested, and so is that the mockup stays still in the window while something is held.
10. **In a mode with a tick, Tab alone gets to every control that may have the focus, or to its one-stop group.** That's from the start on the starting page, and from its own tab on any other. Keys can show every page whose tab may have the focus. A control is listed as skipped on a page just when some keys reach it, but Tab alone doesn't get to it or its one-stop group there (tabbing.stet, report.stet, findings.stet).
11. **Nothing on one page changes a guess on another,** whatever a control's place, size, kind or group, and whether you choose it or take its mark off (guesses.stet, wiring.stet, edits.stet). That adding or deleting a control or a group changes none either is only tested.
12. **Choosing a member marks it, and changes no arrow and no wire that was set by hand.** It's refused just when the member is on one page, and the mark is on a member that isn't on that page. On a page that has the chosen member, a guessed Tab or Shift+Tab leads to no other member of its group (edits.stet, guesses.stet, wiring.stet). A hand wire, even one from Fix it, still can. That Tab comes to the group in its turn is only tested.

**New and Open never replace a panel with work in it until you've agreed.** A panel with no controls, or the untouched example, doesn't count as work. That's checked every time, and it's proved that nothing is replaced until the check has passed (app.stet). The check itself, and the question, are only tested.

**Also only tested:**

- the reading order, of controls and of pages, though it's proved to leave out no control
- the guesses, apart from what rules 11 and 12 say
- which moves count as backward jumps or dead ends
- that a copy isn't chosen, and that a mark only goes when it should
- that the Tab, Shift+Tab and Right handles cover no badge
- that arrowing or typing to a list's entry is the same as picking it directly
- that every wire that's set by hand can be seen and removed in its control's lists
- that a double click makes one change
- which page is on show, which pages a problem names, and which are judged in a mode with no tick
- what's selected after Undo, Redo or another tab's save
- that no two controls get the same name
- the browser's part in saving and in files, and that an unreadable save is kept and downloaded unchanged
- that one browser tab doesn't erase another's work. If two save within a few milliseconds, one change may be lost

The tests compare the counts and the traps with a second method on generated wires. They compare the badges, the skipped controls, the table, the notes and a trial with a slow model that shares no code with the checks, and they use the page at random. A second model follows the keys across pages, and takes only its reading order, and its guesses with nothing chosen, from the page's own code. The largest panel that they try has 200 controls in eight modes, with no pages and with ten.

## What was decided
The brief left these open. The next section says how they carry over to a panel with pages.

- **One set of wires serves every mode.** If a wire leads to a control that can't take the focus, the focus goes on along that control's wire for the same key. If that leads nowhere, it stays put. A toolkit that skips controls in another way may behave differently.
- **A trap** is somewhere from which no keys, of any of the six, lead back to the mode's start. So a loop that holds the start isn't a trap, since no keys lead into it, and the rest is reported as unreachable. Two ways into the same dead end can be reported as two traps.
- **Tab skips a control** if some keys reach it, but pressing Tab over and over from the mode's start never lands on it. The start counts as landed on, and landing on one member of a one-stop group counts for all of them. A mode's skipped controls make one problem, listed after the unreachable controls and before the jumps. It can't be marked as intended, since a one-stop group says that.
- **A backward jump** is Tab to an earlier control in reading order, Shift+Tab to a later one, or an arrow against its direction. Wrapping from one end to the other isn't one, and nor is an arrow from a group's edge to the farthest member straight behind it. A Tab or a Shift+Tab that does nothing is reported too, as a dead end. Either can be marked as intended.
- **"It's intended" applies to that move in every mode,** as the wires do.
- **Each mode has its own reading order,** that of what it shows, as if its hidden controls had been deleted. A hidden member doesn't stretch its group, though the mockup still draws the frame round it. A disabled control is seen, so it still counts. Backward jumps and suggested fixes go by that order, in a popup too, and Tab may wrap round between its first and last stops that can be reached.
- **Guesses** read across and then down, and finish a group before moving on. A tall control or group is read between what's to its left and what's to its right, and each side keeps its own rows. Arrows stay within a group. Text fields and sliders keep left and right for themselves, and dropdowns and lists keep up and down.
- **The guesses come from all the controls, hidden or not,** and so does the start of a mode that doesn't name one. So a guessed wire may be reported as a backward jump in a mode that hides something. Rewire it, or mark it as intended.
- **A one-stop group,** such as a set of radios, is entered at its chosen member, or else at its first control. Disabling or hiding that one cuts off the rest, until you wire another way in.
- **Every popup is modal,** and a mode has at most one open. Enter and Escape aren't wired, so keys never change the mode.
- **Changing a mode's popup forgets its start,** even if the same popup is then opened again.
- **A popup goes with its last control.** One that no mode opens costs no mode its tick.
- **The notes for developers** name every control of a problem, where the page may name three and count the rest. Under each mode they list the intended moves that would otherwise be problems there, and they name each popup that no mode opens as not checked.
- **New and Open ask before they replace a panel,** unless it has no controls or is the untouched example. They go by what's saved now, whichever tab saved it, and ask again if another tab saves before the answer. A file that's refused raises no question.
- **When Undo or Redo swaps one panel for another, nothing is selected.** Within a panel the selection stays, and never passes to another control. After another tab's save, a control stays selected only if it has the same label.
- **A save that can't be read** gets a warning, which offers that exact text as a download. It stays through edits and reloads, in every tab, until it's dismissed, which discards the text. Each such save has its own warning.
- **An entry that's reached by arrows or typing in a closed list waits** until Enter, until the list is left, or until a shortcut such as Undo. It then does just what picking it directly does, in one step. The entries on the way change nothing.
- **A double click on Fix it or "It's intended" is one click,** whatever has come to lie under the pointer. Two separate clicks make two changes. The browser says which it was, except that for a second the mockup ignores a press near that spot.
- **Shift+Tab is one keystroke.**
- **Controls may share a label.** Outside the mockup they're told apart by their popup, their page or their group, as in "Cancel (Sign in)", or else numbered from the top down, as in "Browse… #2".
- **A suggested fix** changes one wire, and is offered only if it keeps rule 6. It may cut off a control that was in a trap, or bring a freed control's own jumps to light, or leave that control skipped by Tab. Only a few likely ones are tried, so there may be a fix when none is found.
- **The Tab and Right handles give way to a badge,** by moving to the nearest place that's clear of the badges, the control and its other handles. In a tight grid of narrow controls, that may be outside the grid.
- **A panel** is from 400 × 240 to 1200 × 960 pixels. Things move in steps of 8 and stop at its edges, so a size that isn't a multiple of 8 can leave one off the grid. A copy or a new control that finds no room lies over another.

## Pages
A panel may have one **strip**, which is a one-stop group of page tabs alone, outside any popup. Each of its tabs has a page. Every other control on the panel is on one page or is **shared** by all, as the tabs are. Popups belong to no page. A panel with no strip is checked just as if there were no such thing.

- **Landing on a tab shows its page,** at no extra keystroke, and no other move changes the page. If a mode disables or hides a tab, its page's controls count as hidden there. If no page can show, the shared controls remain.
- **A mode starts** on the page of the tab or control that it names, if that may have the focus. Otherwise, or if it names another shared control, it starts on the first page in reading order that can show.
- **Each page is guessed and wired as if the other pages' controls were deleted.** A guessed Tab or Shift+Tab into the strip goes to the showing page's tab.
- **A shared control's key may have a wire into each page,** and one to a shared control, which holds on the remaining pages. No wire joins two pages, and moving a control drops any that would.
- **A tab has no wire into another tab's page.** Moving a control, or putting a tab in the strip, drops any such wire, and Undo brings it back. A saved design that has one opens without it.
- **A count** is the fewest keys from the start, whichever page is showing when they arrive. **A trap** has no way back to the start with the starting page showing, and a shared control gets the mark if it's trapped on any page. A control is **unreachable** if no keys reach it on any page.
- **Skips, jumps and dead ends are judged on each page that keys can show,** and name their pages. Tab is pressed from the start on the starting page, and from its own tab on any other. Each page's skips are one problem, and a jump on several pages is listed once.
- **Deleting a tab deletes its page's controls.**

The ticket for pages left these open.

- **A shared control that keys reach on one page, but not on another, is skipped by Tab on that other.** So a tick means that it works on every page. If a wire takes Tab to another page, what it lands on there doesn't count for this one, apart from the strip.
- **A trial only says "Trapped"** if the focus is trapped on the page that's showing.
- **Wiring a shared control's key to a shared control, or to nowhere,** also drops its wire into the showing page, which would otherwise win. Taking away a wire into a page brings back the one that holds on the remaining pages, or else the guess. A popup's controls are wired as shared ones are. The page behind a popup can't be turned, so each of their wires into another page gets a list of its own.
- **If moving a control would give a key two wires on one page,** the one that already held there stays. A move that was marked as intended is forgotten once no wire could join its ends.
- **"It's intended" applies to that move on every page.**
- **A tab stays in the strip until it's deleted,** and its kind can't be changed. The strip stays one Tab stop, takes in only page tabs, and goes with its last tab. The tile "Page tab" still adds a plain shape.
- **Making the strip leaves every control shared.** A copy is on its original's page, or shared if that is, and a copy of a tab has an empty page. A group may have members on several pages, and each page has just its own.
- **The mockup follows the selection,** even after a move or an Undo. With several tabs selected, or a tab and some of a page's controls, it stays where it is. With nothing selected, choosing a mode or its start shows its starting page. Choosing a mode may also turn the page while a shared control is selected. Leaving a trial goes back to the page that was being edited.
- **Opening a problem** stays on the showing page if that's one of its own. A problem that opens by itself doesn't turn the page.
- **A page that can't show in the mode** is drawn with hidden controls and no wires when you select its tab. While no page is showing, a new control is shared.
- **A new tab** goes beside the last one if there's room, or else below the strip. Of another page's tab, only the wires to other tabs are drawn.
- **The table and the notes** list each page's controls after its tab. The notes have a table of wires for each page, and one for no page if a mode needs it.
- **A suggested fix** may change a shared control's wire on every page at once. It never adds a wire that turns the page, so a page that no keys show is only mended by taking a wire away.

## The chosen member
One member of a one-stop group may be marked as **chosen**, whatever its kind. The strip's tabs can't be. The mark is saved with the design, is the same in every mode, and isn't moved by keys.

- **Every guessed Tab or Shift+Tab into the group leads to it.** Choosing changes no arrow, and no wire that was set by hand.
- **A mode that names no start, and would start in that group,** starts on it.
- **A control that's on one page can't be chosen** while its group's mark is on a shared member, or on a member on another page. Its details name that member, so that you can take the mark off first. A shared control can take the mark from any member.
- **The mark goes** when another member is chosen, when its control is deleted or leaves the group, and when the group stops being one Tab stop or becomes the strip. A copy isn't chosen.
- **The mockup shows it** as a filled dot on a radio, and as a dark frame with a dot in its corner on any other kind. The notes list the chosen controls.

The ticket left these open.

- **If a mode disables or hides the chosen member,** the focus passes over it as over any control, so Tab goes on past the group and the rest are reported as unreachable. A mode that would start in that group starts on its first member that may have the focus.
- **A mode whose named start can't have the focus** starts as if it named none, so it too may start on the chosen member.
- **A group with members on several pages has one mark.** A page that doesn't have the chosen member enters the group, and starts in it, as if nothing were chosen. Moving the control to another page, or changing its kind, keeps the mark.
- **A suggested fix** that adds a wire may lead to any member, as a wire set by hand may. So Fix it may lead past the chosen member in every mode, even to mend just one.

## The code
In site/src, rules/ has plain functions with no vars or views, state/ has the vars, board/ draws the mockup, and panels/ has what's round it.

It uses Stet's look, icons, data_table, undo, uploads, dialog, menus, toasts, tooltips and shortcuts. It leaves these parts:

- **zoomable** takes drags and arrow keys for panning, and the board needs both for itself.
- **tabs** would suit the modes, but a mode governs the whole page and not one panel beside the list. The mockup's own tabs are shapes in a drawing, to be dragged and wired.
- **sortable** has nothing to order, since the Tab order comes from positions and wires.
- **panes** would keep three columns on a phone, where these have to stack.
- **combobox** is more than a wire's target needs. A plain select can already be typed into, and panels/pick_list.stet keeps it from acting on the entries on the way.
