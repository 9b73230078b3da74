# Keyboard Focus Wiring
A web page for making a settings panel work without a mouse. You sketch the panel, and it guesses where Tab, Shift+Tab and the arrows should send the focus. In each of the panel's modes it finds traps, unreachable controls, controls that Tab skips and surprising jumps, and counts the keystrokes to every control. It has no server, and is written in Stet, whose pages are experimental. It has only been tried in Chromium.

    stet run --watch    # serves it at http://127.0.0.1:8080
    stet test           # some of the tests need Chromium
    stet prove
    stet release        # writes the site to site/dist

## Using it
It opens on an example with a few faults in it. Press **Play the keys** to watch the focus fall into a trap, and **Fix it** to free it.

- **Place** controls with the tiles under the mockup, and drag them about. Select several to group them.
- **Rewire** a control by selecting it and dragging one of its six keys onto another, or from the lists on the right.
- **Choose** a member of a one-stop group, such as a set of radios, by selecting it and ticking **Chosen in its group**. Tab then enters the group there.
- **Add a page** to give the panel a strip of tabs, or make a one-stop group of page tabs the strip. Select a tab to see its page, and use **On page** to move controls there or share them.
- **Add modes,** and in each one disable or hide some controls, or open a popup.
- **Try the keys** with your own keyboard. Esc gives them back to the page.
- **File** downloads the design, or notes for developers with every wire, count and problem.

The browser saves one design, which all its tabs share. The last 200 changes of a visit can be undone, until another tab changes the design. The page itself works from the keyboard, and `?` lists the shortcuts.

## The rules that it keeps
These are proved, for any wires, any mode and any run of keys. The files are in site/src/rules. The proofs are about calls that return, so that the page never panics is only tested.

1. **The focus never lands on a hidden or disabled control, and never leaves an open popup.** Nor does it enter a closed one. No other control is barred from it, and a key goes to the first control along the showing page's wires that may have it. **It's never on a control of a page that isn't showing, and keys never show a page whose tab is disabled or hidden.** Landing on a tab shows its page, and no other move changes the page (report.stet, states.stet, focus_map.stet).
2. **Keystroke counts are the true minimum, across pages.** The keys given for a control do lead to it, no shorter run does on any page, and a control is called unreachable just when it could take the focus and no keys lead to it (report.stet).
3. **Every trap comes with the keys that lead into it.** After those keys, no others lead back to the start with the starting page showing, or to a control that the trap doesn't list. Until the last of them, there's still a way back. A trap lists only controls that the focus can get to and can't get back from, on some page, and none of those is missed (report.stet, traps.stet).
4. **The figures handed to the page are those ones.** The count for a badge or for a mode's cell in the table is the true minimum, and a control gets the trap mark just when, on some page, it can be reached and has no way back. The list of problems has every trap with its keys, and every unreachable control, so a mode with an empty list has neither. Writing keys as "Tab ×4" changes none of them (report.stet, count_sheet.stet, findings.stet, wording.stet). Drawing all this is only tested, and on the page a problem with more than four controls names three and counts the rest.
5. **A wire that's set by hand wins over its guess,** and changes no other wire. One into a page wins there over one to a shared control. **The focus starts where the mode asks** if that control may have it, and otherwise on the first in reading order that may, on the first page that can show. If that one's group has a chosen member on that page, which may have the focus, it starts there instead (edits.stet, wiring.stet, start.stet, report.stet). The reading order is proved to leave out no control. That it reads across and then down, and puts the pages in order, is only tested, and so are the guesses, apart from what rules 11 and 12 say.
6. **A suggested fix changes one wire. On no page of any mode does it trap a control that wasn't trapped already, or cut off one that was usable,** which means that the focus could get there and back. **Nor does it make Tab skip a usable control on a page where it didn't.** One for a trap frees its entry, and one for unreachable or skipped controls frees at least one of them. Each suggestion is checked against every mode before it's offered, and what's proved is that none gets past that check wrongly (fixes.stet). That a fix is ever found is only tested.
7. **Every edit leaves a design that can be saved and read back,** unchanged, from the browser or from a downloaded file (soundness.stet, saved.stet). It's proved of each change that's passed to `edits.make`, as all the page's edits are, so a new one has to be proved too. In such a design the strip is a one-stop group of page tabs alone, each page has its tab, and no wire joins two pages. What's chosen is always a member of its group, which is one Tab stop and isn't the strip. That an edit does what was asked is only tested, apart from setting a wire, and putting a mark on or taking it off.
8. **A hidden control has no say in which jumps are backward.** Given the same start and the same wires, a mode reports the same jumps wherever its hidden controls are, whatever their sizes and groups, and even if they're moved to a closed popup (jumps.stet). They can still change the guesses and the start, as decided below. That deleting them gives the same jumps too is only tested.
9. **A click on the mockup moves, stretches and rewires nothing,** even if the hand slips by three of its pixels (gesture.stet). Following the pointer is only tested.
10. **In a mode with a tick, Tab alone gets to every control that can take the focus, or to its one-stop group.** It does so on each page, from the start or from that page's own tab, and keys can show every page whose tab may have the focus. A control is listed as skipped on a page just when some keys reach it, and there Tab alone gets neither to it nor to its one-stop group (tabbing.stet, report.stet, findings.stet). That the tick is drawn only for an empty list of problems is only tested, and so is which pages are judged in a mode without one.
11. **Nothing on one page changes a guess on another,** whatever its place, size, kind or group, and whether or not it's chosen (guesses.stet, wiring.stet). That adding or deleting a page's controls changes none either is only tested. Choosing a member does take the mark off one on another page, whose guesses then follow.
12. **Choosing a member changes no arrow, and no wire that was set by hand,** on any page. **A guessed Tab or Shift+Tab leads to no member of a group but the chosen one,** on any page or in any popup that has that one (edits.stet, guesses.stet, wiring.stet). That Tab comes to the group in its turn is only tested.

**Checked at run time:** a design is tested for soundness when it's opened, and again whenever it's saved, which covers Undo and Redo. The compiler checks that nothing is saved in any other way, apart from discarding an unreadable save, which is proved to write nothing new.

**A panel with work in it is never replaced by New or Open until you've agreed.** That's checked against what's saved on every New and Open, and it's proved that the function which replaces a panel is only called once that check has passed (app.stet). The check itself, and the question, are only tested.

**Only tested,** besides what's named above:

- which moves count as backward jumps or dead ends, and that a fix mends one and adds no new one among the usable controls
- the Worst column, and the tallies of unreachable and skipped controls and of jumps
- that the page gives these rules the design and the mode that are on show
- that a copy isn't chosen, and that other edits take a mark off only when they should
- that the Tab, Shift+Tab and Right handles cover no badge. Only the search for a clear place is proved to return one that's clear (clearing.stet)
- which page is on show, and which pages a problem names
- what's selected after Undo, Redo or another tab's save
- that an unreadable save is kept, and downloaded unchanged
- that no two controls get the same name
- that one tab doesn't erase another's work. If two save within a few milliseconds, one change may be lost
- all that the page draws or says, the notes for developers, and the browser's part in saving and in files

The tests compare the counts and the traps with a second method on generated wires. They compare the badges, the skipped controls, the table, the notes and a trial with a slow model that shares no code with the checks, and they use the page at random. A second model follows the keys across pages, and takes only its reading order, and its guesses with nothing chosen, from the page's own code. The largest panel that they try has 200 controls in eight modes, with no pages and with ten.

## What was decided
The brief left these open. The next section says how they carry over to a panel with pages.

- **One set of wires serves every mode.** If a wire leads to a control that can't take the focus, the focus goes on along that control's wire for the same key. If that leads nowhere, it stays put. A toolkit that skips controls in another way may behave differently.
- **A trap** is somewhere from which no keys, of any of the six, lead back to the mode's start. So a loop that holds the start isn't a trap, since no keys lead into it, and the rest is reported as unreachable. Two ways into the same dead end can be reported as two traps.
- **Tab skips a control** if some keys reach it, but pressing Tab over and over from the mode's start never lands on it. The start counts as landed on, and landing on one member of a one-stop group counts for all of them. A mode's skipped controls make one problem, listed after the unreachable controls and before the jumps. It can't be marked as intended, since a one-stop group says that.
- **A backward jump** is Tab to an earlier control in reading order, Shift+Tab to a later one, or an arrow against its direction. Wrapping from one end to the other isn't one, and nor is an arrow from a group's edge to the farthest member straight behind it. A Tab or a Shift+Tab that does nothing is reported too, as a dead end. Either can be marked as intended.
- **"It's intended" applies to that move in every mode,** as the wires do.
- **Each mode has its own reading order,** that of what it shows, as if its hidden controls had been deleted. A hidden member doesn't stretch its group, though the mockup still draws the frame round it. A disabled control is seen, so it still counts. Backward jumps and suggested fixes go by that order, in a popup too, and Tab may wrap round between its first and last stops that can be reached.
- **Guesses** read across and then down, and finish a group before moving on. A tall control or group is read between what's to its left and what's to its right, and each side keeps its own rows. Arrows stay within a group. Text fields and sliders keep left and right for themselves, and dropdowns and lists keep up and down.
- **The guesses come from all the controls, hidden or not,** and so does the start of a mode that doesn't name one. So a guessed wire may be reported as a backward jump in a mode that hides something. Rewire it, or mark it as intended.
- **A one-stop group,** such as a set of radios, is entered at its chosen member, or else at its first control. Disabling or hiding that one cuts off the rest, until you wire another way in.
- **Every popup is modal,** and a mode has at most one open. Enter and Escape aren't wired, so keys never change the mode.
- **A popup goes with its last control.** One that no mode opens costs no mode its tick.
- **The notes for developers** name every control of a problem, where the page may name three and count the rest. Under each mode they list the intended moves that would otherwise be problems there, and they name each popup that no mode opens as not checked.
- **New and Open ask before they replace a panel,** unless it has no controls or is the untouched example. They go by what's saved now, whichever tab saved it, and ask again if another tab saves before the answer. A file that's refused raises no question.
- **When Undo or Redo swaps one panel for another, nothing is selected.** Within a panel the selection stays, and never passes to another control. After another tab's save, a control stays selected only if it has the same label.
- **A save that can't be read** gets a warning, which offers that exact text as a download. It stays through edits and reloads, in every tab, until it's dismissed, which discards the text. Each such save has its own warning.
- **Shift+Tab is one keystroke.**
- **Controls may share a label.** Outside the mockup they're told apart by their popup, their page or their group, as in "Cancel (Sign in)", or else numbered from the top down, as in "Browse… #2".
- **A suggested fix** changes one wire, and is offered only if it keeps rule 6. It may cut off a control that was in a trap, or bring a freed control's own jumps to light, or leave that control skipped by Tab. Only a few likely ones are tried, so there may be a fix when none is found.
- **The Tab and Right handles give way to a badge,** by moving to the nearest place that's clear of the badges, the control and its other handles. In a tight grid of narrow controls, that may be outside the grid.
- **A panel** is from 400 × 240 to 1200 × 960 pixels. Things move in steps of 8 and stop at its edges, so a size that isn't a multiple of 8 can leave one off the grid. A copy or a new control that finds no room lies over another.

## Pages
A panel may have one **strip**, which is a one-stop group of page tabs alone, outside any popup. Each of its tabs has a page. Every other control on the panel is on one page or is **shared** by all, as the tabs are. Popups belong to no page. A panel with no strip is checked just as if there were no such thing.

- **Landing on a tab shows its page,** at no extra keystroke, and no other move changes the page. If a mode disables or hides a tab, its page's controls count as hidden there. If no page can show, the shared controls remain.
- **A mode starts** on the page of the tab or control that it names, if that may have the focus. Otherwise, or if it names another shared control, it starts on the first page in reading order that can show.
- **Each page is guessed and wired as if the other pages' controls were deleted.** A guessed Tab or Shift+Tab into the strip goes to the showing page's tab.
- **A shared control's key may have a wire into each page,** and one to a shared control, which holds on the remaining pages. No wire joins two pages, and moving a control drops any that would.
- **A count** is the fewest keys from the start, whichever page is showing when they arrive. **A trap** has no way back to the start with the starting page showing, and a shared control gets the mark if it's trapped on any page. A control is **unreachable** if no keys reach it on any page.
- **Skips, jumps and dead ends are judged on each page that keys can show,** and name their pages. Tab is pressed from the start on the starting page, and from its own tab on any other. Each page's skips are one problem, and a jump on several pages is listed once.
- **Deleting a tab deletes its page's controls.**

The ticket for pages left these open.

- **A shared control that keys reach on one page, but not on another, is skipped by Tab on that other.** So a tick means that it works on every page. If a wire takes Tab to another page, what it lands on there doesn't count for this one, apart from the strip.
- **A trial only says "Trapped"** if the focus is trapped on the page that's showing.
- **Wiring a shared control's key to a shared control, or to nowhere,** also drops its wire into the showing page, which would otherwise win. Taking away a wire into a page brings back the one that holds on the remaining pages, or else the guess. A popup's controls are wired as shared ones are.
- **If moving a control would give a key two wires on one page,** the one that already held there stays. A move that was marked as intended is forgotten once its ends are on two pages.
- **"It's intended" applies to that move on every page.**
- **A tab stays in the strip until it's deleted,** and its kind can't be changed. The strip stays one Tab stop, takes in only page tabs, and goes with its last tab. The tile "Page tab" still adds a plain shape.
- **Making the strip leaves every control shared.** A copy is on its original's page, or shared if that is, and a copy of a tab has an empty page. A group may have members on several pages, and each page has just its own.
- **The mockup follows the selection,** even after a move or an Undo. With several tabs selected, or a tab and some of a page's controls, it stays where it is. With nothing selected, choosing a mode or its start shows its starting page. Leaving a trial goes back to the page that was being edited.
- **Opening a problem** stays on the showing page if that's one of its own. A problem that opens by itself doesn't turn the page.
- **A page that can't show in the mode** is drawn with hidden controls and no wires when you select its tab. While no page is showing, a new control is shared.
- **A new tab** goes beside the last one if there's room, or else below the strip. Of another page's tab, only the wires to other tabs are drawn.
- **The table and the notes** list each page's controls after its tab. The notes have a table of wires for each page, and one for no page if a mode needs it.
- **A suggested fix** may change a shared control's wire on every page at once. It never adds a wire that turns the page, so a page that no keys show is only mended by taking a wire away.

## The chosen member
One member of a one-stop group may be marked as **chosen**, whatever its kind. The strip's tabs can't be. The mark is saved with the design, is the same in every mode, and isn't moved by keys.

- **Every guessed Tab or Shift+Tab into the group leads to it.** Choosing changes no arrow, and no wire that was set by hand.
- **A mode that names no start, and would start in that group,** starts on it.
- **The mark goes** when another member is chosen, when its control is deleted or leaves the group, and when the group stops being one Tab stop or becomes the strip. A copy isn't chosen.
- **The mockup shows it** as a filled dot on a radio, and as a dark frame with a dot in its corner on any other kind. The notes list the chosen controls.

The ticket left these open.

- **If a mode disables or hides the chosen member,** the focus passes over it as over any control, so Tab goes on past the group and the rest are reported as unreachable. A mode that would start in that group starts on its first member that may have the focus.
- **A mode whose named start can't have the focus** starts as if it named none, so it too may start on the chosen member.
- **A group with members on several pages has one mark.** A page that doesn't have the chosen member enters the group, and starts in it, as if nothing were chosen. Moving the control to another page, or changing its kind, keeps the mark.
- **A suggested fix** that adds a wire may lead to any member, as a wire set by hand may.

## The code
In site/src, rules/ has plain functions with no vars or views, state/ has the vars, board/ draws the mockup, and panels/ has what's round it.

It uses Stet's look, icons, data_table, undo, uploads, dialog, menus, toasts, tooltips and shortcuts. It leaves these parts:

- **zoomable** takes drags and arrow keys for panning, and the board needs both for itself.
- **tabs** would suit the modes, but a mode governs the whole page and not one panel beside the list. The mockup's own tabs are shapes in a drawing, to be dragged and wired.
- **sortable** has nothing to order, since the Tab order comes from positions and wires.
- **panes** would keep three columns on a phone, where these have to stack.
- **combobox** is more than a wire's target needs. A plain select can already be typed into.
