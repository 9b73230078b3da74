# Reviews

**Still open:** the first review's bug 4 (handles at the panel's edge), and the second's bugs 3 (the lasso behind a popup) and 4 (a popup over the toolbar). The other bugs are mended, and README.md has the owner's answers to the questions.

## 2027-01-09, at 21897b5

I read the code and the claims, and drove the built page in Chromium with real key and mouse events.

- On 271 random panels with pages, popups, chosen members and hand wires, I compared the notes and a trial with a separate model. The counts, the traps' keys, the ticks and the places where Tab enters a group all agreed, and 348 presses of Fix it caused no panic.
- I tried double clicks, shortcuts under dialogs, two tabs, full storage, odd labels, and files that were cut short, doubled, nested or out of range.
- Typing a label took about 0.1 s a letter with 213 controls in eight modes, and 0.7 s with 993 in twelve.

"The dialog" is the three-page one in TICKET.md, which is `dialog()` in page_samples.tests.

### Bugs, worst first

**1. Picking a wire by the keyboard rewires other pages, with no warning.**

- *Input:* In the dialog, select the Network tab and then Cancel. Focus the list "Shift+Tab goes to", leave it closed, and press Down until it says Host, which takes eight presses.
- *Right answer:* One new wire, to Host, as when Host is picked directly. The page says "A wire into that page holds there alone", and README.md says that the page works from the keyboard. So Shift+Tab from Cancel should still go to Time zone on General, and to Remove on Accounts.
- *What it did:* It also saved a wire from Cancel to the Accounts tab, which holds on both of those pages. The list shows only Host, the mode keeps its tick, and the notes give the wrong wires with "No problems were found."
- *Typing does it too.* In Cancel's "Up arrow goes to", type `no p` for No proxy. Up from Cancel now goes nowhere on General and Accounts. If that key had been wired to OK by hand, that wire is lost.

**2. Moving a control to a page by the keyboard deletes wires that should stay.**

- *Input:* In the dialog, wire Shift+Tab from Cancel to Host, and Down from Port to Cancel. Select Cancel, focus "On page", and press Down twice, to Network.
- *Right answer:* Both wires stay, as when Network is picked directly. A move drops only the wires that would join two pages, and all three controls are on Network.
- *What it did:* Both wires were gone, and nothing said so.
- *"Part of" has a like fault.* Put a plain Page tab on Network, and press Down twice in that list to reach Proxy. The tab joins the strip and becomes a page, and the list is then locked.

**3. A double click on "It's intended" also accepts the next jump.**

- *Input:* In the dialog, wire Down from Email to Last name, and Down from Phone to First name. That makes two backward jumps. Double-click "It's intended" on the first, in a window of 1440 × 900.
- *Right answer:* That jump is accepted, and the other is still listed. The project's own tests expect a double click on this button, or on Fix it, to be one change.
- *What it did:* It accepted both, which left the mode with no problems. It happens when the next problem's button comes to lie under the pointer.
- *Fix it does the same,* even on a first visit. Double-click it on the example's trap, and two wires are changed.

**4. A control at the panel's bottom edge has two handles that can't be dragged.**

- *Input:* In the dialog, move OK down as far as it goes, to y = 448. Drag the middle of its Shift+Tab handle onto Time zone, in a window of 1440 × 900.
- *Right answer:* The key is wired, as it is at y = 440. README.md says that any of the six keys can be dragged.
- *What it did:* Nothing. The Shift+Tab and Down handles are in full view, but a press on their middles doesn't reach them. At the left and right edges, more than half of that side's handle is cut off. The lists on the right still work.

### For the owner to decide

README.md allows each of these. I tried them, and they could hurt.

1. **Should Fix it be allowed to override a chosen member?** In the dialog, choose Manual proxy, and disable it in a second mode. That mode reports two unreachable radios, and Fix it wires Tab from Network to No proxy. Now Tab enters at No proxy in Everyday too, where Manual proxy is enabled and has the dot. Both modes get a tick, and the notes still call Manual proxy chosen.
2. **Should choosing on one page change another?** Give a one-stop group two shared members and one on Network, and choose the second shared one. Then choose the one on Network. On General, the guessed Tab moves to the first member. The ticket for pages says "Nothing on one page changes a guess on another."
3. **Should a click's slip be measured on the screen?** It's three of the mockup's pixels. With a panel of 1200 × 960 in a window of 1280 × 720, a slip of two screen pixels moved a control by 8, and that was saved.

## 2027-01-09, second review, at 30f055f

I drove the built page in Chromium, where the first review hadn't: narrow windows, touch, the lasso, popups, the panel's size, and wires from tabs. The code hasn't changed since that review, so its four bugs are still open.

- I made 2,800 random clicks, drags, picks and undos. None caused a panic, and at 400 points the problems and the table matched a fresh load of the saved design.
- On 130 random panels with only guessed wires and nothing disabled or hidden, the page found no fault with its own guesses.
- Touch drags, Esc during a drag, odd widths, Undo during a trial, blocked storage, and files with a byte order mark or in other encodings gave no trouble.
- With 684 controls on 22 pages in eight modes, a letter of a label took about 0.3 s.

### Bugs, worst first

**1. In a narrow window, a Shift-click can move the selected controls a long way.**

- *Input:* Use a window of 960 × 1000, and a panel of 720 × 480 that has only the dialog's First name, Last name, Email, Phone, Cancel and OK, with no pages. Click Cancel, and scroll down until its "Part of" list is in view. Shift-click OK, and let the mouse slip by one pixel.
- *Right answer:* Both are selected, and nothing moves. README.md's rule 9 says that a click moves nothing, even if the hand slips.
- *What it did:* The page scrolled during the press. Both buttons jumped from y = 424 to y = 344, and that was saved. At 768 × 1024 they moved by 104. It didn't happen with no slip, in a window 1100 wide, or with the dialog's longer table.

**2. Moving a control to another page leaves a tab's wire to it in force, and out of sight.**

- *Input:* In the dialog, wire Right from the Accounts tab to Add. Move Add to Network, and disable the Accounts tab. Try the keys, and press Right twice.
- *Right answer:* The focus lands on Network and then on General, as it does with no hand wire. The Accounts tab's list says "Guess: General", and a move should drop a wire that would lead from one page to another.
- *What it did:* It landed on Add, and the mode has a tick. The tab's lists never show that wire, so they can't take it away.
- *It reaches the notes with nothing disabled.* Wire Tab from Network to Port, and move Port to Accounts. The list says "Guess: No proxy", but the notes' table for Accounts has Tab from Network going to Port. Share Port later, and the wire comes back on Network, where Tab then skips four controls.

**3. The lasso also takes controls that are behind a popup, or in a closed one.**

- *Input:* In the example, choose Confirming, and drag a lasso round Not now and Restore, from (270, 310) to (505, 255) on the mockup. Just those two are selected. Choose Everyday.
- *Right answer:* Nothing is selected, as when the two are picked by Shift-click. The ticket that mended "Undo selects a stranger" called the same result a fault.
- *What it did:* Cloud storage, Network drive and Skipped folders were selected, and Delete removed them, with both of the example's hand wires. It works the other way too: a lasso round Everyday's three radios leaves Not now selected in Confirming.

**4. A popup at the panel's top edge can cover "Try the keys".**

- *Input:* In the example, in a window of 1440 × 900, choose Confirming. Press Ctrl+A and Ctrl+G, and drag the three controls to the top right corner.
- *Right answer:* The page's own buttons stay in view, and can be clicked.
- *What it did:* The popup was drawn over the toolbar. It hid the button, and a click there started no trial.

### For the owner to decide

README.md doesn't rule these out. I tried them, and they could hurt.

1. **Should choosing a mode turn the page while a shared control is selected?** In the dialog with two modes, select the Network tab and then Cancel, and choose the other mode. Cancel stays selected, but General is now showing, so its lists now wire that page.
2. **Should a mode remember its start when its popup is closed and opened again?** In the example's Confirming, set Popup to "None is open" and back. The mode started on Not now, and now starts on its first control.
