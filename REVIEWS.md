# Reviews

## 2027-01-09, at 7228af0

Three bugs were found, all in how the page takes a press. No wrong figure or lost saved scheme was.

**Tried,** on the built page in Chromium, by mouse, keys and emulated touch:

- Suggest, Best bar, the line about places and the counts against a separate model: 180 cases, over
  histories 1 to 5, every priority, 1 to 1000 places, and no, random and +20 allowances. Also 15
  sealed results and their verdicts. All agreed.
- Odd, repeated and unfinished entries, double clicks, 30 saves with odd names, and sorting, searching
  and paging the tables.
- Two tabs, going Back to a tab after another's new history, and damaged, full and cleared storage.

### Bugs, worst first

Each starts in a fresh browser. The first two are at 1366x768.

1. **A double click on a dialog's button moves the passing bar.**
   - *Input:* set the bar to 60, save, and double-click *Back to tuning*.
   - *Right:* the result closes and the bar is still 60, as after one click. She pressed no tuning
     control.
   - *Seen:* the bar is 74, with no notice and no Undo. *Saved. See how it did* has become *Save and
     reveal*, so pressing it would spend a look on a scheme that she never chose.
   - It loses unsaved work too. With one scheme saved, enter 450 places, suggest, press *New history*
     and double-click *Cancel*: bar 56 becomes 38, and Undo goes. A double click on *Start over*
     starts history 2 at bar 48, and not today's 58.
2. **A suggestion's notice covers *Back to tuning*.**
   - *Input:* enter 450 places, suggest, save within ten seconds, and click the middle of *Back to
     tuning*.
   - *Right:* the button can be seen, and closes the result.
   - *Seen:* the notice hides all but its left edge, and the click does nothing. With the pointer left
     there, the notice still covered it 30 seconds later. With no limit, half the button shows, but a
     click on its middle does nothing either. The result's × and Escape still close it.
3. **On a touch screen, a tap on a slider doesn't finish an entry.**
   - *Input:* at 390x800, enter 450 places, type 500 over it without Enter, and tap the *Passing bar*
     slider at 56.
   - *Right:* "Fills about 452 of 500 places". README.md says that a press elsewhere finishes the
     entry first.
   - *Seen:* the field shows 500, beside "Fills about 452 of 450 places, 2 over". An allowance typed
     the same way shows 10 while the page says "No allowances in use". A tap on a button finishes it.

### For the owner to decide

These look deliberate, but each could hurt.

- **A scheme that "fits" can pass more people than there are places.** On history 2 with 350 places,
  the suggestion "fills about 350 of 350", but passes 210 open and 155 sealed candidates: 365. Its
  result doesn't mention that, even after the look. On that history it's so for 100, 150, 200, 250 and
  300 places too, by 5 to 15. Should a result give the real number?
- **A refused entry doesn't stop the press that finished it.** Type an allowance of 25 and click *Save
  and reveal*: the entry is refused, and the only blind look is spent on the scheme without it. In the
  same way, Suggest goes by the old places. Should that press do nothing?
- ***New history* doesn't ask when nothing is saved.** One click discards the tuned weights, bar and
  allowances, with no Undo and no way back to that history. A double click skips a history as well.
- **While the warning about a damaged logbook shows,** the left column ends 44 px below a 1366x768
  screen, though the ticket asks that it fit.
