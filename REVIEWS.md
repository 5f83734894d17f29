# Reviews

## 2027-01-09, at 7228af0

Three bugs were found, all in how the page takes a press. No wrong figure or lost saved scheme was.

**Tried,** on the built page in Chromium, by mouse, keys and emulated touch:

- Suggest, Best bar, the line about places and the counts against a separate model: 180 cases, over
  histories 1 to 5, every priority, 1 to 1000 places, and no, random and +20 allowances. Also 15
  sealed results and their verdicts. All agreed.
- Odd, repeated and unfinished entries, double clicks, 30 saves with odd names, and sorting, searching
  and paging the tables.
- Two tabs, going Back to a tab after another's new history, and damaged, full and cleared storage.

### Bugs, worst first

Each starts in a fresh browser. The first two are at 1366x768.

1. **A double click on a dialog's button moves the passing bar.**
   - *Input:* set the bar to 60, save, and double-click *Back to tuning*.
   - *Right:* the result closes and the bar is still 60, as after one click. She pressed no tuning
     control.
   - *Seen:* the bar is 74, with no notice and no Undo. *Saved. See how it did* has become *Save and
     reveal*, so pressing it would spend a look on a scheme that she never chose.
   - It loses unsaved work too. With one scheme saved, enter 450 places, suggest, press *New history*
     and double-click *Cancel*: bar 56 becomes 38, and Undo goes. A double click on *Start over*
     starts history 2 at bar 48, and not today's 58.
2. **A suggestion's notice covers *Back to tuning*.**
   - *Input:* enter 450 places, suggest, save within ten seconds, and click the middle of *Back to
     tuning*.
   - *Right:* the button can be seen, and closes the result.
   - *Seen:* the notice hides all but its left edge, and the click does nothing. With the pointer left
     there, the notice still covered it 30 seconds later. With no limit, half the button shows, but a
     click on its middle does nothing either. The result's × and Escape still close it.
3. **On a touch screen, a tap on a slider doesn't finish an entry.**
   - *Input:* at 390x800, enter 450 places, type 500 over it without Enter, and tap the *Passing bar*
     slider at 56.
   - *Right:* "Fills about 452 of 500 places". README.md says that a press elsewhere finishes the
     entry first.
   - *Seen:* the field shows 500, beside "Fills about 452 of 450 places, 2 over". An allowance typed
     the same way shows 10 while the page says "No allowances in use". A tap on a button finishes it.

### For the owner to decide

These look deliberate, but each could hurt.

- **A scheme that "fits" can pass more people than there are places.** On history 2 with 350 places,
  the suggestion "fills about 350 of 350", but passes 210 open and 155 sealed candidates: 365. Its
  result doesn't mention that, even after the look. On that history it's so for 100, 150, 200, 250 and
  300 places too, by 5 to 15. Should a result give the real number?
- **A refused entry doesn't stop the press that finished it.** Type an allowance of 25 and click *Save
  and reveal*: the entry is refused, and the only blind look is spent on the scheme without it. In the
  same way, Suggest goes by the old places. Should that press do nothing?
- ***New history* doesn't ask when nothing is saved.** One click discards the tuned weights, bar and
  allowances, with no Undo and no way back to that history. A double click skips a history as well.
- **While the warning about a damaged logbook shows,** the left column ends 44 px below a 1366x768
  screen, though the ticket asks that it fit.

## 2027-01-09, second review, at 644720f

Four more bugs were found, in how the page takes a scroll, a key or a press. Again no wrong figure or
lost saved scheme was. The code hasn't changed since the review above, so its bugs stand.

**Tried,** on the built page in Chromium, where that review didn't look. Touch was emulated, and not
tried on a real phone.

- The sets' table, the curves at every bar, each dot and the first page of people against a separate
  model: 100 schemes over histories 1 to 20. Also those histories' means, hints, notes on hard and easy
  parts, and evening out. All agreed.
- Scrolling and pinching by touch, Ctrl+Z, a held Enter, dragging off the plot or past a held weight,
  and tapping *Saved. See how it did* with an allowance unfinished.
- The people's filters while the scheme changes, screens from 320 px wide, blocked storage, and 500
  saved schemes, which load and save in about half a second.

### Bugs, worst first

Each starts in a fresh browser.

1. **On a touch screen, a scroll that starts on a slider changes the scheme.**
   - *Input:* at 390x800, suggest. Put a finger on the *Coding* slider, four fifths of the way across
     and well away from its thumb, and swipe straight up.
   - *Right:* the page scrolls, and the scheme is still 15/40/35/10, as after the same swipe over the
     plot. The five sliders span the screen, and she has to scroll past them to reach Suggest and Save.
   - *Seen:* the page scrolls, the weights become 81/9/8/2, and Undo goes. On *Passing bar*, 55 becomes
     81. Unsaved tuning is lost with no notice. With a saved scheme, *Saved. See how it did* becomes
     *Save and reveal*, which would spend a look on a scheme that she never chose.
2. **After Ctrl+Z, *Places* says "No limit" while the limit still holds.**
   - *Input:* enter 450 places, click *Suggest a scheme*, and press Ctrl+Z, as if to undo that.
   - *Right:* the field still shows 450, or else the limit goes. The ticket says that a blank means no
     limit, and that Suggest then gives 15/40/35/10 and bar 55.
   - *Seen:* the field is blank and says "No limit", beside "Fills about 442 of 450 places". It stays so
     through moving the bar, suggesting and *Back to today's*, and Suggest gives 20/45/25/10 and bar 56.
     A reload brings 450 back.
3. **A suggestion's notice hides *Best bar*, with Undo in its place.** This is the notice of bug 2 in
   the review above, over another button and with no dialog open.
   - *Input:* at 1366x768, suggest, and choose "Losing a good one is twice as bad". Within ten seconds,
     click where the right end of *Best bar for these weights* was.
   - *Right:* the button can be seen, and sets the bar to 52.
   - *Seen:* the notice covers all of it. The click lands on Undo, and the sliders go back to
     50/10/15/25 and bar 58. Likewise after suggesting for 450 places and entering 300: the new best bar,
     60, can't be seen or clicked, and with the pointer left there it was still covered 20 seconds later.
4. **A scroll over the plot can still withdraw Undo.**
   - *Input:* at 390x800, suggest. Put a finger on the plot away from the bar, let it slip 1 px
     sideways, and swipe straight up.
   - *Right:* Undo stays. README.md says that "a finger that scrolls over the plot" doesn't withdraw it.
   - *Seen:* the page scrolls and the bar ends at 55, where it was, but Undo is gone, and with it the way
     back to her own scheme. Pinching to zoom on the plot does the same. Without the slip, Undo stays.

### For the owner to decide

- **A verdict is against today's scheme even when that's over the places.** On history 3 with 250
  places, the suggestion fits, and its result is "It does worse than today's scheme". But today's is 143
  over, so she can't use it, and the result doesn't say so. The ticket rules that places change no
  verdict. Should a result say when today's doesn't fit?
- **After a damaged logbook, a repeated look is called blind.** Save a scheme, cut the stored logbook
  short, reload and save it again. The warning that "you may have seen its sealed records" goes, and the
  result says "This first look was blind", and to quote its figure. Should it keep the warning?
