# Scorecard calibration

A web page for reweighting the four parts of a technical interview against how candidates later did
in clients' final rounds. Its records are made up, and it has no server. It's written in Stet, whose
pages are experimental, and it has only been tried in Chromium.

    stet run --watch                # serves it at http://127.0.0.1:8080
    stet prove --thorough           # proves the claims
    stet test --thorough --scripts  # runs the tests, some of them in Chromium
    stet release                    # writes the site to site/dist

## How to use it

1. **Tune.** Slide the weights, and slide or drag the bar. Each of the 600 open records is a dot. The
   page shows the good candidates turned away and the weak ones passed at every bar, and the pass
   rate of each question set. A padlock holds a weight while the others move.
2. **Allow for the sets.** The page names the parts that a set makes hard or easy. Type an allowance
   for any set and part, or press *Even out the sets*.
3. **Or ask.** Say which mistake is worse, and how many places there are if they're limited.
   *Suggest a scheme* finds the best fit to the open records, under the allowances that you have.
4. **Save and reveal.** Your scheme and today's both meet 400 sealed records, and the page says
   whether yours is better, worse or too close to call, and what each set's pass rate is there.
5. **Go again.** *New history* makes up other records, whose clients reward different things.

## Allowances

- A scheme has an allowance for each question set and part, in whole points from -20 to 20. It's added
  to that part's mark for everyone who took that set, and the sum is kept within 0 to 100 before it's
  weighted. Today's scheme has none. The marks never change, and the hints go by them.
- An entry takes effect at Enter, or on leaving its field. A blank is 0. Anything else that isn't a
  whole number in range is refused with a reason, and the old allowance comes back.
- A set's mean is over all its open records, before allowances, to the nearest point (halves up).
- *Even out the sets* replaces all twenty. In each part, a set whose mean is 6 or more points from the
  middle one of the five gets the middle less its own mean, kept within the range. The others get 0,
  and all do if a set has no open records. Neither it nor *Clear allowances* moves the weights, the
  bar or the holds.
- *Suggest a scheme* and *Best bar* leave the allowances alone, so a suggestion is the best only among
  schemes that have them. Changing an allowance withdraws Undo.
- *Load* brings back a scheme's allowances, and *Back to today's* and *New history* clear them. A tab
  keeps its own over a reload.
- Schemes that differ only in an allowance are different looks. One that was saved before there were
  allowances has none.

## Places

- *Places* is how many final-round places clients have for a history's 1,000 candidates: a whole
  number from 1 to 1000, or blank for no limit. An entry is finished or refused as an allowance is.
- Everyone who passes takes a place, whatever their outcome. The places that a scheme fills are its
  pass rate on the open records times 1,000, to the nearest whole number. The sealed records have no
  part in that, even after a look.
- A scheme fits if it fills no more than the places. While there's a limit, the page says how many
  yours fills, and by how many it's over. One that's over can still be saved.
- *Suggest a scheme* and *Best bar* give the best of the schemes that fit, or if none does, the best
  of those with bar 100. A suggestion's notice names the limit that it was made under.
- The places aren't part of a scheme. Changing them moves no slider, doesn't withdraw Undo, makes no
  new look, and changes no decision, count or verdict. *Load*, *Back to today's* and *New history*
  leave them alone, and a tab keeps its own over a reload.
- A result says nothing of places, for your scheme or today's. So it may call yours worse than a today's
  that doesn't fit, and it doesn't say how many places either would really have filled.

## Presses

- A scroll or a pinch changes nothing, wherever it starts. A finger moves a slider or the plot's bar
  once it has gone over 16 px sideways, or when it lifts without having gone that far in any direction.
  Going that far up or down first makes it a scroll.
- A click, a tap or a slide outside a field finishes that field's entry first. A scroll doesn't.
- If that entry is refused, the press gives the reason and changes nothing: no button, slider or plot
  changes the scheme, takes a look or starts a new history by it. It can still pick a field, sort a
  table or reopen a result. The next press works as usual.
- A double click that closes a dialog does just what one click does. For a finger, that's a second tap
  within half a second and 30 px of the first.
- Ctrl+Z leaves the places and the allowances as they are, and doesn't undo a suggestion. Only in the
  field that has the focus does it undo typing, which is then an entry to finish like any other.

## The rules it keeps

### Proved

These hold for all records and schemes. What's proved is how each answer is worked out. That the page
asks with the right records and settings, and then shows and stores the answer, is only tested.

The files are in site/src/rules/ unless a path is given. The claims in app.stet assume that pages
behave as Stet's experimental model of them says.

| Who passes | Where |
|-|-|
| Each mark gets its set's allowance, is kept within 0 to 100, and counts by its part's weight. A candidate passes exactly when the total is on or above the bar. A part with no weight decides nothing. | scheme.stet, allowances.stet |
| Raising the bar never passes anyone new, and scoring higher in the same set never fails anyone. | scheme.stet |
| An allowance changes nothing for anyone who took another set, and raising one never fails anyone. With all at 0, as in today's scheme, the marks alone decide. | scheme.stet, allowances.stet |
| Moving a weight never moves another that's held, and leaves four that add up to 100. | rebalance.stet |

| Counts and question sets | Where |
|-|-|
| Every record is in exactly one of the six outcome counts, and each count is what its name says. | tally.stet |
| A candidate with no known outcome is never counted as a right or a wrong decision, and never moves a verdict. The right decisions are exactly the good who pass and the weak who don't. | tally.stet, comparison.stet |
| The mistakes worked out for each bar are the ones that the bar really makes. | mistakes.stet |
| A set's passes, mistakes and means are of just those who took it. The sets' mistakes add up to the total. | question_sets.stet, evening.stet, ../views/set_table.stet |
| Evening out gives the allowances described above, from the sets and marks alone and never the outcomes. It never widens one set's lead over another in a part, nor leaves the leader 6 or more points behind. | evening.stet |

| Places and suggestions | Where |
|-|-|
| The places that a scheme fills are its pass rate on the open records times 1,000, to the nearest whole number. It *fits* exactly when that's no more than the places. **This is an estimate:** of all 1,000 candidates, a scheme that fits may pass more than there are places. | places.stet |
| Every scheme fits 1,000 places or no limit, and raising the bar never fills more. | places.stet |
| A scheme's *cost* is its number of mistakes, with one that's called twice as bad counting twice. | priority.stet, suggest.stet |
| A suggestion keeps your allowances, and has weights in steps of 5%. If any such scheme fits, the suggestion fits, and none that fits costs less on the open records. If none fits, it has bar 100, and none with that bar costs less. | history.stet, suggest.stet |
| If any bar fits with your weights and allowances, the best bar fits, and none that fits costs less on the open records. Otherwise it's 100. | suggest.stet |
| Sealed records never influence a suggestion: swap them for any others, and it's the same. | history.stet |
| *Suggest a scheme* gives the sliders nothing but that suggestion, and it's undone only when Undo is pressed. | ../app.stet, sliders.stet, ../views/advice.stet |
| Undo puts back the weights, the bar, the allowances and the holds from just before the latest suggestion. Changing any of those, or loading a scheme, leaves it nothing to put back. | sliders.stet |

| Saved schemes | Where |
|-|-|
| There's one sealed result for each saved scheme, and for no other. Its counts, verdict, dots and each set's passes come from the sealed records alone. It goes by the allowances, and the choice of worse mistake, that the scheme was saved with. | history.stet, dots.stet, question_sets.stet |
| A verdict is better or worse exactly when the cost falls or rises from today's by at least two standard deviations, which takes at least four changed decisions. It's "the same" exactly when no decision changes for anyone with a known outcome, and otherwise too close. | comparison.stet |
| The two costs that go with a verdict, yours and today's, are the ones that it's judged by. | comparison.stet |
| Saving adds a scheme to the list unless it's there already, and never changes or removes an earlier one. | logbook.stet |
| If *New history* finds saved schemes, it goes on only after a yes. That it finds them all, and erases no others, is only tested. | ../app.stet |

### Checked by the compiler

The page doesn't build if it breaks the limits in package.stet, or a `never uses` claim.

- **The seal holds until a scheme is saved.** Once invent.stet has made the sealed records, only
  history.stet can read them, and only results.stet can learn more of them than their number. Only
  archive.stet can make a logbook, and only the Save form can have a scheme added to one.
- **No tuning control can reach storage,** except to hand session.stet the draft, the priority or the
  places. Only that file and archive.stet can use it.
- **No suggestion, best bar, hint, mean or evening out can read a sealed result.** Only the result's dialog and the table
  of saved schemes can. Neither can read or move the sliders, apart from drawing a Load button.

The limits say who may call what, and don't follow a value. They wouldn't stop a change that has one
of those two views hand a result on through a new var or parameter, or offer advice of its own, or
that has session.stet write over the stored logbook. So read with care any change to those views, to
results.stet, archive.stet, session.stet or invent.stet, or to package.stet. The same goes for
press.stet, the one file that may search the page through the browser's own API.

### Checked as it runs

Saved weights that don't add up to 100, or a saved allowance that's out of range, are refused when
they're loaded. Stored places that are out of range give way to no limit.

### Only tested

- All that the page draws, does and saves, beyond the above. That includes handing each rule the right
  records, scheme, priority and places, and passing the stored logbook in results.stet.
  The page tests read the figures and drawings back, and compare them with arithmetic of their own.
  They also check that tuning reveals nothing, that no advice changes after a look, and that a save
  that the browser refuses reveals nothing. One tries each tuning control, and checks that the stored
  logbook is just as it was.
- The hints under the sliders, how a tie between suggestions is broken, how the other weights share
  what's left, and how high a dot is stacked.
- Reading a typed allowance, the note on hard and easy parts, and counting and listing the allowances
  in use. That a scheme saved before there were allowances still opens.
- Reading the typed places, the line about them, how many a scheme is over, and the notices. That
  changing them leaves the sliders, Undo, the counts and the saved schemes alone, though no rule that
  decides a pass, a count or a verdict takes them. That a blank breaks ties as before.
- All that's under "Presses", and where the notices lie. The tests try each tuning control by mouse and
  by an emulated finger, in Chromium. None of it has been tried on a real phone.
- The made-up records, and that none is both open and sealed.

## What was decided where the brief is silent

- A score that's exactly on the bar passes. Weights are whole percents and the bar is a whole number.
- Candidates with no known outcome do count toward pass rates.
- The sliders never show sealed results, even after a save. Each new scheme that's saved is another
  *look*, and the page says that only the first was blind. No control deletes a look, except with its
  whole history, and saving the same scheme again just reopens its result.
- Closing the result of a save puts the focus on *Saved. See how it did*.
- A scheme keeps the priority that it was first saved with, so she can't pick one after seeing the
  result. *Load* doesn't switch to it.
- A browser that can't save says so, and neither shows a sealed result nor starts a new history.
- The first history is fixed, so that two people see the same records. A look is therefore blind only
  as far as this browser remembers: cleared or damaged storage, or another browser, starts there again.
- If the stored logbook is damaged, the page says so until the next save, and goes back to the first
  history. The looks are then counted afresh, so the next is called blind even if it isn't. While the
  warning shows, the left column may be taller than the screen.
- If the logbook is damaged while a tab is open, that tab keeps its history and schemes until it's
  reloaded, though its warning says otherwise.
- *New history* asks only when something is saved. Otherwise one press discards the tuning, and a
  double click moves on two histories.
- A verdict is McNemar's test at two standard deviations, with mistakes weighed as they were when
  the scheme was saved, which the page says beside it. It isn't adjusted for the number of looks.
- If a scheme was saved with one mistake twice as bad, its result and its row give the cost of its
  mistakes on the sealed records, and of today's. The worse mistake counts 2, and the other 1.
- A tie between suggestions goes to the one nearest today's scheme. A suggestion lets go of any holds.
- A suggestion has an Undo for ten seconds, which puts back the weights, the bar and the holds from
  just before it. It's withdrawn for good once, in this tab, she changes any of those or an allowance,
  loads a scheme, goes back to today's or starts a new history.
  A later suggestion that moves the sliders replaces it.
  Saving, choosing which mistake is worse, or being told that it's the suggested scheme already
  doesn't withdraw it. Nor does a press or an entry that changes nothing.
- Beside the left column, notices are at the top of the window. At 1366x768, with the page at its top,
  a suggestion's covers no button, field or slider, even of an open result. On a narrow screen they're
  at the foot, where they can cover one until the page is scrolled or they go.
- *Load*, *Back to today's*, *New history*, *Even out the sets* and *Clear allowances* have no Undo.
- An allowance is typed as digits, with or without a sign, so "5.0" is refused. If a press on *Saved.
  See how it did* finishes an entry that makes the scheme a new one, it does nothing more, so that it
  can't take a look.
- The places are typed as digits too, so "1,000" is refused. If they change while a suggestion's
  notice is up, it goes on naming those that the suggestion was made for.
- The note gives the whole gap by which a part is hard or easy, even if that's more than an allowance
  can make up. The table of people gives an allowance in full even where the sum stops at 0 or 100,
  and sorts by the mark alone.
- The history and its saved schemes are kept in the browser and shared by its tabs, so a new history
  in one tab changes the records in all. Each tab has its own sliders, allowances and places,
  which another tab's new history leaves alone.
  An open result stays as it is, whatever another tab saves, and closes only when its look is gone.
  If another tab changes the saved schemes while *New history* is asking, a yes erases nothing.
- The seal guards against fooling yourself. Someone with the browser's debugger can read the records.

## The code

site/src/rules/ has no state or views. archive.stet holds the history and the saved schemes,
results.stet how those did on the sealed records, desk.stet the scheme that's being tuned, and
session.stet what a tab keeps over a reload. views/ draws them, and press.stet tells which presses
are meant.

The tables are Stet's extra/data_table, and the dialogs, toasts, tooltips, icons and look are Stet's
too. The charts are SVG, since this kit has no part for them. widgets/range_slider was left because
each slider has one thumb, and extra/undo because the only undo is the one on a suggestion's toast.
The allowances are plain fields in a data table. extra/data_table/grid was left because its cells
open for editing only on a key or a double click, and here each should be a field that a tap opens.
