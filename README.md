# Scorecard calibration

This web page is for the assessment lead of an interview service. The service marks each candidate
in four parts: coding, debugging, design and communication. Later it hears how some of them did in
clients' final rounds, which shows whether they were *good* or *weak*.

You choose a *scheme*, which is a weight for each part, a passing bar, and any allowances for hard or
easy question sets. The page shows the good candidates that it turns away and the weak ones that it
passes. You tune it on 600 *open* records. Another 400 stay *sealed* until you save it, and then show
whether it beats today's scheme on cases that you didn't tune it to.

The records are made up, and the page has no server. It's written in Stet, whose pages are
experimental, and it has only been tried in Chromium.

## Running it

    stet run --watch                # serves it at http://127.0.0.1:8080
    stet prove --thorough           # proves the claims
    stet test --thorough --scripts  # runs the tests, some of them in Chromium
    stet release                    # writes the site to site/dist

## An example

Say that clients have 400 final-round places, and that passing a weak candidate is the worse mistake.
Run `stet run --watch`, and open the page in a browser that hasn't used it before. It starts on
today's scheme, which weighs the parts 50/10/15/25 with a bar of 58. Each open record is a dot, and
the headline says "Turns away 85 good candidates and passes 44 weak ones".

1. Press *Even out the sets*. Four allowances appear, such as 11 points for Log parser's debugging.
2. Under *Which mistake is worse?*, choose "Passing a weak one is twice as bad".
3. Type 400 in *Places*, and press Enter.
4. Press *Suggest a scheme*. The weights become 25/55/20/0 and the bar 59, and the page says "Fills
   about 358 of 400 places". The six counts beside the dots are now these:

   | | Turned away | Passed |
   |-|-|-|
   | Good | 60 | 144 |
   | Weak | 157 | 8 |
   | Unknown | 168 | 63 |

5. Leave the name blank, and press *Save and reveal*. The scheme is called "Scheme 1", and its result
   says "It holds up on cases it never saw". On the sealed records it mends 55 of today's mistakes
   and makes 18 new ones, and its mistakes cost 74 against today's 136.

You can also tune by hand, by sliding the weights and by sliding or dragging the bar. The curves give
both mistakes at every bar, and a table gives each question set's pass rate. To try again on other
records, press *New history*.

`stet test site/src/app.tests --only example` takes the same steps and checks those figures.

## What is proved, and what is only tested

The sections below give the page's rules by subject, and each says which are proved and which are
only tested. A proved rule holds for all records and schemes. Its claims are in the files that are
named, which are in site/src/rules/ unless a path is given. Those in app.stet assume that pages behave
as Stet's experimental model of them says.

What's proved is how each answer is worked out. All else that the page draws, does and saves is only
tested. That includes handing each rule the right records, scheme, choice of worse mistake and places,
and then showing and storing the answer. The page tests read the figures and drawings back, and
compare them with arithmetic of their own.

## Who passes

Weights are whole percents, and the bar is a whole number. A padlock holds a weight while the others
move.

These rules are proved, in scheme.stet, allowances.stet and rebalance.stet.

- Each mark gets its set's allowance, is kept within 0 to 100, and counts by its part's weight. A
  candidate passes exactly when the total is on or above the bar.
- A part with no weight decides nothing.
- Raising the bar never passes anyone new, and scoring higher in the same set never fails anyone.
- Moving a weight never moves another that's held, and leaves four that add up to 100.

How the other weights share what's left is only tested. So are the hints under the sliders, which go
by the marks before any allowance.

## Counts and pass rates

These rules are proved, in tally.stet, comparison.stet, mistakes.stet and question_sets.stet.

- Every record is in exactly one of the six counts, and each count is what its name says.
- The right decisions are exactly the good who pass and the weak who don't.
- A candidate with no known outcome is never counted as a right or a wrong decision, and never moves a
  verdict. Such a candidate does count toward pass rates.
- The mistakes worked out for each bar are the ones that the bar really makes.
- A set's passes and mistakes are of just those who took it, and the sets' mistakes add up to the
  total.

How high a dot is stacked is only tested.

## Allowances

A scheme has an allowance for each question set and part, in whole points from -20 to 20. Today's
scheme has none. An allowance never changes the marks themselves.

These rules are proved, in scheme.stet, allowances.stet and evening.stet.

- An allowance changes nothing for anyone who took another set, and raising one never fails anyone.
  With all of them at 0, the marks alone decide.
- A set's mean in a part is over all its open records, before allowances. It's rounded to the nearest
  point, with halves up.
- *Even out the sets* replaces all twenty allowances. In each part, a set whose mean is 6 or more
  points from the middle one of the five gets the middle less its own mean, kept within the range. The
  others get 0, and all do if a set has no open records.
- Evening out goes by the sets and the marks alone, and never by the outcomes. It never widens one
  set's lead over another in a part, nor leaves the leader 6 or more points behind.

These are only tested.

- Neither *Even out the sets* nor *Clear allowances* moves the weights, the bar or the holds.
- *Back to today's* and *New history* clear the allowances.
- A note names the parts that a set makes hard or easy. It gives the whole gap, even if that's more
  than an allowance can make up.
- The page counts and lists the allowances that are in use. The table of people gives one in full even
  where the sum stops at 0 or 100, and sorts by the mark alone.

## Places

*Places* is how many final-round places clients have for a history's 1,000 candidates. It's a whole
number from 1 to 1000, or blank for no limit.

These rules are proved, in places.stet.

- Everyone who passes takes a place, whatever their outcome. The places that a scheme fills are its
  pass rate on the open records times 1,000, to the nearest whole number.
- A scheme *fits* exactly when it fills no more than the places. **This is an estimate.** Of all 1,000
  candidates, a scheme that fits may pass more than there are places.
- Every scheme fits 1,000 places or no limit, and raising the bar never fills more.

These are only tested.

- While there's a limit, the page says how many places your scheme fills, and by how many it's over.
  The sealed records have no part in that, even after a look. A scheme that's over can still be saved.
- The places aren't part of a scheme. Changing them moves no slider, makes no new look, and changes no
  decision, count or verdict. No rule that decides one of those is given them.
- *Load*, *Back to today's* and *New history* leave the places alone.
- A result says nothing of places, for your scheme or today's. So it may call yours worse than a today's
  that doesn't fit, and it doesn't say how many places either would really have filled.

## Suggestions

These rules are proved, in priority.stet, suggest.stet, history.stet, sliders.stet, site/src/app.stet
and site/src/views/advice.stet.

- A scheme's *cost* is its number of mistakes, with one that you call twice as bad counting twice.
- A suggestion keeps your allowances, so it's the best only among schemes that have them. Its weights
  are in steps of 5%.
- If any such scheme fits the places, the suggestion fits, and none that fits costs less on the open
  records. If none fits, it has bar 100, and none with that bar costs less.
- *Best bar* keeps your weights and allowances. If any bar fits with them, the best bar fits, and none
  that fits costs less on the open records. Otherwise it's 100.
- Sealed records never influence a suggestion. Swap them for any others, and it's the same.
- *Suggest a scheme* gives the sliders nothing but that suggestion, and lets go of any holds.

These are only tested.

- A tie goes to the scheme that's nearest to today's.
- A suggestion's notice names the limit on places that it was made under, and goes on naming that one
  if you change the places while it's up.
- Beside the left column, notices are at the top of the window. At 1366x768, with the page at its top,
  a suggestion's covers no button, field or slider, even of an open result. On a narrow screen they're
  at the foot, where they can cover one until the page is scrolled or they go.

## Undo

Only a suggestion has an Undo. *Load*, *Back to today's*, *New history*, *Even out the sets* and *Clear
allowances* have none, and Ctrl+Z doesn't undo a suggestion.

These rules are proved, in sliders.stet, site/src/app.stet and site/src/views/advice.stet.

- A suggestion is undone only when Undo is pressed.
- Undo puts back the weights, the bar, the allowances and the holds from just before the latest
  suggestion.
- Changing any of those, or loading a scheme, leaves it nothing to put back, for good.

These are only tested.

- Undo is on the suggestion's notice for ten seconds, and goes sooner once it has nothing to put back.
  *Back to today's* and *New history* in the same tab withdraw it too.
- A later suggestion that moves the sliders replaces it.
- It outlasts a save, a change to the places or to which mistake is worse, and being told that you have
  the suggested scheme already. It also outlasts any press or entry that changes nothing.

## Saving, and the result

Each new scheme that you save is another *look* at the sealed records, and the page says that only
the first was blind. The *verdict* is McNemar's test against today's scheme, and isn't adjusted for
the number of looks.

These rules are proved, in logbook.stet, history.stet, dots.stet, question_sets.stet and
comparison.stet.

- Saving adds a scheme to the list unless it's there already, and never changes or removes an earlier
  one. Schemes that differ only in an allowance are different looks.
- There's one sealed result for each saved scheme, and for no other. Its counts, verdict, dots and each
  set's passes come from the sealed records alone.
- A result goes by the allowances, and the choice of worse mistake, that its scheme was first saved
  with. So you can't make that choice after seeing the result.
- A verdict is better or worse exactly when the cost falls or rises from today's by at least two
  standard deviations, which takes at least four changed decisions. It's "the same" exactly when no
  decision changes for anyone with a known outcome, and otherwise it's too close to call.
- The two costs that go with a verdict, yours and today's, are the ones that it's judged by.

These are only tested.

- Saving a scheme again just reopens its result. No control deletes a look, except with its whole
  history.
- The page says beside each verdict which mistake was worse. If one was, the result and its row in the
  list give both costs on the sealed records. The worse mistake counts 2, and the other 1.
- A result gives each set's pass rate on the sealed records.
- Closing the result of a save puts the focus on *Saved. See how it did*.
- *Load* brings back a scheme's weights, bar and allowances. It leaves your choice of worse mistake
  alone, as do *Back to today's* and *New history*.

## The seal

The seal guards against fooling yourself. Someone with the browser's debugger can read the records.

The compiler checks these three rules. The page doesn't build if it breaks the limits in package.stet,
or a `never uses` claim.

- **The seal holds until a scheme is saved.** Once invent.stet has made the sealed records, only
  history.stet can read them, and only results.stet can learn more of them than their number. Only
  archive.stet can make a *logbook*, which is the list of saved schemes, and only the Save form can
  have a scheme added to one.
- **No tuning control can reach storage,** except to hand session.stet the scheme that's being tuned,
  the choice of worse mistake or the places. Only that file and archive.stet can use storage.
- **No suggestion, best bar, hint, mean or evening out can read a sealed result.** Only the result's
  dialog and the table of saved schemes can. Neither can read or move the sliders, apart from drawing
  a Load button. So the sliders never show sealed results, even after a save.

The limits say who may call what, and don't follow a value. They wouldn't stop a change that has one
of those two views hand a result on through a new var or parameter, or offer advice of its own, or
that has session.stet write over the stored logbook. So read with care any change to those views, to
results.stet, archive.stet, session.stet or invent.stet, or to package.stet. The same goes for
presses/press.stet, the one file that may search the page through the browser's own API.

It's only tested that results.stet passes the stored logbook, that tuning reveals nothing, that no
advice changes after a look, and that no tuning control changes the stored logbook.

## Histories

A *history* is one batch of 1,000 made-up records, and each one's clients reward different things.
The first is fixed, so that two people see the same records. A look is therefore blind only as far as
this browser remembers. Cleared or damaged storage, or another browser, starts there again.

One rule is proved, in site/src/app.stet. If *New history* finds saved schemes, it goes on only after
a yes.

These are only tested.

- *New history* finds all the saved schemes, and erases no others. If another tab changes them while
  it's asking, a yes erases nothing.
- With nothing saved, it doesn't ask. One press then discards your tuning, and a double click moves on
  two histories.
- The records are made up from the history's number, and none is both open and sealed.

## Tabs and storage

Stored data is checked as it's loaded. Weights that don't add up to 100, or an allowance that's out of
range, are refused, and places that are out of range give way to no limit. The rest is only tested.

- The history and its saved schemes are kept in the browser and shared by its tabs, so a new history
  in one tab changes the records in all.
- Each tab has its own sliders, allowances and places. It keeps them over a reload, and another tab's
  new history leaves them alone.
- An open result stays as it is, whatever another tab saves, and closes only when its look is gone.
- A browser that can't save says so, and neither shows a sealed result nor starts a new history.
- A scheme that was saved before there were allowances opens with none.
- If the stored logbook is damaged, the page says so until the next save, and goes back to the first
  history. The looks are then counted afresh, so the next is called blind even if it isn't. While the
  warning shows, the left column may be taller than the screen.
- If the logbook is damaged while a tab is open, that tab keeps its history and schemes until it's
  reloaded, though its warning says otherwise.

## Typing an allowance or the places

These rules are only tested.

- An entry is typed as digits, with or without a sign, so "5.0" and "1,000" are refused. A blank
  allowance is 0.
- An entry takes effect at Enter, or on leaving its field. A click, a tap or a slide outside the field
  finishes the entry first, and a scroll doesn't.
- Anything but a blank or a whole number in range is refused with a reason, and the old value comes
  back.
- A press that finishes a refused entry gives the reason and changes nothing. No button, slider or plot
  changes the scheme, takes a look or starts a new history by it. It can still pick a field, sort a
  table or reopen a result, and the next press works as usual.
- If a press on *Saved. See how it did* finishes an entry that makes the scheme a new one, it does
  nothing more, so that it can't take a look.
- Ctrl+Z leaves the places and the allowances as they are. Only in the field that has the focus does it
  undo typing, which is then an entry to finish like any other.

## Scrolls and double presses

These rules are only tested. The tests try each tuning control by mouse and by an emulated finger, in
Chromium. Nothing has been tried on a real phone.

- A scroll or a pinch changes nothing, wherever it starts.
- A finger moves a slider or the plot's bar once it has gone over 16 px sideways, or when it lifts
  without having gone that far in any direction. Going that far up or down first makes it a scroll.
- A double click that closes a dialog does just what one click does. For a finger, that's a second tap
  within half a second and 30 px of the first.

## The code

The code is in site/src/, and the tests of a file are beside it.

- rules/ works out every answer, and has no state or views.
- archive.stet holds the history and the saved schemes, and results.stet how those did on the sealed
  records. desk.stet holds the scheme that's being tuned, and session.stet what a tab keeps over a
  reload.
- views/ draws them.
- presses/ tells which presses are meant. A view marks an element with `data-press` if a press on it
  slides something or only shows something, as presses/press.stet explains.

The page tests share four files of helpers. devices.tests opens the page and presses it, tuning.tests
works its controls, and reading.tests reads it back. by_hand.tests has the tests' own arithmetic. Keep
that file, the spec functions and `slowly_choose` in rules/suggest.tests apart from the code that they
check, or one slip would change both.

The tables are Stet's extra/data_table, and the dialogs, toasts, tooltips, icons and look are Stet's
too. The charts are SVG, since this kit has no part for them. widgets/range_slider was left because
each slider has one thumb, and extra/undo because the only undo is the one on a suggestion's notice.
The allowances are plain fields in a data table. extra/data_table/grid was left because its cells
open for editing only on a key or a double click, and here each should be a field that a tap opens.
