# Scorecard calibration

A web page for reweighting the four parts of a technical interview against how candidates later did
in clients' final rounds. Its records are made up, and it has no server. It's written in Stet, whose
pages are experimental, and it has only been tried in Chromium.

    stet run --watch                # serves it at http://127.0.0.1:8080
    stet prove --thorough           # proves the claims
    stet test --thorough --scripts  # runs the tests, some of them in Chromium
    stet release                    # writes the site to site/dist

## How to use it

1. **Tune.** Slide the weights, and slide or drag the bar. Each of the 600 open records is a dot. The
   page shows the good candidates turned away and the weak ones passed at every bar, and the pass
   rate of each question set. A padlock holds a weight while the others move.
2. **Or ask.** Say which mistake is worse, and *Suggest a scheme* finds the best fit to the open
   records.
3. **Save and reveal.** Your scheme and today's both meet 400 sealed records, and the page says
   whether yours is better, worse or too close to call.
4. **Go again.** *New history* makes up other records, whose clients reward different things.

## The rules it keeps

These are proved for all records and schemes, in site/src/rules/.

| Rule | Where |
|-|-|
| A candidate with no known outcome is never counted as a right or a wrong decision. The right ones are exactly the good who pass and the weak who don't. | tally.stet |
| Every record is in exactly one of the six outcome counts. | tally.stet |
| Raising the bar never passes anyone new, and scoring higher never fails anyone. | scheme.stet |
| Sealed records never influence a suggestion: two histories with the same open records get the same one. | history.stet |
| No scheme with weights in steps of 5% has mistakes that cost less than the suggestion's, on the open records. No bar costs less than the "best bar" for its weights. | history.stet, suggest.stet |
| The mistakes worked out for each bar are the ones that the bar really makes. | mistakes.stet |
| A scheme is never judged better than today's unless its mistakes cost less, nor worse unless they cost more. | comparison.stet |
| There's one sealed result for each saved scheme and no other. Saving never changes an earlier entry. | history.stet, logbook.stet |
| Moving a weight never moves another that's held. | rebalance.stet |

The compiler also keeps the sealed records private to history.stet, once invent.stet has made them.
That the weights add up to 100 is checked whenever a set of them is made or loaded.

**These are only tested:** the weighted sum itself, which the claims above share with the code; how
large a difference has to be for a verdict; how the other weights share what's left; the made-up
records; and all that the page draws, does and saves, including that its views are given the right
records. The page tests read the figures and drawings back, and compare them with arithmetic of
their own.

## What was decided where the brief is silent

- A score that's exactly on the bar passes. Weights are whole percents and the bar is a whole number.
- Candidates with no known outcome do count toward pass rates.
- The sliders never show sealed results, even after a save. Each new scheme that's saved is another
  *look*, and the page says that only the first was blind. A look can't be deleted, except with its
  whole history, and saving the same scheme again just reopens its result.
- A verdict is McNemar's test at two standard deviations, with mistakes weighed as they were when
  the scheme was saved. It isn't adjusted for the number of looks.
- A tie between suggestions goes to the one nearest today's scheme. A suggestion lets go of any holds.
- Saved schemes are kept in the browser and shared by its tabs. Each tab has its own sliders.
- The seal guards against fooling yourself. Someone with the browser's debugger can read the records.

## The code

site/src/rules/ has no state or views. archive.stet holds the history and the saved schemes,
desk.stet the scheme that's being tuned, and views/ draws them.

The tables are Stet's extra/data_table, and the dialogs, toasts, tooltips, icons and look are Stet's
too. The charts are SVG, since this kit has no part for them. widgets/range_slider was left because
each slider has one thumb, and extra/undo because the only undo is the one on a suggestion's toast.
