# The Roast Yield Test

A web page, set like a cookbook, that follows one joint of beef from delivery to the end of
service and finds what a served portion really costs.

Enter the invoice price, then weigh, trim, roast, rest and hold. Timers run the waits, and each
stage ends with a weighing. The drawn joint shrinks as the cost climbs beside it. The last page
says how many plates the warming cupboard took and what menu price meets your margin, and has a
yield sheet to print. **Try the practice joint** goes through it all in about a minute.

The tabs turn back to correct an entry, and the title page lists your joints. They're kept in this
browser alone. Timers keep time while the page is closed, but the bell rings only if it's open and
has been pressed since it loaded. The page never says that the meat is cooked.

    stet run --watch    # serves the page
    stet prove          # proves the claims
    stet test           # runs the tests, some of which need Chromium
    stet release        # writes the site to site/dist

It's written in Stet, whose pages are experimental, and has been tried only in Chromium.

## How a wait is written down

A finished wait reads "2 hr in all, on a timer of 1 hr 40 min", on its own page and on the sheet.

- The first figure runs from the timer's start to the weighing, by the device's clock, and is
  rounded down to a minute. Anything less reads "under a minute", even if the clock was put back.
  A timer that was taken back doesn't count.
- The second is the minutes first set, and all that were added.
- If the timer was still running, ", cut short by 6 min" follows, rounded up.
- The practice joint counts in its own fast time, which stops at each bell.

## Where the brief was silent

- Money is in pounds and weights are in kilograms, up to £10,000 and 50 kg.
- Only whole plates count. The end that's left over can't be sold, so the plates carry its cost.
- The stockpot's credit is rounded down to a penny, and a portion's cost is rounded up.
- The margin is gross profit on the price before VAT. The rest of the plate can be costed in.
- Any weighing before the bell cuts its wait short, even if the meat was done early or the minutes
  were added later. So set the roast for the least it could need, and add more. A timer that was
  set wrongly can be taken back, but only in its first minute.
- There's one practice joint at a time, and starting another replaces it.

## What's proved

These hold for every input to the rules in site/src/rules, and to `wait_text`, which words a wait.

- **The money adds up.** The meat's share and the stockpot's credit always come to what was paid,
  and the meat is never free. The stockpot gets no more than was trimmed off, at no more by the
  kilo than the joint cost. If there's a whole plate, the plates and the credit cover the invoice,
  and overshoot it by less than a penny a plate.
- **A joint never gains weight.** A heavier weighing is refused, and a refusal changes nothing,
  including the timer. A weighing that's in turn, no heavier and within the stockpot's limits is
  always taken. Correcting one weight leaves the others and the timer alone.
- **A short wait makes the costing provisional.** A weighing marks the joint just when its timer is
  still running, and no later weighing or correction removes the mark.
- **A real joint's wait is given as the time that it took,** in whole minutes from the timer's start
  to the weighing. Neither adding minutes nor making a correction moves those two moments.
- **Every plate is counted.** Each one that's lost is put down to the stage that took it. A portion's
  cost never falls from one stage to the next, except at a trim that earns a credit.
- **The menu price is the lowest that meets the margin** on the plate's cost as it's shown. Selling
  every plate at that price makes the margin on what was really spent, less the credit.

It's also proved, on Stet's experimental model of a page, that `tear_out` is called only after a yes.

## What's only tested

- Reading what's typed, and passing it to the rules with the right time.
- That a correction which fits is accepted.
- What the page shows: its costs, weights, plates, waits and drawings are read back against sums
  worked by hand.
- A practice wait's length, and the rest of any wait's sentence, which are compared with a
  stopwatch on generated runs. Writing minutes as hours and minutes is tested by example.
- The countdown, the practice clock and its scale, and when the bell rings.
- Saving, through a reload, a closed page, two tabs, full storage and a damaged save.
- Fitting a phone's screen, and fitting the yield sheet to a tablet and to the width of paper.

No test hears the bell, sees the screen stay awake or looks at a printout.

## The code

In site/src, rules/ has the rules and their claims, kitchen.stet has the saved state, pages/ has
the book's pages, and parts/ has the drawings and the field.

The page uses Stet's look, tabs, dialog, toasts and data_table. It leaves out tooltips, since hints
have to show on a touch screen. The three lines of money are a plain list under their bar, with
no columns for data_table to draw.
