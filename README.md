# The Roast Yield Test

A web page, set like a cookbook, that follows one joint of beef from delivery to the end of
service and finds what a served portion really costs.

Enter the invoice price, then weigh, trim, roast, rest and hold, carving as lunch goes on. Timers
run the waits, and each stage ends with a weighing. The drawn joint shrinks as the cost climbs
beside it. The last page says how many plates the warming cupboard took and what menu price meets
your margin, and has a yield sheet to print. **Try the practice joint** goes through it all in about
a minute.

The tabs turn back to correct an entry, and the title page lists your joints. They're kept in this
browser alone. Timers keep time while the page is closed, but the bell rings only if it's open and
has been pressed since it loaded, which it asks for. The page never says that the meat is cooked.

    stet run --watch    # serves the page
    stet prove          # proves the claims
    stet test           # runs the tests, some of which need Chromium
    stet release        # writes the site to site/dist

It's written in Stet, whose pages are experimental, and has been tried only in Chromium.

## Limits

- **Waits go by the device's clock.** A jump in that clock doesn't make a costing provisional, so
  one that's put forward can hide a short wait. One that's put back delays the bell, and passes
  again through the minute in which a slip can be undone. An early weighing is dated from "Write it
  down", however long the question takes to answer.
- **A damaged book starts empty,** with a warning, even if only one joint is at fault. A save that
  was edited by hand may not be caught.
- **The page from before carvings can't keep them.** If it's still open in a tab and saves, it drops
  them, and it takes a book with a last weighing of 0 for a damaged one. Reload any such tab.
- **The page from before trays can't keep them.** If it's still open in a tab and saves, every cost
  stays right, but the trays and ticks are dropped, and each reading becomes the meat's own weight.
- **A wait can't be weighed until its timer is started,** so one whose timer you forgot is written
  down too short. Set the timer for 1 minute and weigh at its bell. The costs will be right and the
  costing won't be provisional, so write the true wait on the printed sheet.
- **An empty tray that's lighter than the one on the invoice is refused.** Correct the tray first,
  and then write down the last weighing. If you type the invoice's guess instead, a later correction
  of the tray shows the difference as meat that was left, until you correct that weighing too.
- **A term that's still being typed is lost on a reload.** Press Enter or leave its field to save it.
- **A joint that you abandoned at its bell keeps the browser tab's title,** which goes on saying that
  its time's up. Weigh that joint or tear it out, and the title counts down the next bell.
- **The practice scale's trim is refused if the practice price is lowered far enough,** since its
  trimmings are then dearer by the kilo than the joint. Lower their worth, or put the price back.
- **There's no backup to download.** The printed sheet is the kitchen's lasting record.

## The tray

The invoice takes one **Tray**, from 0 to 10 kg, and blank means 0. While there is one, each
weighing has a tick, **In its tray**, which starts off. With it on, type what the scale shows, and
the page gives the sum. The joint's weight is the reading less the tray.

- The scale must show more than the tray. The last weighing may show just the tray: nothing is left.
- Every figure, rule and limit goes by the meat alone, so a 50 kg joint may read up to 60 kg. The
  tray never comes off a carving or the stockpot's trimmings.
- The tray can be added, corrected or cleared at any time. Readings and ticks are kept, and each
  ticked weighing follows. If that would break a rule about the weights, the stockpot or the
  carvings, the whole invoice is refused. A new price and a new tray are judged together.
- While any weighing is ticked, all five offer the tick, tray or no tray, including those still to
  be written down. With no tray, a tick takes nothing off, and the page says so. A joint with no
  tray and no tick offers none, and its next weighing is written down unticked.
- A tick is corrected like a weight, one weighing at a time. So if several were forgotten, tick the
  latest first, or the joint would seem to gain.
- The sheet gives the tray's weight if it came off any weighing. The practice joint has no tray.

## Carving

Once the rest is weighed, the Hold page takes any number of carvings, with or without its timer.
One that's **served** is some plates and their weight in all, from 50 g to 1000 g a plate. **Waste**
is bone, string or dry ends, and earns no credit. The last weighing is of what's left, and may be 0.

- The carvings and the last weighing never come to more than the rested weight, and some meat is
  always served or left. So even before the last weighing, the whole joint can't be waste.
- An entry, a correction or a striking out that would break either rule is refused, with the nearest
  weight that fits, if there is one. That includes correcting the rested weight.
- A query goes once another entry, in this tab or another, changes its answer. What's typed stays.
- A carving can be added, corrected, changed to the other kind or struck out at any time. That
  changes no other entry, no timer and no provisional mark.
- While a field of the new carving is in view and isn't blank, "Write it down" at the last weighing
  is queried, before anything else is asked. That writes nothing, and keeps the timer and all that's
  typed. Correcting a last weighing isn't held up.
- The costs wait for the last weighing. **Held** is then served + waste + left, and the cupboard took
  only the rest. If there's waste, a **Carved** step follows, at served + left, and its lost plates go
  down to "Carving". The last step gives the plates, yield, portion cost and menu price, and the
  price of the lunches that the cupboard took.
- The costing gives the plates that went out, their average rounded down to a gram, and what a
  portion would cost at that size. That changes no other figure.
- The sheet gives the totals served, wasted and left, and doesn't list the carvings.
- The drawing is of the meat that's still there: the most that can be left, and then what was.

## The practice joint

It says that it's practice, whatever its name: on each of its pages, wherever else it's named, and
on the printed sheet, which also says that its waits ran on a fast clock. It's listed as "Practice",
"Practice, provisional" or "Practice, under way". A real joint is never marked as practice.

It can be carved. Its scale weighs only what's left, and its cupboard takes a share of just that.

## Undoing a slip on the timer

- **Set it again** takes back the whole timer, in its first minute.
- **Take 10 minutes off** undoes the latest press of "Add 10 minutes" that still stands, in that
  press's own first minute, even after a reload. The timer is then as if the press had never been
  made. It never takes off the minutes first set, or touches another wait or one that's been weighed.
  If the bell that comes back is already past, it rings then, once, unless it rang before the press.
  A reload or another joint's bell makes no difference. A bell that was due before the press counts
  as rung, even if the page was closed or silent then.
- Both minutes are real ones, by the device's clock, on the practice joint too.
- A weighing before the bell, as the timer then stands, makes the costing provisional.

## How a wait is written down

A finished wait reads "2 hr in all, on a timer of 1 hr 40 min", on its own page and on the sheet.

- The first figure runs from the timer's start to the weighing, by the device's clock, and is
  rounded down to a minute. Anything less reads "under a minute", even if the clock was put back.
  A timer that was taken back doesn't count.
- The second is the minutes first set, and all that were added.
- If the timer was still running, ", cut short by 6 min" follows, rounded up. A wait is never written
  down as cut short by more than its timer's minutes, even if the clock was put back. The countdown,
  the bell and the provisional mark still go by the clock.
- The practice joint counts in its own fast time, which stops at each bell.

## Where the brief was silent

- Money is in pounds and weights are in kilograms, up to £10,000 and 50 kg.
- A line never breaks between a figure and its unit, on the screen or in print.
- Only whole plates count. The end that's left over can't be sold, so the plates carry its cost.
- The stockpot's credit is rounded down to a penny, and a portion's cost is rounded up.
- The margin is gross profit on the price before VAT. The rest of the plate can be costed in.
- The margin is a whole number from 0 to 95. It's typed like any other term, or stepped by the
  buttons beside it. Scrolling changes nothing, wherever it starts, so the page has no slider.
- Any weighing before the bell cuts its wait short, even if the meat was done early or the minutes
  were added later. So set the roast for the least it could need, and add more.
- There's one practice joint at a time, and starting another replaces it, after a yes.
- A half-filled stage, new carving or new invoice is kept until its browser tab is closed. A
  correction that isn't sent is dropped, so an earlier page always opens at what's really written.
- While a finished weighing or the invoice differs on screen from what's written, the page says so
  beside "Correct it". Turning to another page drops it, and she's told, though not on a reload. The
  same figure in other words, such as 3 for 3.000, doesn't differ. One that can't be read does.
- If a save fails, the page says so, tries again every half minute, and has the browser ask before
  it's left. If another tab has saved meanwhile, that tab's work stands, and this one's stays unsaved.

## What's proved

These are proved of the rules behind the page, for every input. That the page hands those rules what
she typed and ticked, and shows and saves their answers, is only tested. That goes for the figures
on the sheet and in the list of joints, and for the word "Provisional" on the costing.

- **The money adds up.** The meat's share and the stockpot's credit always come to what was paid,
  and the meat is never free. The stockpot gets no more than was trimmed off, at no more by the
  kilo than the joint cost. At each step that has a whole plate, the plates and any credit so far
  cover the invoice, and overshoot it by less than a penny a plate.
- **Only your entries move the money.** The price changes only when it's corrected, and the stockpot
  only when the trim is written down or corrected.
- **A joint never gains weight.** A heavier weighing is refused, and a refusal changes nothing,
  including the timer. A weighing that's in turn, no heavier and within the limits of a joint's
  weight, the stockpot and the carvings is always taken.
- **A correction is taken just when it fits** between the other weights and within those limits. It
  leaves the other entries and the timer alone.
- **A tray is never costed as meat, if it's on the invoice and the weighing is ticked.** That
  weighing counts as its reading less the tray, which must leave some meat unless it's the last. So
  the same meat gets the same weights, plates and costs, in a tray or out of it. With no tray or no
  tick, the whole reading counts as meat. That an older book keeps its figures is only tested.
- **While there's a tray or any weighing is ticked, the tick that a form sends is the one that it
  holds,** and otherwise it sends none. With no tray, no rule refuses a change of tick, and it moves
  no weight. That the page shows the tick then is only tested.
- **A tray is added, corrected or cleared just when her readings would still keep every rule,** at
  the price that's sent with it. Every reading and tick is kept, and no unticked weight, carving,
  trimming or timer changes. A refusal changes neither the tray nor the price. The practice joint
  never has a tray.
- **Every gram of the rested joint is in one place:** served, waste, left or taken by the cupboard.
  None of those is below nothing, and some meat is always served or left.
- **The cupboard is never blamed for what was carved.** Moving weight between served, waste and left
  changes neither the grams nor the plates that it took. The last step is always served + left.
- **A carving is added, corrected or struck out just when the rules allow.** Taken or refused, that
  changes no other carving, no weighing, no timer and no money, and nothing else changes a carving.
- **When the carving rules refuse a weight, the one that's offered is the nearest that keeps them.**
  If she's told that no weight fits, none does. Adding the tray to that offer is only tested.
- **The average plate** is rounded down to a gram, and its cost is the one that the costing gives at
  that portion.
- **The practice scale's last reading is never refused for its weight,** however the joint is carved.
- **A timer runs for the minutes that were set,** with a practice hour in ten seconds. Added minutes
  count in full, from the bell or, if that has rung, from the press. A timer can be taken back in
  its first minute, and at no other time. Starting, adding and taking back change only that stage's
  timer.
- **Taking minutes off undoes exactly one press** of "Add 10 minutes": the latest that stands, and
  only in the minute after it. The timer goes back to how it was before that press, and nothing else
  changes. A timer never has fewer minutes, or an earlier bell, than it was first set for.
- **A joint is listed as practice just if it is,** whatever its name. It's "Final" just if it's real,
  finished and not provisional. The marks on its pages and its sheet are only tested.
- **A short wait makes the costing provisional.** A weighing marks the joint just when its timer is
  still running, and nothing removes the mark. If a real joint has no mark, each of its finished
  waits was timed, and lasted at least the minutes that were set and added.
- **A real joint's wait is given as the time that it took,** in whole minutes from the timer's start
  to the weighing. Neither adding minutes nor making a correction moves those two moments.
- **A wait is never written down as cut short by more than its timer's minutes,** in the sentence for
  its page and the sheet. That the costing's caveat gives the same figure is only tested.
- **Every gram and every plate is counted.** Each one that's lost is put down to the step that took
  it. The yield is right to the nearest percent, and never rises. A portion's cost never falls from
  one step to the next, except at a trim that earns a credit.
- **The menu price is the lowest that meets the margin** on the plate's cost as it's shown. If
  every plate that the costing counts is sold at that price, she makes the margin on what was really
  spent, less the credit. Those are plates of her stated portion, whatever size really went out.
  The margin that's given for any other price is the true one, rounded down to a tenth of a percent.
  Changing one term, such as the VAT, leaves the others alone.
- **Beginning, changing or tearing out one joint disturbs no other.** Only tearing out takes away a
  joint, a weighing or a provisional mark. Replacing the practice joint tears out the old one.
- **A weight reads back unchanged** from the text that's put in its field.

Two more are proved of every handler, on Stet's experimental model of a page. A joint is torn out
only after a yes, and a weighing that comes before the saved timer's bell is written down only after
a yes. What the question says is only tested.

## Where the proofs stop

- They cover site/src/rules, a wait's length and shortfall in `wait_text`, the tick in
  `Draft.reading`, and a listed joint's state in `summarise`. kitchen.stet, which calls the rules and
  saves the book, could save a whole new one, and that would go around the claims about the old one.
- Time is whatever the device's clock says.
- A saved book is checked at run time, as it's read, for the limits on weights and money, the order
  of the weights, the stockpot's limits and the carving rules. Its timers and ids are taken on trust,
  so a save that was edited by hand could hide a short wait, or give two joints or carvings one id.
- A claim says nothing of a call that panics. Only working out each step's weights, plates and cost,
  and the average plate, is proved never to panic. Elsewhere, a sum or an index that isn't proved is
  checked at run time.

## What's only tested

- Reading what's typed, passing it to the rules with the right time, and that the book then makes
  the change to its joint.
- What the page shows: its costs, weights, plates, waits and drawings are read back against sums
  worked by hand. Ten random sessions, with corrections, refusals, minutes added and taken off, and a
  closed page, are also compared with a plain notebook's sums, in site/src/notebook.tests.
  So are six that add, correct and strike out carvings, before the last weighing and after it, and
  six that change the tray and the ticks.
- The sum under a tick, the reading that a query offers with the tray on, when the tick is offered,
  and the tray's line on the sheet.
- That a carving that's typed but not added holds up the last weighing.
- That a correction that isn't sent is marked, and that she's told when it's dropped.
- That each page takes its figures from the right step, and how much at most is said to be left.
- That scrolling changes nothing: a swipe from each control, in Chromium's emulation of touch, and
  the wheel and the keys from each term. No real phone was tried.
- That the costing fits one A4 page, by its height in Chromium's print styles with margins of 10 mm.
- The practice mark, on every page at every stage, on the screen and with the print styles.
- That each figure is tied to its unit by a no-break space, and can still be pasted into a field.
- That a query goes when it's no longer the answer, and not before.
- Which reason a refusal gives, and that a refused invoice keeps its old name and portion too.
- A practice wait's length, and the rest of any wait's sentence, which are compared with a
  stopwatch on generated runs.
- Writing figures as text. Every weight, every sum under £10,000, every length up to two days and
  every second of a day's countdown is tried.
- The countdown, what the practice scale reads, when the bell rings, and the warning when it can't.
  Twelve random sessions count two joints' rings, through reloads and minutes added and taken off.
- Saving, through a reload, a closed page, two tabs, a tab that has missed another's work, full
  storage, a damaged save and an older page's save. Keeping a half-filled page.

No test hears the bell, sees the screen stay awake or looks at a printout.

## The code

In site/src, rules/ has the rules and their claims, kitchen.stet has the saved state, pages/ has
the book's pages, and parts/ has the drawings and the field.

The page uses Stet's look, tabs, dialog, toasts and data_table. It leaves out tooltips, since hints
have to show on a touch screen, and range_slider, which is two of the browser's sliders and so
would move under a scrolling finger. The three lines of money are a plain list under their bar, with
no columns for data_table to draw.
