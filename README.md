# The Roast Yield Test

Beef is bought raw and sold carved. This web page, set like a cookbook, follows one joint from its
delivery to the end of service, and finds what a served portion really costs.

You enter the invoice price, and then weigh, trim, roast, rest and hold the joint, carving as lunch
goes on. Timers run the waits, and each stage ends with a weighing. A drawn joint shrinks as the
cost climbs beside it. The last page says how many plates the warming cupboard took and what menu
price meets your margin, and has a yield sheet to print. The page never says that the meat is
cooked, since that's for you to judge.

It has no server, and keeps your joints in your browser alone. It's written in Stet, whose pages are
experimental, and it has been tried only in Chromium.

## Cost your first joint

Run this in the project's folder, and open the address that it prints.

    stet run --watch

This example takes a little over three minutes, as each of its waits is just one minute long.

1. Type `Sirloin` in **The joint** and `60.00` in **Invoice price**. Leave the portion at 160 g and
   the tray blank, and press **Begin the test**.
2. Type `5.000` in **Weight as delivered**, and press **Write it down**. The page says that a
   portion costs £1.94.
3. Type `4.500` in **Weight once trimmed**, and press **Write it down**.
4. Type `1` in **Set the timer for**, and press **Start the timer**. When the time's up, type
   `3.500` in **Weight out of the oven**, and press **Write it down**.
5. Time the rest in the same way, and write down `3.400`. Then time the hold, and write down `3.000`.

The costing opens. There are 18 plates to serve at £3.34 each, and the warming cupboard alone cost
you 3 plates. For a margin of 68% after 20% VAT, the menu price is **£12.53**.

The tabs along the top of the book turn back to an earlier page, and **Title page** lists your
joints. **Try the practice joint**, on that page, goes through a whole test in about a minute.

## The rules

Each rule is given once, under its subject. One that's marked **Proved** holds for every input to
the code behind the page. Everything else here is only tested, and so is how the page passes your
entries to that code and shows its answers. [The proofs and the tests](#the-proofs-and-the-tests)
says more about both.

### Money and the stockpot

Money is in pounds, up to £10,000. At the trim, you can credit the stockpot with trimmings that you
keep, at what you reckon they're worth by the kilo.

- **Proved.** The meat's share and the stockpot's credit always come to what was paid, and the meat
  is never free. The credit is rounded down to a penny.
- **Proved.** The stockpot gets no more than was trimmed off, at no more by the kilo than the joint
  cost.
- **Proved.** The price changes only when you correct it, and the stockpot only when you write down
  or correct the trim.

### Weighings and corrections

Weights are in kilograms, and a joint weighs up to 50 kg. The last weighing is of what's left, so it
alone may be 0.

- **Proved.** A joint never gains weight. A weighing is taken just when it's in turn, it's no
  heavier than the one before, and it keeps to the limits on a joint's weight, the stockpot and the
  carvings. A refusal changes nothing, including the timer.
- **Proved.** A correction is taken just when it fits between the other weights and keeps to the
  same limits. It leaves the other entries and the timer alone.
- **Proved.** A weight reads back unchanged from the text that's put in its field.
- A correction counts only once it's sent. While a finished weighing or the invoice differs on the
  screen from what's written, the page says so beside "Correct it". The same figure in other words,
  such as 3 for 3.000, doesn't differ, and one that can't be read does.
- A correction that isn't sent is dropped when you leave it, so an earlier page always opens at
  what's really written. You're told if you drop one to a weighing or the invoice by turning the
  page, but not if you reload.
- A refused entry is queried, and stays typed. Its query goes once another entry, in this browser
  tab or another, changes the answer.

### The tray

The invoice takes one **Tray**, from 0 to 10 kg, and a blank means that there's none. If you weigh
the joint in it, tick **In its tray** and type what the scale shows, and the page gives the sum.

- **Proved.** A ticked weighing counts as its reading less the tray, which must leave some meat
  unless it's the last. With no tick or no tray, the whole reading counts as meat.
- **Proved.** Every weight, plate, cost and limit goes by the meat alone, so it's the same in a tray
  or out of it, and a 50 kg joint may read up to 60 kg.
- **Proved.** The tray can be added, corrected or cleared just when your readings would still keep
  every rule, at the price that's sent with it. Every reading and tick is kept, so each ticked
  weighing follows the tray. No unticked weight, carving, trimming or timer changes, and a refusal
  changes neither the tray nor the price.
- A refused invoice keeps its old name and portion too.
- The tick starts off. All five weighings offer it while there's a tray or any of them is ticked,
  including those that are still to be written down. With no tray, the page says that a tick takes
  nothing off.
- **Proved.** While there's a tray or any weighing is ticked, a form sends the tick that it holds,
  and otherwise it sends none. With no tray, no rule refuses a change of tick.
- A tick is corrected like a weight, one weighing at a time. So if you forgot several, tick the
  latest first, or the joint would seem to gain.
- The tray never comes off a carving or the stockpot's trimmings.

### Timers and the bell

The roast, the rest and the hold each have a timer, which keeps time while the page is closed. The
bell rings only if the page is open and has been pressed since it loaded, which it asks for. Set the
roast for the least that it could need, and add more as it runs.

- **Proved.** A timer runs for the minutes that were set. Added minutes count in full, from the bell
  or, if that has rung, from the press. Starting, adding and taking back change only that stage's
  timer.
- **Proved.** "Set it again" takes back the whole timer in its first minute, and at no other time.
- **Proved.** "Take 10 minutes off" undoes the latest press of "Add 10 minutes" that still stands,
  and only in the minute after that press. The timer is then as if the press had never been made,
  and nothing else changes. A timer never has fewer minutes, or an earlier bell, than it was first
  set for.
- Those two minutes are real ones, on the practice joint too, and they outlast a reload.
- If taking minutes off brings back a bell that's already past, it rings then, once, unless it rang
  before the press. A bell that was due before the press counts as rung, even if the page was closed
  or silent then. A reload or another joint's bell makes no difference.

### Short waits, and how a wait is written down

A finished wait reads "2 hr in all, on a timer of 1 hr 40 min", on its own page and on the sheet.

- **Proved.** A weighing makes the costing provisional just when it comes before the bell, as the
  timer then stands, and nothing removes that mark. That's so even if the meat was done early, or
  the minutes were added later. If a real joint has no mark, each of its finished waits was timed,
  and lasted at least the minutes that were set and added.
- **Proved.** A weighing that comes before the saved timer's bell is written down only after you've
  said yes to a question.
- **Proved.** A real joint's first figure is the time from the timer's start to the weighing,
  rounded down to a minute. Anything less reads "under a minute", even if the clock was put back.
  Neither adding minutes nor making a correction moves those two moments.
- The second figure is the minutes first set and all that were added. A timer that was taken back
  counts towards neither figure.
- If the timer was still running, words such as "cut short by 6 min" follow, rounded up to a minute.
  The costing's caveat gives the same figure.
- **Proved.** That sentence never says that a wait was cut short by more than its timer's minutes,
  even if the clock was put back.

### Carving

Once the rest is weighed, the Hold page takes any number of carvings, with or without its timer. One
that's **served** is some plates and their weight in all. **Waste** is bone, string or dry ends, and
earns no credit.

- **Proved.** Every gram of the rested joint is served, waste, left or taken by the cupboard, and
  none of those is below nothing. So the carvings and the last weighing never come to more than the
  rested weight.
- **Proved.** Some meat is always served or left, so the whole joint can't be waste even before the
  last weighing. A served plate is from 50 g to 1000 g.
- **Proved.** A carving can be added, corrected, changed to the other kind or struck out, before the
  last weighing or after it, just when those rules allow. That changes no other carving, no
  weighing, no timer, no provisional mark and no money, and nothing else changes a carving.
- Those rules also bind the last weighing and a correction of the rested weight. When they refuse a
  weight, the query offers another, and says what the scale should show if the weighing is ticked.
- **Proved.** The weight that's offered is the nearest that keeps them. If you're told that no weight
  fits, none does.
- A new carving that's typed but not added holds up the last weighing. While any of its fields is in
  view and isn't blank, "Write it down" is queried before anything else is asked. That writes
  nothing, and keeps the timer and all that's typed. Correcting a last weighing isn't held up.
- The drawing is of the meat that's still there. That's the most that can be left until the last
  weighing, and then what was left.

### The costing

Each weighing adds a step to the costing, and carvings move no cost until the last one. The **Held**
step is then served + waste + left. If there's any waste, a **Carved** step follows, and its lost
plates go down to "Carving". The last step gives the plates, the yield, the portion's cost and the
menu price, at which the lunches that the cupboard took are priced too.

- **Proved.** The last step is always served + left. The cupboard is never blamed for what was
  carved, so moving weight between served, waste and left changes neither the grams nor the plates
  that it took.
- **Proved.** Only whole plates count, since the end that's left over can't be sold, and a portion's
  cost is rounded up. So at each step that has a whole plate, the plates and any credit so far cover
  the invoice, and overshoot it by less than a penny a plate.
- **Proved.** Each gram and plate that's lost is put down to the step that took it. The yield is
  right to the nearest percent, and never rises. A portion's cost never falls from one step to the
  next, except at a trim that earns a credit.
- **Proved.** The costing's average plate is that of the plates that went out, rounded down to a
  gram, and its cost is the one that the costing would give at that portion.
- That average changes no other figure.
- The sheet gives the totals that were served, wasted and left, and doesn't list the carvings. It
  gives the tray's weight if that came off any weighing. The costing prints on one A4 page.
- A line never breaks between a figure and its unit, on the screen or in print.

### The menu price

The margin is gross profit on the price before VAT, and the rest of the plate can be costed in.

- **Proved.** The menu price is the lowest that meets the margin on the plate's cost as it's shown.
  If every plate that the costing counts is sold at that price, you make the margin on what was
  really spent, less the credit. Those are plates of your stated portion, whatever size went out.
- **Proved.** The margin that's given for any other price is the true one, rounded down to a tenth
  of a percent.
- **Proved.** Changing one term, such as the VAT, leaves the others alone.
- The margin is a whole number from 0 to 95. You type it like any other term, or step it with the
  buttons beside it. Scrolling changes nothing, wherever it starts.

### The practice joint

The practice joint has a scale of its own, and can be carved like any other. There's one at a time,
and starting another replaces it, after a yes.

- **Proved.** An hour on its timer takes ten seconds, and it never has a tray.
- Its waits are written down in that fast time, which stops at each bell.
- Its scale weighs only what's left, and its cupboard takes a share of just that.
- **Proved.** Its scale's last reading is never refused for its weight, however it's carved.
- It says that it's practice on each of its pages, wherever else it's named, and on the printed
  sheet, which adds that its waits ran on a fast clock. No real joint is marked so. It's listed as
  "Practice", "Practice, provisional" or "Practice, under way".

### The book, and what it keeps

- **Proved.** A joint is listed as practice just if it is, whatever its name. It's listed as "Final"
  just if it's real, finished and not provisional.
- **Proved.** Beginning, changing or tearing out one joint disturbs no other. Only tearing out takes
  away a joint or a weighing, and that's done only after a yes. Replacing the practice joint tears
  out the old one.
- A half-filled stage, new carving or new invoice is kept until its browser tab is closed.
- If a save fails, the page says so, tries again every half minute, and has the browser ask before
  you leave. If another browser tab has saved meanwhile, its work stands, and this one's stays
  unsaved.
- A book that an older page saved still opens, with the same figures.

## Limits

- **A wait can't be weighed until its timer is started,** so one whose timer you forgot is written
  down too short. Set the timer for 1 minute and weigh at its bell. The costs will be right and that
  won't make them provisional, so write the true wait on the printed sheet.
- **Waits go by the device's clock,** and so do the countdown, the bell and the provisional mark. A
  jump in that clock doesn't make a costing provisional, so one that's put forward can hide a short
  wait. One that's put back delays the bell, and passes again through the minute in which a slip can
  be undone. An early weighing is dated from "Write it down", however long you take to answer.
- **An empty tray that's lighter than the one on the invoice is refused.** Correct the tray first,
  and then write down the last weighing. If you type the invoice's guess instead, a later correction
  of the tray shows the difference as meat that was left, until you correct that weighing too.
- **A term that's still being typed is lost on a reload.** Press Enter or leave its field to save it.
- **A joint that you abandoned at its bell keeps the browser tab's title,** which goes on saying that
  its time's up. Weigh that joint or tear it out, and the title counts down the next bell.
- **The practice scale's trim is refused if the practice price is lowered far enough,** since its
  trimmings are then dearer by the kilo than the joint. Lower their worth, or put the price back.
- **An older page that's still open in another browser tab may not be able to save.** This was tried
  with the pages from before trays and before carvings, once this one had saved a tray and a
  carving. Each said that it couldn't save, and its own entry was lost, but the tray and the carving
  were kept. The one from before carvings also takes a book with a last weighing of 0 for a damaged
  one. Reload any such tab before you use it.
- **A damaged book starts empty,** with a warning, even if only one joint is at fault. A book is
  checked as it's read, for the limits on weights and money, the order of the weights, the
  stockpot's limits and the carving rules. Its timers and ids are taken on trust, so a save that was
  edited by hand could hide a short wait, or give two joints or carvings one id.
- **There's no backup to download.** The printed sheet is the kitchen's lasting record.

## The proofs and the tests

    stet prove    # proves the claims
    stet test     # runs the tests, some of which need Chromium

The proofs cover site/src/rules, a wait's length and shortfall in `wait_text`, the tick in
`StageDraft.reading`, and a listed joint's state in `summarise`. The two rules about a yes are
proved of every handler, on Stet's experimental model of a page. The proofs stop at these places:

- They don't cover reading what you type, passing it to the rules with the right time, or that the
  book then makes the change to its joint. kitchen.stet, which calls the rules and saves the book,
  could save a whole new one, and that would go around the claims about the old one.
- They don't cover what the page shows. That includes the figures on the sheet and in the list of
  joints, the word "Provisional", how much at most is left, which reason a refusal gives, what a
  question says, and all that the practice scale reads before its last weighing.
- A claim says nothing of a call that panics. Only working out each step's weights, plates and cost,
  and the average plate, is proved never to panic. Elsewhere, a sum or an index that isn't proved is
  checked at run time.

The tests try what the proofs leave out, including the rules that aren't marked as proved:

- The page's costs, weights, plates, waits and drawings are read back against sums worked by hand,
  and the example above is one of those tests.
- Twenty-two random sessions are compared with a plain notebook's sums. Ten have corrections,
  refusals, minutes added and taken off, and a closed page. Six add, correct and strike out
  carvings, and six change the tray and the ticks.
- A wait's sentence, real or practice, is compared with a stopwatch on generated runs. Twelve random
  sessions count two joints' bells, through reloads and minutes added and taken off.
- Every weight, every sum under £10,000, every length up to two days and every second of a day's
  countdown is written as text. A figure that's tied to its unit can still be pasted into a field.
- The practice mark is looked for on every page at every stage, on the screen and with the print
  styles. The A4 page is judged by its height in those styles, with margins of 10 mm.
- Scrolling is tried by a swipe from each control, in Chromium's emulation of touch, and by the
  wheel and the keys from each term.
- Saving is tried through a reload, a closed page, two browser tabs, one that has missed another's
  work, full storage, a damaged save and the older pages' saves.

No test hears the bell, sees the screen stay awake, looks at a printout or uses a real phone. An
older page that's left open was only tried by hand.

## The code

`stet release` writes the site to site/dist. Its source is in site/src:

- **rules/** has the rules and their claims. joint.stet is a joint's record, and its parts in joint/
  have the weighings, the stockpot, the tray, the carvings, the waits and the refusals. costing.stet
  and pricing.stet do the sums, and outcome.stet is the finished costing that the pages share.
- **kitchen.stet** has the saved book, and **bell.stet** rings through **device.stet**.
- **pages/** has the book's pages. A form sends its entry and gets its query through querying.stet,
  and a refusal's words are in refusal_words.stet. kept_drafts.stet keeps a half-filled form, and
  unsent.stet notices a correction that isn't sent.
- **parts/** has the drawings, the dial, the practice scale and the field.
- **The tests** are the .tests files. steps.tests and rules/samples.tests have the steps and joints
  that they share, notebook.tests has the notebook, and old_saves.tests has every older save.

The page uses Stet's look, tabs, dialog, toasts and data_table. It leaves out tooltips, since hints
have to show on a touch screen, and range_slider, which is two of the browser's sliders and so
would move under a scrolling finger. The three lines of money are a plain list under their bar, with
no columns for data_table to draw.
