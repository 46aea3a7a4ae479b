# Reviews

## 8 January 2027, at 5daa372

One bug was found. No sum was wrong for the entries that the page had taken.

Unless it says otherwise, each case below is the ticket's joint: £60.00, 5.000 and 4.500 kg
unticked, a tray that really weighs 0.800 kg, a portion of 160 g, a margin of 68% and VAT of 20%.

### Bug: a cleared tray can't be put back, and the query sends her to ticks that no page offers

- **Input.** Begin with the tray, and weigh the roast at 4.300 kg, ticked. Clear the tray, as she
  might if it was a guess. Weigh the rest and hold in the tray, at 4.200 and 3.800 kg. No tick is
  offered for them. Then give the tray as 0.800 kg.
- **Right answer.** Every reading is true and so is the tray, so she should be able to tick the last
  two and get the £12.53 of the ticket's case 1. The ticket says that she can add the tray "even
  after the costing", and "can correct the reading or the tick". At the least, a refusal should tell
  her something that she can do.
- **What it did.** It refused the tray: "That would take the joint from 3.500 kg to 4.200 kg on the
  Rest page, and a joint can't gain. Check your readings and ticks." None of the five pages has a
  tick, so she can neither tick the rest nor untick the roast. The costing stays at £9.79, the very
  price that the ticket complains of. The only way that I found to keep her readings is to give a
  false tray of 0.100 kg or less, tick the hold and the rest, and then correct the tray.

### For the owner to decide

Each of these was seen. README.md or the ticket allows it, or is silent, but it could hurt her.

1. **Should a hidden tick outlive a correction?** After case 1, clear the tray and correct the three
   readings to the meat's own 3.500, 3.400 and 3.000 kg. That gives £12.53, and the ticks can't be
   taken off. Give the tray again, and it comes off a second time: £17.33, with only "Corrected."
2. **Should the last weighing ask about a carving that's typed but not added?** With 3.400 kg rested,
   add 11 plates at 1.650 kg. Type 10 more at 1.500 kg, miss "Add the carving", and write down that
   nothing is left. The costing is "Final" at £22.50, and blames the cupboard for 11 plates, with no
   warning. With that carving it's £11.85 and 2 plates.
3. **Should "nothing left" stay so when the tray is corrected?** In case 5, guess the tray at
   0.900 kg. The hint says to weigh the empty tray, but its 0.800 kg is refused, since "with meat in
   it the scale must show more". Write 0.900, and later correct the tray to 0.800 kg. The sold-out
   joint now has "100 g left", and is priced at £11.25 in place of £11.85.
4. **Should a jump in the clock make a costing provisional?** Put forward by two hours, it let a
   100-minute roast be weighed at once, with no question, and the joint was listed as "Final".
5. **Should one damaged joint empty the whole book?** One bad weight in the save hid every joint.
   The warning goes once she begins another, and the page has no way to get the old ones back.
6. **Should entries that failed to save be rescued?** With storage full, write down a weighing. Make
   room, and begin a joint in a second tab. The first tab goes on saying that it couldn't save, and
   its weighing never reaches the book.

### What was tried

All of it was on the released site in Chromium, with mouse and key events and a clock moved by hand.

- **The tray:** odd text and each limit; guesses too high and too low; clearing it; ticks forgotten
  and added in either order; the stockpot's and the carvings' limits with a tick on.
- **Sizes:** 1 g for a penny, and 50 kg in a 10 kg tray for £10,000. With every optional line, the
  large one printed to a PDF of one A4 page at eight portion sizes.
- **Doing things twice:** double clicks on the buttons that begin, weigh, time, carve and strike out,
  at five screen sizes. Adding and taking off minutes after the bell, and counting its rings.
- **Saved work:** a reload, the Back button, a killed browser, full storage, damaged saves, and a
  second tab that changes the tray while "Cut it short" is being asked.
- **The page from before trays:** its book opens with the same figures. Left open in a tab beside the
  new page, it said that it couldn't save, and the trays were kept. So the loss that README.md warns
  of wasn't seen.
- The practice joint, a name with markup in it, the sorted list, and a second page of carvings.

## 8 January 2027, a second review, at 001fe79

Two bugs were found, and the second is small. No sum was wrong. The code is the same as at the review
above, so its bug and its questions still stand.

Unless it says otherwise, the joint cost £60.00 and weighed 5.000, 4.500, 3.500, 3.400 and 3.000 kg,
with a portion of 160 g, a margin of 68% and VAT of 20%. Its menu price is £12.53.

### Bug 1: scrolling the costing with a finger can change the menu price, and that's saved

- **Input.** On a touch screen of 390 × 844, open the costing. Put a finger on the middle of the
  "Target margin" track, away from its knob, and swipe straight up to scroll to the yield sheet.
- **Right answer.** The page scrolls, and the price stays at £12.53. She entered nothing, and SPEC.md
  promises the price that "meets her target margin".
- **What it did.** The page scrolled, and the margin became 47% and the price £7.57. The same swipe
  carried both off the top of the screen, and nothing was said. After a reload, the list of joints
  gave "Final" and £7.57, with no margin beside it. Swipes from other points on the track gave £5.42
  and £44.54, and one on a screen 320 wide gave 0% and £4.01. At 768 × 1024, the track is nearly half
  the screen's width, and does the same. She can set it back, if she notices and knows what it was.

### Bug 2: after a reload or another joint's bell, taking minutes off can lose the bell

- **Input.** Set the roast for 90 minutes, and press "Add 10 minutes" 15 seconds before the bell.
  Thirty seconds later, reload, press "Let it ring", and then press "Take 10 minutes off".
- **Right answer.** It rings, as it does without the reload. README.md says that the press can be
  undone "even after a reload", and "If the bell that comes back is already past, it rings then,
  unless it rang before the press."
- **What it did.** The page read "Time's up", but that wait's bell never rang, then or ten minutes
  later. With no reload, it was also silent when another joint's bell had rung between the old
  bell's time and the taking off. The harm is slight, since she's looking at the page.

### For the owner to decide

Each of these was seen. README.md allows it, or is silent, but it could hurt her.

1. **Should a tick that isn't sent be dropped without a word?** With a tray of 0.800 kg, write the
   last weighing as 3.000 kg, and forget its tick. Turn back and tick it. The page at once says
   "3.000 kg less 800 g of tray is 2.200 kg", which looks done. Press "Back to your place" without
   "Correct it", and the price is still £12.53, where it should be £17.33.
2. **What should she do if she forgot to start a timer?** Carve through three hours of lunch with no
   timer, as the Hold page allows. There's no field for the last weighing until one is started. The
   suggested 180 minutes mean three more hours or a provisional costing. One minute gives a "Final"
   costing, whose sheet says that the hold was "1 min in all".
3. **Should a term that's still being typed be kept?** Type 1.20 in "Rest of the plate", and reload
   without leaving the field. It's 0.00 again, though a half-filled stage or invoice would be kept.
4. **Should a joint that she gave up on keep the tab's title?** With last week's roast left at its
   bell, the title read "Roast: time's up" while today's roast had 90 minutes to run.
5. **Should the practice scale's trim always be taken?** Correct the practice invoice to £10.00, and
   the scale's own reading is refused, as its trimmings are then dearer than the joint.

### What was tried

All of it was on the released site in Chromium, with a clock moved by hand. Touch was Chromium's
emulation, and no real phone was tried. The bell was counted, not heard.

- **The sums:** 26 random joints were typed in, from a penny to £9,999.99 and up to 50 kg, with trays,
  stockpots, carvings, short waits and terms. After a reload, each sheet, split of the money, price,
  margin and average plate agreed with exact fractions that were worked out apart from the program.
- **Touch and keys:** swipes, and double taps where "Cut it short", "Strike it out" or "Tear it out"
  comes up under the finger. A second tap within 0.3 seconds was ignored. Enter twice on an early
  weighing keeps waiting, and the arrow keys can't reach a later page.
- **The bell:** two joints at once, and a real seven minutes in a hidden tab, where it rang on time.
- **Long lists:** striking out the only carving on a second page, tearing out the only joint on one,
  and a book of 1,000 joints, in which a weighing took under a tenth of a second.
- **Saved work:** two tabs carving by turns, a clock put back before a reload, storage that's blocked,
  and more entries after a failed save, which never overwrote the other tab's.
- **Print:** each random joint, and one with a name of 60 letters and every optional line at nine
  portion sizes, came to a PDF of one A4 page.
- Odd text in the terms and the name, dark mode, another time zone and language, and plain HTTP.
