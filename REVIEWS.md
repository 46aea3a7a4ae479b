# Reviews

## 8 January 2027, at 5daa372

One bug was found. No sum was wrong for the entries that the page had taken.

Unless it says otherwise, each case below is the ticket's joint: £60.00, 5.000 and 4.500 kg
unticked, a tray that really weighs 0.800 kg, a portion of 160 g, a margin of 68% and VAT of 20%.

### Bug: a cleared tray can't be put back, and the query sends her to ticks that no page offers

- **Input.** Begin with the tray, and weigh the roast at 4.300 kg, ticked. Clear the tray, as she
  might if it was a guess. Weigh the rest and hold in the tray, at 4.200 and 3.800 kg. No tick is
  offered for them. Then give the tray as 0.800 kg.
- **Right answer.** Every reading is true and so is the tray, so she should be able to tick the last
  two and get the £12.53 of the ticket's case 1. The ticket says that she can add the tray "even
  after the costing", and "can correct the reading or the tick". At the least, a refusal should tell
  her something that she can do.
- **What it did.** It refused the tray: "That would take the joint from 3.500 kg to 4.200 kg on the
  Rest page, and a joint can't gain. Check your readings and ticks." None of the five pages has a
  tick, so she can neither tick the rest nor untick the roast. The costing stays at £9.79, the very
  price that the ticket complains of. The only way that I found to keep her readings is to give a
  false tray of 0.100 kg or less, tick the hold and the rest, and then correct the tray.

### For the owner to decide

Each of these was seen. README.md or the ticket allows it, or is silent, but it could hurt her.

1. **Should a hidden tick outlive a correction?** After case 1, clear the tray and correct the three
   readings to the meat's own 3.500, 3.400 and 3.000 kg. That gives £12.53, and the ticks can't be
   taken off. Give the tray again, and it comes off a second time: £17.33, with only "Corrected."
2. **Should the last weighing ask about a carving that's typed but not added?** With 3.400 kg rested,
   add 11 plates at 1.650 kg. Type 10 more at 1.500 kg, miss "Add the carving", and write down that
   nothing is left. The costing is "Final" at £22.50, and blames the cupboard for 11 plates, with no
   warning. With that carving it's £11.85 and 2 plates.
3. **Should "nothing left" stay so when the tray is corrected?** In case 5, guess the tray at
   0.900 kg. The hint says to weigh the empty tray, but its 0.800 kg is refused, since "with meat in
   it the scale must show more". Write 0.900, and later correct the tray to 0.800 kg. The sold-out
   joint now has "100 g left", and is priced at £11.25 in place of £11.85.
4. **Should a jump in the clock make a costing provisional?** Put forward by two hours, it let a
   100-minute roast be weighed at once, with no question, and the joint was listed as "Final".
5. **Should one damaged joint empty the whole book?** One bad weight in the save hid every joint.
   The warning goes once she begins another, and the page has no way to get the old ones back.
6. **Should entries that failed to save be rescued?** With storage full, write down a weighing. Make
   room, and begin a joint in a second tab. The first tab goes on saying that it couldn't save, and
   its weighing never reaches the book.

### What was tried

All of it was on the released site in Chromium, with mouse and key events and a clock moved by hand.

- **The tray:** odd text and each limit; guesses too high and too low; clearing it; ticks forgotten
  and added in either order; the stockpot's and the carvings' limits with a tick on.
- **Sizes:** 1 g for a penny, and 50 kg in a 10 kg tray for £10,000. With every optional line, the
  large one printed to a PDF of one A4 page at eight portion sizes.
- **Doing things twice:** double clicks on the buttons that begin, weigh, time, carve and strike out,
  at five screen sizes. Adding and taking off minutes after the bell, and counting its rings.
- **Saved work:** a reload, the Back button, a killed browser, full storage, damaged saves, and a
  second tab that changes the tray while "Cut it short" is being asked.
- **The page from before trays:** its book opens with the same figures. Left open in a tab beside the
  new page, it said that it couldn't save, and the trays were kept. So the loss that README.md warns
  of wasn't seen.
- The practice joint, a name with markup in it, the sorted list, and a second page of carvings.
