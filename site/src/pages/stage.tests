// How a finished wait is written down, on its own page and on the yield sheet.
import test_tabs { BrowserTab, css, open_tab, wait }
import ../device { Device }
import ../rules/samples { tied }
import ../steps {
  QuietDevice, begin_topside, come_back_after, expect_wait_written, start_timer, wait_and_weigh,
  write_weight,
}

with test_tabs, Device = QuietDevice {}

// Takes a joint with no stockpot to its costing. The times count from the start of the `timed`
// stage's timer, and the other two waits run in full.
fn topside_with(
  timed: Stage,
  set_for: Int,
  added_at: [Duration],
  weighed_at: Duration,
) -> BrowserTab {
  var tab = begin_topside()
  for kilos in ["5", "4.4"] { write_weight(tab, kilos) }
  for (stage, kilos) in [(Stage.roast, "3.5"), (Stage.rest, "3.35"), (Stage.hold, "2.9")] {
    if stage != timed {
      wait_and_weigh(tab, kilos)
      continue
    }

    start_timer(tab, set_for)
    var passed = 0s
    for time in added_at {
      tab = come_back_after(tab, time - passed)
      tab.click("Add 10 minutes")
      passed = time
    }

    tab = come_back_after(tab, weighed_at - passed)
    write_weight(tab, kilos)
    if tab.is_visible("Cut it short") { tab.click("Cut it short") }
  }

  expect tab.texts(css(".ticket strong")) == ["£4.29"]
  expect tab.texts(css(".dish strong")) == ["£16.09"]
  tab
}

test "the time between the bell and the extra minutes is part of the wait, after a reload too" {
  tab = topside_with(:roast, set_for: 90, added_at: [110m], weighed_at: 120m)
  expect_wait_written(tab, :roast, "2~hr in all, on a timer of 1~hr 40~min")
  tab.reload()
  expect_wait_written(tab, :roast, "2~hr in all, on a timer of 1~hr 40~min")
  expect tab.texts(css("thead th"))[1] == "Wait"
  expect tab.is_visible("Menu price")
}

test "a wait that runs past the bell is rounded down to a minute" {
  tab = topside_with(:roast, set_for: 90, added_at: [], weighed_at: 120m + 59s)
  expect_wait_written(tab, :roast, "2~hr in all, on a timer of 1~hr 30~min")
  expect tab.is_visible("Menu price")
}

test "no time is lost when minutes are added after each of two bells" {
  tab = topside_with(:roast, set_for: 90, added_at: [95m, 110m], weighed_at: 123m)
  expect_wait_written(tab, :roast, "2~hr 3~min in all, on a timer of 1~hr 50~min")
  expect tab.is_visible("Menu price")
}

test "a wait can be longer than its timer and still be cut short" {
  tab = topside_with(:roast, set_for: 90, added_at: [110m], weighed_at: 114m)
  expect_wait_written(
    tab,
    :roast,
    "1~hr 54~min in all, on a timer of 1~hr 40~min, cut short by 6~min",
  )
  expect tab.is_visible("Provisional price")
  expect tab.is_visible(tied("The roast was cut short by 6~min. A full wait may cost you more."))
}

test "a hold keeps the hour that passed after its bell" {
  tab = topside_with(:hold, set_for: 180, added_at: [240m], weighed_at: 250m)
  expect_wait_written(tab, :hold, "4~hr 10~min in all, on a timer of 3~hr 10~min")
  expect tab.is_visible("Menu price")
}

test "a rest of twenty seconds is under a minute" {
  tab = topside_with(:rest, set_for: 30, added_at: [], weighed_at: 20s)
  expect_wait_written(
    tab,
    :rest,
    "under a minute in all, on a timer of 30~min, cut short by 30~min",
  )
  expect tab.is_visible("Provisional price")
}

test "a wait isn't cut short by more than its timer if the clock is put back" {
  tab = begin_topside()
  for kilos in ["5", "4.4"] { write_weight(tab, kilos) }
  wait_and_weigh(tab, "3.5")
  start_timer(tab, 30)

  // A tab's clock can't be put back, so every moment that's saved goes an hour forward.
  tab.store(:unsent, "book", tab.stored(:unsent, "book").map(it => it.replace("T09:", "T10:")))
  expect tab.texts(css(".digits")) == ["1:30:00"]
  write_weight(tab, "3.35")
  tab.click("Cut it short")
  wait_and_weigh(tab, "2.9")
  expect_wait_written(
    tab,
    :rest,
    "under a minute in all, on a timer of 30~min, cut short by 30~min",
  )
  expect tab.is_visible("Provisional price")
  expect tab.is_visible(tied("The rest was cut short by 30~min. A full wait may cost you more."))
}

test "a rest that's weighed at 24 of its 30 minutes is cut short by 6" {
  tab = topside_with(:rest, set_for: 30, added_at: [], weighed_at: 24m)
  expect_wait_written(tab, :rest, "24~min in all, on a timer of 30~min, cut short by 6~min")
}

test "lingering at the practice bell adds nothing, before or after the extra minutes" {
  tab = open_tab("/")
  tab.click("Try the practice joint")
  for kilos in ["5", "4.4"] { write_weight(tab, kilos) }
  start_timer(tab, 100)
  wait(100m / 360 + 5s)
  tab.click("Add 10 minutes")
  wait(5s)
  write_weight(tab, "3.5")
  for kilos in ["3.35", "2.9"] { wait_and_weigh(tab, kilos) }
  expect_wait_written(tab, :roast, "1~hr 50~min in all, on a timer of 1~hr 50~min")
  expect tab.is_visible("Menu price")
}

test "a long wait doesn't push the figures off the sheet, on a tablet or on paper" {
  set_time_limit(120s)
  tab = topside_with(:roast, set_for: 1440, added_at: [110m], weighed_at: 754m)
  for (width, is_printing) in [(820, false), (1024, false), (700, true)] {
    tab.resize(width, 900)
    tab.set_printing(is_printing)
    sheet = tab.bounding_box(css(".loose-sheet"))
    cost = tab.bounding_box(css("td", text: "£4.29"))
    expect cost.x + cost.width <= sheet.x + sheet.width
  }
}

test "a weighing shows its own time, and the sheet the day that the test began" {
  // A test's clock starts at 9:00 on 1 March 2027.
  tab = topside_with(:roast, set_for: 90, added_at: [], weighed_at: 26h + 5m)
  expect tab.texts(css(".loose-sheet h2")) == ["Yield sheet, 1 Mar 2027"]
  tab.click("Roast")
  expect tab.has_text(css(".left .jotting"), "Weighed at 11:05")
}
