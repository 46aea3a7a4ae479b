// Undoing a press of "Add 10 minutes".
import test_tabs { BrowserTab, css, wait }
import ./device { Device }
import ./rules/samples { tied }
import ./steps {
  QuietDevice, chapter, come_back_after, countdown, start_timer, trimmed_practice_joint,
  trimmed_topside, write_weight,
}

with test_tabs, Device = QuietDevice {}

const add = "Add 10 minutes"
const take_off = "Take 10 minutes off"
const times_up = "Time’s up. Weigh it when you’re ready."

fn roast_after(minutes: Int, passed: Duration) -> BrowserTab {
  tab = trimmed_topside()
  start_timer(tab, minutes)
  come_back_after(tab, passed)
}

fn is_provisional(tab: BrowserTab) -> Bool { tab.has_text(css(".ticket"), "Provisional") }

// The wait is on its page, and no more minutes can be taken off it.
fn expect_wait_settled(tab: BrowserTab, leaf: Str, words: Str) {
  tab.click(leaf)
  expect tab.has_text(css(".left .jotting"), "The wait was {tied(words)}.")
  expect not tab.is_visible(take_off)
}

test "one press too many at the bell is taken off, and the wait is a full one" {
  var tab = roast_after(90, 90m)
  for _ in 0..2 { tab.click(add) }
  expect countdown(tab) == "0:20:00 left of 1 hr 50 min"
  wait(20s)
  tab.click(take_off)
  expect countdown(tab) == "0:09:40 left of 1 hr 40 min" and tab.is_visible(take_off)
  tab = come_back_after(tab, 9m + 40s)
  write_weight(tab, "3.5")
  expect chapter(tab) == "Leave it to rest" and not is_provisional(tab)
  expect_wait_settled(tab, "Roast", "1~hr 40~min in all, on a timer of 1~hr 40~min")
}

test "minutes that were added after the bell come off after a reload, and the time is up again" {
  tab = roast_after(90, 95m)
  tab.click(add)
  tab.reload()
  wait(30s)
  tab.click(take_off)
  expect tab.is_visible(times_up) and not tab.is_visible(take_off)
  wait(30s)
  write_weight(tab, "3.5")
  expect chapter(tab) == "Leave it to rest" and not is_provisional(tab)
  expect_wait_settled(tab, "Roast", "1~hr 36~min in all, on a timer of 1~hr 30~min")
}

test "a press that's over a minute old stands, and has to be waited out" {
  var tab = roast_after(90, 90m)
  write_weight(tab, "3.5")
  start_timer(tab, 30)
  for pause in [10m, 40s] {
    tab = come_back_after(tab, pause)
    tab.click(add)
  }

  wait(30s)
  tab.click(take_off)
  expect countdown(tab) == "0:28:50 left of 40 min" and not tab.is_visible(take_off)
  tab = come_back_after(tab, 18m + 50s)
  write_weight(tab, "3.35")
  tab.click("Cut it short")
  expect is_provisional(tab)
  expect_wait_settled(tab, "Rest", "30~min in all, on a timer of 40~min, cut short by 10~min")
}

test "the offer goes when its press is a minute old" {
  tab = roast_after(90, 5m)
  tab.click(add)
  wait(59s)
  expect tab.is_visible(take_off)
  wait(1s)
  expect not tab.is_visible(take_off)
}

test "it's too late once the minute is up, even if the button lingers" {
  tab = roast_after(90, 5m)
  tab.click(add)

  // The reload puts the page's ticks out of step with the press's minute.
  wait(400ms)
  tab.reload()
  wait(59_700ms)
  tab.click(take_off)
  wait(1s)
  expect countdown(tab) == "1:34:00 left of 1 hr 40 min"
}

test "the minutes first set are never offered" {
  var tab = trimmed_topside()
  start_timer(tab, 900)
  for (pause, can_set_again) in [(0s, true), (59s, true), (1s, false)] {
    wait(pause)
    expect not tab.is_visible(take_off) and tab.is_visible("Set it again") == can_set_again
  }

  tab = come_back_after(tab, 89m)
  write_weight(tab, "3.5")
  tab.click("Cut it short")
  expect_wait_settled(
    tab,
    "Roast",
    "1~hr 30~min in all, on a timer of 15~hr, cut short by 13~hr 30~min",
  )
}

test "on the practice joint there's time to undo either slip" {
  tab = trimmed_practice_joint()
  start_timer(tab, 100)
  wait(3s)
  tab.click("Set it again")
  start_timer(tab, 100)
  tab.click(add)
  wait(3s)
  tab.click(take_off)
  wait(14s)
  write_weight(tab, "3.5")
  expect_wait_settled(tab, "Roast", "1~hr 40~min in all, on a timer of 1~hr 40~min")
}

test "a press at the bell leaves its button where it was, so a second doesn't undo it" {
  set_time_limit(120s)
  tab = roast_after(90, 90m)
  for width in [320, 360, 900, 1280] {
    tab.resize(width, 1100)
    before = tab.bounding_box(add)
    tab.click(add)
    expect tab.bounding_box(add) == before and not tab.overflows_horizontally(css("html"))
    tab.click(take_off)
  }
}
