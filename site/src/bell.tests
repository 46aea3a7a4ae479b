import test_tabs { css, wait }
import ./steps { QuietDevice, come_back_after, start_timer, trimmed_topside }

with test_tabs, Device = QuietDevice {}

test "the bell rings once when the time is up, and again after extra minutes" {
  tab = trimmed_topside()
  start_timer(tab, 1)
  wait(59s)
  expect Device.ring.calls.size == 0
  wait(30s)
  expect Device.ring.calls.size == 1
  tab.click("Add 10 minutes")
  tab.click("Title page")
  wait(10m)
  expect Device.ring.calls.size == 2
}

test "taking minutes off rings a bell that's past, unless it rang before they were added" {
  (added_at, rings_then) = each((50s, 1), (70s, 0))
  tab = trimmed_topside()
  start_timer(tab, 1)
  wait(added_at)
  tab.click("Add 10 minutes")
  if each(false, true) { tab.reload() }
  wait(30s)
  expect Device.ring.calls.size == 1 - rings_then
  tab.click("Take 10 minutes off")
  wait(1s)
  expect Device.ring.calls.size == 1
}

test "a bell that comes back past still rings after a reload, unless it had rung" {
  (added_at, rings_then) = each((90m - 15s, 1), (90m + 15s, 0))
  first = trimmed_topside()
  start_timer(first, 90)
  tab = come_back_after(first, 89m)
  wait(added_at - 89m)
  tab.click("Add 10 minutes")
  wait(30s)
  tab.reload()
  expect Device.ring.calls.size == 1 - rings_then
  tab.click("Take 10 minutes off")
  wait(1m)
  expect Device.ring.calls.size == 1
}

test "a bell that comes back past still rings after another joint's has" {
  first = trimmed_topside()
  start_timer(first, 90)
  first.close()
  wait(89m + 5s)
  tab = trimmed_topside()
  start_timer(tab, 1)
  tab.click(css(".ribbon"))
  wait(40s)
  tab.click("Add 10 minutes")
  wait(30s)
  expect Device.ring.calls.size == 1
  tab.click("Take 10 minutes off")
  wait(1m)
  expect Device.ring.calls.size == 2
}

test "after minutes are taken off, the bell rings at its old time" {
  tab = trimmed_topside()
  start_timer(tab, 1)
  for button in ["Add 10 minutes", "Take 10 minutes off"] { tab.click(button) }
  wait(59s)
  expect Device.ring.calls.size == 0
  wait(1s)
  expect Device.ring.calls.size == 1
}

test "the screen is kept awake only while a timer runs" {
  tab = trimmed_topside()
  start_timer(tab, 1)
  wait(1m)
  expect Device.keep_awake.calls.map(call => call.args.is_wanted) == [false, true, false]
}
