import test_tabs { wait }
import ./steps { QuietDevice, start_timer, trimmed_topside }

with test_tabs, Device = QuietDevice {}

test "the bell rings once when the time is up, and again after extra minutes" {
  tab = trimmed_topside()
  start_timer(tab, 1)
  wait(59s)
  expect Device.ring.calls.size == 0
  wait(30s)
  expect Device.ring.calls.size == 1
  tab.click("Add 10 minutes")
  tab.click("Title page")
  wait(10m)
  expect Device.ring.calls.size == 2
}

test "the screen is kept awake only while a timer runs" {
  tab = trimmed_topside()
  start_timer(tab, 1)
  wait(1m)
  expect Device.keep_awake.calls.map(call => call.args.is_wanted) == [false, true, false]
}
