import random
import test_tabs { css, wait }
import ./steps { QuietDevice, come_back_after, start_timer, trimmed_topside }

with test_tabs, Device = QuietDevice {}

test "the bell rings once when the time is up, and again after extra minutes" {
  tab = trimmed_topside()
  start_timer(tab, 1)
  wait(59s)
  expect Device.ring.calls.size == 0
  wait(30s)
  expect Device.ring.calls.size == 1
  tab.click("Add 10 minutes")
  tab.click("Title page")
  wait(10m)
  expect Device.ring.calls.size == 2
}

test "taking minutes off rings a bell that's past, unless it rang before they were added" {
  (added_at, rings_then) = each((50s, 1), (70s, 0))
  tab = trimmed_topside()
  start_timer(tab, 1)
  wait(added_at)
  tab.click("Add 10 minutes")
  if each(false, true) { tab.reload() }
  wait(30s)
  expect Device.ring.calls.size == 1 - rings_then
  tab.click("Take 10 minutes off")
  wait(1s)
  expect Device.ring.calls.size == 1
}

test "a bell that comes back past still rings after a reload, unless it had rung" {
  (added_at, rings_then) = each((90m - 15s, 1), (90m + 15s, 0))
  first = trimmed_topside()
  start_timer(first, 90)
  tab = come_back_after(first, 89m)
  wait(added_at - 89m)
  tab.click("Add 10 minutes")
  wait(30s)
  tab.reload()
  expect Device.ring.calls.size == 1 - rings_then
  tab.click("Take 10 minutes off")
  wait(1m)
  expect Device.ring.calls.size == 1
}

test "a bell that comes back past still rings after another joint's has" {
  first = trimmed_topside()
  start_timer(first, 90)
  first.close()
  wait(89m + 5s)
  tab = trimmed_topside()
  start_timer(tab, 1)
  tab.click(css(".ribbon"))
  wait(40s)
  tab.click("Add 10 minutes")
  wait(30s)
  expect Device.ring.calls.size == 1
  tab.click("Take 10 minutes off")
  wait(1m)
  expect Device.ring.calls.size == 2
}

test "after minutes are taken off, the bell rings at its old time" {
  tab = trimmed_topside()
  start_timer(tab, 1)
  for button in ["Add 10 minutes", "Take 10 minutes off"] { tab.click(button) }
  wait(59s)
  expect Device.ring.calls.size == 0
  wait(1s)
  expect Device.ring.calls.size == 1
}

test "the screen is kept awake only while a timer runs" {
  tab = trimmed_topside()
  start_timer(tab, 1)
  wait(1m)
  expect Device.keep_awake.calls.map(call => call.args.is_wanted) == [false, true, false]
}

// A bell remembers whether it has rung, where the page has to work that out from the times.
data Bell { due: Duration, has_rung: Bool = false }

// `put_off` has each bell that a standing press put off, with the time of that press.
data Roast { bell: Bell, put_off: List<(Bell, Duration)> = [] }

// Both timers are started at once, so their first bells are due at the very same moment.
test "each bell rings once, whatever is added, taken off or reloaded around it" {
  set_time_limit(120s)
  var dice = random.new(each(0..12))
  first = trimmed_topside()
  start_timer(first, 1)
  first.close()
  tab = trimmed_topside()
  start_timer(tab, 1)
  wait(50s)

  // The open joint comes first.
  var roasts = List.filled(2, Roast { bell: Bell { due: 1m } }), now = 50s
  for _ in 0..30 {
    rung_before = Device.ring.calls.size
    can_take_off = roasts[0].put_off.last() is some((_, at)) and now - at < 1m
    match dice.below(7) {
      0 | 1 if can_take_off => {
        tab.click("Take 10 minutes off")
        (roasts[0].bell, _) = roasts[0].put_off.pop() else panic("there's a press")
      }
      0 | 1 => {
        tab.click("Add 10 minutes")
        edit open = roasts[0]
        open.put_off.push((open.bell, now))
        open.bell = Bell { due: max(open.bell.due, now) + 10m }
      }
      2 => {
        tab.click(css(".ribbon"))
        roasts.reverse()
      }
      // A page that has just loaded rings for any timer that has run out, and makes no sound.
      3 | 4 => {
        tab.reload()
        continue
      }
      // This puts the page's ticks out of step with the bells, and often stops just after one.
      else => {
        pause = if now < 1m and dice.below(2) == 0 {
          1m + 1ms - now
        } else {
          1ms * dice.below(9000)
        }

        wait(pause)
        now += pause
      }
    }

    is_to_ring = roasts.any(it => it.bell.due <= now and not it.bell.has_rung)
    for edit roast in roasts { roast.bell.has_rung = roast.bell.due <= now }
    expect Device.ring.calls.size - rung_before == if is_to_ring { 1 } else { 0 }
  }
}
