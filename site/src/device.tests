import test_tabs { becomes_true, wait }
import ./steps { start_timer, trimmed_topside }

// This keeps the real speaker.
with test_tabs

test "after a reload she's told that the bell is silent, until she presses the page" {
  set_time_limit(120s)
  warning = "The bell can’t ring until you press the page."
  tab = trimmed_topside()
  start_timer(tab, 90)
  wait(3s)
  expect not tab.is_visible(warning)
  tab.reload()
  wait(20s)
  expect tab.is_visible(warning)
  tab.click(each("Let it ring", "Trim"))
  expect becomes_true(10s, () => not tab.is_visible(warning))
}
