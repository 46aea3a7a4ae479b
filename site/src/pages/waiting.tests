import test_tabs { css, role, wait }
import ../device { Device }
import ../rules/samples { tied }
import ../steps {
  QuietDevice, chapter, start_timer, trimmed_practice_joint, trimmed_topside, write_weight,
}

with test_tabs, Device = QuietDevice {}

test "the timer counts down, on its dial too, and a full wait needs no question" {
  tab = trimmed_topside()
  start_timer(tab, 4)
  expect tab.texts(css(".digits")) == ["0:04:00"]
  wait(1m)
  expect tab.texts(css(".digits")) == ["0:03:00"] and tab.is_visible(tied("left of 4~min"))
  expect tab.attribute(css(".knob"), "transform") == "rotate(270.0)"
  expect tab.attribute(css(".wedge"), "stroke-dasharray") == "80.1 200"  // It's 106.8 all round.
  wait(3m)
  expect tab.is_visible("Time’s up. Weigh it when you’re ready.")
  write_weight(tab, "3.5")
  expect chapter(tab) == "Leave it to rest" and tab.value("Set the timer for") == "30"
}

test "the page suggests no roasting time, and won't start without one" {
  tab = trimmed_topside()
  tab.click("Start the timer")
  expect tab.has_text(role(:alert), "whole minutes") and not tab.is_visible("Write it down")
}

test "a heavier weight is refused while the timer runs on" {
  tab = trimmed_topside()
  start_timer(tab, 90)
  wait(1m)
  write_weight(tab, "4.5")
  expect tab.has_text(role(:alert), tied("It was only 4.400~kg"))
    and not tab.is_visible("Cut it short")
  wait(1m)
  expect tab.texts(css(".digits")) == ["1:28:00"]
}

test "an early weighing asks first, and a no leaves the timer running" {
  tab = trimmed_topside()
  start_timer(tab, 90)
  write_weight(tab, "3.5")
  expect tab.is_visible(
    tied(
      "The timer has 1~hr 30~min to run. Weigh now, and the final costing will be marked provisional."
    )
  )
  tab.click("Keep waiting")
  wait(10s)
  expect tab.texts(css(".digits")) == ["1:29:50"]
  tab.click("Write it down")
  tab.click("Cut it short")
  expect chapter(tab) == "Leave it to rest"
}

test "the timer keeps its time through a reload, and takes extra minutes" {
  tab = trimmed_topside()
  start_timer(tab, 90)
  wait(30s)
  tab.reload()
  tab.click("Add 10 minutes")
  expect tab.texts(css(".digits")) == ["1:39:30"] and tab.is_visible(tied("left of 1~hr 40~min"))
}

test "a timer can be set again only in its first minute" {
  tab = trimmed_topside()
  start_timer(tab, 900)
  tab.click("Set it again")
  start_timer(tab, 90)
  wait(1m)
  expect tab.texts(css(".digits")) == ["1:29:00"] and not tab.is_visible("Set it again")
}

test "“Set it again” lasts a real minute, on the practice joint too" {
  is_practice = each(false, true)
  tab = if is_practice { trimmed_practice_joint() } else { trimmed_topside() }
  start_timer(tab, 900)
  wait(59s)
  expect tab.texts(css(".countdown button")) == ["Add 10 minutes", "Set it again"]
  wait(1s)
  if is_practice { wait(70ms) }  // Its page is drawn this often, which doesn't divide a minute.
  expect tab.texts(css(".countdown button")) == ["Add 10 minutes"]
}

test "starting, adding to and taking back a timer leave the money as it was" {
  tab = trimmed_topside()
  tab.type("Set the timer for", "90")
  for button in ["Start the timer", "Add 10 minutes", "Set it again"] {
    tab.click(button)
    expect tab.texts(css(".money dd")) == ["£58.50", "£1.50", "£60.00"]
  }
}

test "a press on “Set it again” is too late once the minute is up, even if the button lingers" {
  tab = trimmed_topside()
  start_timer(tab, 90)

  // The reload puts the page's ticks out of step with the timer's minute.
  wait(400ms)
  tab.reload()
  wait(59_700ms)
  tab.click("Set it again")
  wait(1s)
  expect tab.texts(css(".digits")) == ["1:29:00"]
}
