import test_tabs { BrowserTab, css, open_tab, wait }
import ../rules/samples { tied }

// These tests keep the real speaker and screen, so that their code is run too.
with test_tabs

fn copy_and_write(tab: BrowserTab) {
  tab.click("Copy the reading")
  tab.click("Write it down")
}

test "the practice joint goes from delivery to a firm costing in under a minute, with no typing" {
  set_time_limit(120s)
  tab = open_tab("/")
  tab.click("Try the practice joint")
  expect tab.texts(css(".display")) == ["5.200 kg"]
  copy_and_write(tab)
  copy_and_write(tab)
  for length in [17s, 6s, 31s] {
    tab.click("Start the timer")
    wait(length)
    copy_and_write(tab)
  }

  // 448 g at £2.50 a kilo is £1.12, which leaves £61.28 to share between 18 plates.
  expect tab.texts(css(".money dd")) == ["£61.28", "£1.12", "£62.40"]
  expect tab.texts(css(".ticket strong")) == ["£3.41"]
  expect tab.texts(css(".headline strong")) == ["3 plates"]
  expect tab.texts(css(".dish > *")) == ["Menu price", "£17.29"]
}

test "a practice wait doesn't run over, however late she weighs" {
  tab = open_tab("/")
  tab.click("Try the practice joint")
  copy_and_write(tab)
  copy_and_write(tab)
  tab.type("Set the timer for", "6")
  tab.click("Start the timer")
  wait(70s)
  copy_and_write(tab)
  tab.click("Roast")
  expect tab.has_text(
    css(".left .jotting"),
    tied("The wait was 6~min in all, on a timer of 6~min."),
  )
}
