import test_tabs { css, open_tab, role }
import ./steps { QuietDevice }

with test_tabs, Device = QuietDevice {}

test "a test begins with the invoice, and is still open after a reload" {
  tab = open_tab("/")
  tab.type("The joint", " Topside ")
  tab.type("Invoice price", "60")
  tab.click("Begin the test")
  tab.reload()
  expect tab.is_visible("Topside") and not tab.is_visible("Begin the test")
}

test "a test can't begin without a price and a portion" {
  tab = open_tab("/")
  tab.click("Begin the test")
  expect tab.texts(role(:alert)) == ["Write the price in pounds, such as 64.50, up to 10000."]
  expect tab.is_focused("Invoice price")
  tab.type("Invoice price", "60")
  tab.type("One portion", "6")
  tab.click("Begin the test")
  expect tab.texts(role(:alert)) == ["A portion is from 50 to 1000 whole grams."]
}

test "every page fits a phone, and a weighing brings the drawing into view" {
  set_time_limit(120s)
  tab = open_tab("/")
  tab.resize(360, 640)
  tab.click("Try the practice joint")
  for stage in 0..5 {
    if stage >= 2 { tab.click("Start the timer") }
    tab.click("Copy the reading")
    expect not tab.overflows_horizontally(css("html"))
    tab.click("Write it down")
    if stage >= 2 { tab.click("Cut it short") }
    expect tab.bounding_box(css("figure")).y >= 0.0
  }

  for target in ["Invoice", "Costing", "Title page"] {
    tab.click(target)
    expect not tab.overflows_horizontally(css("html"))
  }
}
