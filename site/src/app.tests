import test_tabs { css, open_tab, role, wait }
import ./steps { QuietDevice }

with test_tabs, Device = QuietDevice {}

// This spells out each step, so that it can be read beside README.md.
test "README.md's example runs as it's shown" {
  tab = open_tab("/")
  tab.type("The joint", "Sirloin")
  tab.type("Invoice price", "60.00")
  tab.click("Begin the test")
  tab.type("Weight as delivered", "5.000")
  tab.click("Write it down")
  expect tab.texts(css(".ticket > *")) == ["A 160 g portion", "£1.94", "Delivered"]
  tab.type("Weight once trimmed", "4.500")
  tab.click("Write it down")
  for (label, kilos) in [
    ("Weight out of the oven", "3.500"),
    ("Weight once rested", "3.400"),
    ("Weight at the end of service", "3.000"),
  ] {
    tab.type("Set the timer for", "1")
    tab.click("Start the timer")
    wait(1m)
    tab.type(label, kilos)
    tab.click("Write it down")
  }

  expect tab.texts(css(".served p, .headline"))
    == ["The warming cupboard alone cost you 3 plates.", "To serve 18"]
  expect tab.texts(css(".dish > *")) == ["Menu price", "£12.53"]
  expect tab.is_visible("The least that makes 68% on a plate costing £3.34, after 20% VAT.")
}

test "a test begins with the invoice, and is still open after a reload" {
  tab = open_tab("/")
  tab.type("The joint", " Topside ")
  tab.type("Invoice price", "60")
  tab.click("Begin the test")
  tab.reload()
  expect tab.is_visible("Topside") and not tab.is_visible("Begin the test")
}

test "a test can't begin without a price and a portion" {
  tab = open_tab("/")
  tab.click("Begin the test")
  expect tab.texts(role(:alert)) == ["Write the price in pounds, such as 64.50, up to 10000."]
  expect tab.is_focused("Invoice price")
  tab.type("Invoice price", "60")
  tab.type("One portion", "6")
  tab.click("Begin the test")
  expect tab.texts(role(:alert)) == ["A portion is from 50 to 1000 whole grams."]
}

test "every page fits a phone, and a weighing brings the drawing into view" {
  set_time_limit(120s)
  tab = open_tab("/")
  tab.resize(360, 640)
  tab.click("Try the practice joint")
  for stage in 0..5 {
    if stage >= 2 { tab.click("Start the timer") }
    tab.click("Copy the reading")
    expect not tab.overflows_horizontally(css("html"))
    tab.click("Write it down")
    if stage >= 2 { tab.click("Cut it short") }
    expect tab.bounding_box(css("figure")).y >= 0.0
  }

  for target in ["Invoice", "Costing", "Title page"] {
    tab.click(target)
    expect not tab.overflows_horizontally(css("html"))
  }
}
