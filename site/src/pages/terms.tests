import test_tabs { css, role }
import ../device { Device }
import ../steps { QuietDevice, enter, finished_topside }

with test_tabs, Device = QuietDevice {}

test "the price follows each term, and the terms are kept" {
  tab = finished_topside()
  tab.type("Target margin", "70")
  enter(tab, "Rest of the plate", "1.2")
  expect tab.texts(css(".dish strong")) == ["£21.52"]

  // Now there are 18 plates at £3.25, and £4.45 ÷ 0.3 is £14.833.
  enter(tab, "One portion", "160")
  enter(tab, "VAT", "0")
  tab.reload()
  expect tab.texts(css(".dish strong")) == ["£14.84"]
  expect tab.is_visible("The least that makes 70% on a plate costing £4.45, after 0% VAT.")
}

test "a term that can't be read is queried, and the price stays" {
  tab = finished_topside()
  enter(tab, "VAT", "200")
  expect tab.texts(role(:alert)) == ["Write a whole number, from 0 to 30."]
  expect tab.texts(css(".dish strong")) == ["£15.68"]
  enter(tab, "VAT", "20")
  expect tab.count(role(:alert)) == 0
}

test "her own price is judged against the target, to the penny" {
  tab = finished_topside()
  enter(tab, "You charge now", "15.67")
  expect tab.is_visible("Your £15.67 makes 67.9%, which misses the target.")
  enter(tab, "You charge now", "15.68")
  expect tab.is_visible("Your £15.68 makes 68.0%, which meets the target.")
  enter(tab, "You charge now", "")
  expect not tab.screen().contains("the target.")
}

test "a price below the cost shows as a loss, and a blank rest of the plate costs nothing" {
  tab = finished_topside()
  enter(tab, "Rest of the plate", "1.2")

  // £6.00 is £5.00 before VAT, against a plate of £5.38 and then of £4.18.
  enter(tab, "You charge now", "6")
  expect tab.is_visible("Your £6.00 makes −7.6%, which misses the target.")
  enter(tab, "Rest of the plate", "")
  expect tab.is_visible("Your £6.00 makes 16.4%, which misses the target.")
}

test "any whole margin from 0 to 95 can be set, by typing or by the buttons alone" {
  set_time_limit(120s)
  tab = finished_topside()
  enter(tab, "Target margin", "0")
  expect tab.is_disabled("Lower the margin") and tab.texts(css(".dish strong")) == ["£5.02"]
  for margin in 1..=95 {
    tab.click("Raise the margin")
    expect tab.value("Target margin") == "{margin}"
  }

  expect tab.is_disabled("Raise the margin") and tab.texts(css(".dish strong")) == ["£100.32"]
  for typed in ["96", "-1", "67.5", ""] {
    enter(tab, "Target margin", typed)
    expect tab.texts(role(:alert)) == ["Write a whole number, from 0 to 95."]
    expect tab.texts(css(".dish strong")) == ["£100.32"]
  }

  // A button steps from what she has just typed.
  tab.type("Target margin", "69%")
  tab.click("Lower the margin")
  tab.reload()
  expect tab.value("Target margin") == "68" and tab.texts(css(".dish strong")) == ["£15.68"]
}
