import test_tabs { css }
import ../device { Device }
import ../steps { QuietDevice, begin_topside, finished_topside, trimmed_topside }

with test_tabs, Device = QuietDevice {}

test "each plate is drawn, as served or against the stage that took it" {
  tab = finished_topside()
  expect tab.texts(css(".plates p")) == [
    "To serve 14",
    "The knife took 3",
    "The oven took 5",
    "Resting took 1",
    "The cupboard took 2",
  ]
  rows = [".served", ".to-trim", ".to-roast", ".to-rest", ".to-hold"]
  expect rows.map(row => tab.count(css("{row} .plate"))) == [14, 3, 5, 1, 2]
}

test "the money adds up before anything is weighed" {
  tab = begin_topside()
  expect tab.texts(css(".money dd")) == ["£60.00", "£0.00", "£60.00"]
  expect tab.count(css(".plate")) == 0
}

test "the money is split with the stockpot, and follows a correction" {
  tab = trimmed_topside()
  expect tab.texts(css(".money dt"))
    == ["4.400 kg of meat", "500 g for the stockpot, at £3.00 a kilo", "Paid to the butcher"]
  expect tab.texts(css(".money dd")) == ["£58.50", "£1.50", "£60.00"]
  expect (tab.attribute(css(".bar .stock"), "style") else "").contains("flex-grow: 150")
  expect (tab.attribute(css(".bar .meat"), "style") else "").contains("flex-grow: 5850")
  tab.click("Trim")
  tab.type("For the stockpot", "0")
  tab.click("Correct it")
  expect tab.texts(css(".money dd")) == ["£60.00", "£0.00", "£60.00"]
  expect tab.texts(css(".ticket strong")) == ["£2.73"]
}
