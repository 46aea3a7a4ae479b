// A query goes once another entry has made it untrue.
import test_tabs { BrowserTab, css, role, wait }
import ./device { Device }
import ./rules/samples { tied }
import ./steps {
  QuietDevice, open_carving, rested_sirloin, serve, sheet_rows, start_timer, strike_out, waste,
  write_weight,
}

with test_tabs, Device = QuietDevice {}

fn correct_carving(tab: BrowserTab, listed: Str, field: Str, text: Str) {
  open_carving(tab, listed)
  tab.type(css("#old-{field}"), text)
  tab.click("Correct the carving")
}

test "a carving's query goes when another is struck out, and its weight stays typed" {
  tab = rested_sirloin()
  serve(tab, 18, "3.000")
  waste(tab, "0.500")
  expect tab.has_text(role(:alert), tied("The most that fits is 400~g."))
  strike_out(tab, "18 plates, 3.000 kg")
  expect tab.count(css(".query")) == 0 and tab.value("Weight of the waste") == "0.500"
}

test "the last weighing's query goes when a carving is corrected, and the weight is then taken" {
  tab = rested_sirloin()
  serve(tab, 18, "3.000")
  start_timer(tab, 1)
  wait(1m)
  write_weight(tab, "0.500")
  expect tab.has_text(role(:alert), tied("The most that fits is 400~g."))
  correct_carving(tab, "18 plates, 3.000 kg", "weight", "2.800")
  expect tab.count(css(".query")) == 0
  tab.click("Write it down")
  expect sheet_rows(tab).last() == "Held | 3.300 kg | 100 g | 66% | 20 | £3.00"
  expect tab.texts(css(".dish strong")) == ["£11.25"]
}
