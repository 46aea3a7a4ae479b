// A carving that's typed but not added holds up the last weighing.
import test_tabs { BrowserTab, css, role, wait }
import ./device { Device }
import ./rules/samples { tied }
import ./steps { QuietDevice, rested_sirloin, serve, sheet_rows, start_timer, write_weight }

with test_tabs, Device = QuietDevice {}

const not_added =
  "The carving above hasn’t been added. Add it, or empty its fields. Nothing has been changed."

fn type_carving(tab: BrowserTab, plates: Str, kilos: Str) {
  tab.type("Plates", plates)
  tab.type("Their meat, in all", kilos)
}

test "a carving that she missed adding isn't blamed on the cupboard" {
  tab = rested_sirloin()
  start_timer(tab, 1)
  serve(tab, 11, "1.650")
  type_carving(tab, "10", "1.500")
  write_weight(tab, "0")
  expect tab.texts(role(:alert)) == [not_added] and tab.count(css("dialog")) == 0
  expect tab.texts(css(".digits")) == ["0:01:00"]

  wait(1m)
  tab.click("Write it down")
  expect tab.texts(role(:alert)) == [not_added]
  expect ["#new-plates", "#new-weight", "#weight"].map(it => tab.value(css(it)))
    == ["10", "1.500", "0"]

  if each(true, false) {
    tab.click("Add the carving")
    tab.click("Write it down")
    expect sheet_rows(tab).last() == "Held | 3.150 kg | 250 g | 63% | 19 | £3.16"
    expect tab.has_text(css(".finding"), tied("It took 250~g"))
    tab.click("Title page")
    expect tab.texts(css("tbody td"))[2..7]
      == ["Final", "63%", "2 plates", "£3.16 for 160 g", "£11.85"]
  } else {
    type_carving(tab, "", "")
    tab.click("Write it down")
    expect sheet_rows(tab).last() == "Held | 1.650 kg | 1.750 kg | 33% | 10 | £6.00"
    expect tab.texts(css(".dish strong")) == ["£22.50"]
  }
}
