import test_tabs { role }
import ../device { Device }
import ../rules/samples { tied }
import ../steps { QuietDevice, begin_topside, chapter, write_weight }

with test_tabs, Device = QuietDevice {}

test "each weighing turns the page, and the stockpot may be left out" {
  tab = begin_topside()
  expect chapter(tab) == "Weigh it as it came"
  write_weight(tab, "5")
  expect chapter(tab) == "Trim and tie" and tab.value("Weight once trimmed") == ""
  write_weight(tab, "4.4")
  expect chapter(tab) == "Into the oven"
}

test "grams typed as kilograms are queried" {
  tab = begin_topside()
  write_weight(tab, "5000")
  expect tab.has_text(role(:alert), "Write the weight in kilograms")
  expect chapter(tab) == "Weigh it as it came"
}

test "a heavier weight is queried, and stays in its field to be mended" {
  tab = begin_topside()
  write_weight(tab, "5")
  write_weight(tab, "5.001")
  expect tab.has_text(role(:alert), tied("It was only 5.000~kg at the weighing before"))
  expect tab.value("Weight once trimmed") == "5.001" and tab.is_focused("Weight once trimmed")
}

test "trimmings that are half entered, too heavy or too dear are queried" {
  tab = begin_topside()
  write_weight(tab, "5")
  for (kept, worth, words) in [
    ("0.5", "", "Write their worth"),
    ("", "3", "Write their weight"),
    ("0.7", "3", tied("600~g was trimmed off")),
    ("0.5", "12.01", "dearer by the kilo"),
  ] {
    tab.type("For the stockpot", kept)
    tab.type("Their worth", worth)
    write_weight(tab, "4.4")
    expect tab.has_text(role(:alert), words) and chapter(tab) == "Trim and tie"
  }
}
