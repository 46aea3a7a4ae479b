// A line never breaks between a figure and its unit.
import test_tabs { BrowserTab, css, open_tab, role }
import ./device { Device }
import ./rules/samples { tied }
import ./steps { QuietDevice, serve, waste, start_timer, trimmed_topside, write_weight }

with test_tabs, Device = QuietDevice {}

test "a weight and a wait are tied to their units" {
  tab = trimmed_topside()
  start_timer(tab, 90)
  expect tab.is_visible(tied("The knife took 600~g. That leaves 4.400~kg, or 88%."))
  expect tab.is_visible(tied("left of 1~hr 30~min"))
}

// "whole" and "a" begin "whole plates" and "a kilo".
const units: List<Text> = ["g", "kg", "hr", "min", "minutes", "plate", "plates", "whole", "a"]

// Each figure on the screen that has a plain space before its unit.
fn loose_figures(tab: BrowserTab) -> List<Text> {
  var screen = tab.screen(), found = List<Text>()

  // The timer's buttons are each kept to one line by their style.
  for label in tab.texts(css(".countdown button")) { screen = screen.replace(label, "") }
  for line in screen.lines() {
    words = line.split(' ').list()
    for i in 1..words.size {
      is_unit = units.any(unit => ["", ".", ",", "]"].any(end => words[i] == "{unit}{end}"))
      if is_unit and words[i - 1].bytes.last()?.is_digit() == true {
        found.push("{words[i - 1]} {words[i]}")
      }
    }
  }

  found
}

test "no page, query or question has a figure that could part from its unit" {
  set_time_limit(120s)
  tab = open_tab("/")
  tab.type("Invoice price", "60")
  tab.type("One portion", "1")
  tab.click("Begin the test")
  var found = loose_figures(tab)

  tab.click("Try the practice joint")
  for stage in 0..5 {
    found += loose_figures(tab)
    if stage >= 2 { tab.click("Start the timer") }
    if stage >= 1 { write_weight(tab, "9") }
    found += loose_figures(tab)
    if stage == 4 {
      serve(tab, 2, "0.010")
      found += loose_figures(tab)
      serve(tab, 2, "0.300")
      waste(tab, "0.200")
      write_weight(tab, "9")
      found += loose_figures(tab)
    }

    tab.click("Copy the reading")
    write_weight(tab, "{5 - stage}")
    found += loose_figures(tab)
    if stage >= 2 { tab.click("Cut it short") }
  }

  for leaf in tab.texts(role(:tab)) + ["Title page"] {
    tab.click(leaf)
    found += loose_figures(tab)
  }

  expect found == []
}
