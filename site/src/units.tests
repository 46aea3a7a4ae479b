// A line never breaks between a figure and its unit.
import test_tabs
import ./device { Device }
import ./rules/samples { tied }
import ./steps { QuietDevice, start_timer, trimmed_topside }

with test_tabs, Device = QuietDevice {}

test "a weight and a wait are tied to their units" {
  tab = trimmed_topside()
  start_timer(tab, 90)
  expect tab.is_visible(tied("The knife took 600~g. That leaves 4.400~kg, or 88%."))
  expect tab.is_visible(tied("left of 1~hr 30~min"))
}
