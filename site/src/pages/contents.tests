import test_tabs { css, open_tab, role }
import ../device { Device }
import ../rules/samples { tied }
import ../steps {
  QuietDevice, chapter, finished_topside, start_timer, trimmed_topside, write_weight,
}

with test_tabs, Device = QuietDevice {}

test "a finished joint is listed with its figures, and opens at its costing" {
  tab = finished_topside()
  tab.click("Title page")
  expect tab.texts(css("tbody td"))[2..7]
    == ["Final", "58%", "2 plates", "£4.18 for 200 g", "£15.68"]
  tab.click(role(:button, "Topside"))
  expect chapter(tab) == "The costing"
}

test "a provisional costing is listed as one" {
  tab = trimmed_topside()
  for kilos in ["3.5", "3.35", "2.9"] {
    start_timer(tab, 30)
    write_weight(tab, kilos)
    tab.click("Cut it short")
  }

  tab.click("Title page")
  expect tab.texts(css("tbody td"))[2] == "Provisional"
}

test "a new practice joint replaces the last, and leaves a real one's timer running" {
  tab = trimmed_topside()
  start_timer(tab, 90)
  for _ in 0..2 {
    tab.click("Title page")
    tab.click("Try the practice joint")
  }

  tab.click("Replace it")
  tab.click("Title page")
  expect tab.texts(css("tbody td:first-child")) == ["Practice topside", "Topside"]
  tab.click(role(:button, "Topside"))
  expect tab.texts(css(".digits")) == ["1:30:00"]
}

test "her work on a practice joint isn't replaced without a yes" {
  tab = open_tab("/")
  tab.click("Try the practice joint")
  write_weight(tab, "7")
  tab.click("Title page")
  tab.click("Try the practice joint")
  expect tab.is_visible("Replace Practice topside?")
  tab.click("Keep it")
  tab.click(role(:button, "Practice topside"))
  expect tab.is_visible(tied("7.000~kg of meat"))
}

test "a joint is torn out only after a yes, and the others stay" {
  tab = trimmed_topside()
  tab.click("Title page")
  tab.click("Try the practice joint")
  tab.click("Title page")
  tab.click("Tear out Topside")
  tab.click("Keep it")
  tab.click("Tear out Topside")
  tab.click("Tear it out")
  expect tab.texts(css("tbody td:first-child")) == ["Practice topside"]
}

test "the longest state doesn't push “Tear out” off the list" {
  set_time_limit(120s)
  tab = steps.trimmed_practice_joint()
  for kilos in ["3.5", "3.35", "2.9"] {
    start_timer(tab, 30)
    write_weight(tab, kilos)
    tab.click("Cut it short")
  }

  tab.click("Title page")
  tab.resize(1280, 900)
  heading = tab.bounding_box(css(".loose-sheet h2"))
  button = tab.bounding_box("Tear out Practice topside")
  expect button.x + button.width <= heading.x + heading.width
}
