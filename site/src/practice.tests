// A practice joint is never shown or printed as a real one, nor a real one as practice.
import test_tabs { BrowserTab, css, open_tab, role, wait }
import ./device { Device }
import ./steps {
  QuietDevice, begin_topside, correct_invoice, serve, start_timer, wait_and_weigh, write_weight,
}

with test_tabs, Device = QuietDevice {}

const mark = "Practice joint"

const fast_clock =
  "This is a practice joint. Its waits ran on a fast clock, so don’t price a menu from it."

fn begin_practice() -> BrowserTab {
  tab = open_tab("/")
  tab.click("Try the practice joint")
  tab
}

fn listed_as(tab: BrowserTab, name: Str) -> Text {
  tab.click("Title page")
  state = tab.texts(css("tbody td"))[2]
  tab.click(role(:button, name))
  state
}

test "a renamed practice joint still says that it's practice, provisional or not" {
  is_cut_short = each(false, true)
  tab = begin_practice()
  correct_invoice(tab, name: "Sunday sirloin", price: "60.00")
  tab.click("Weigh")
  for kilos in ["5.000", "4.500"] { write_weight(tab, kilos) }
  wait_and_weigh(tab, "3.500")
  if is_cut_short {
    start_timer(tab, 30)
    write_weight(tab, "3.400")
    tab.click("Cut it short")
  } else {
    wait_and_weigh(tab, "3.400")
  }

  expect listed_as(tab, "Sunday sirloin") == "Practice, under way"
  wait_and_weigh(tab, "3.000")
  expect listed_as(tab, "Sunday sirloin")
    == if is_cut_short { "Practice, provisional" } else { "Practice" }

  tab.reload()
  expect tab.is_visible(mark) and tab.has_text(css(".loose-sheet"), fast_clock)
  expect tab.texts(css(".ticket strong")) == ["£3.34"]
  expect tab.is_visible(css(".stamp", text: "Provisional")) == is_cut_short
}

test "a real joint that's named like the practice one is final" {
  tab = begin_topside()
  correct_invoice(tab, name: "Practice topside", price: "60.00")
  tab.click("Weigh")
  for kilos in ["5.000", "4.500"] { write_weight(tab, kilos) }
  expect listed_as(tab, "Practice topside") == "Under way"
  for kilos in ["3.500", "3.400", "3.000"] { wait_and_weigh(tab, kilos) }
  expect listed_as(tab, "Practice topside") == "Final"
  expect not tab.is_visible(mark) and not tab.is_visible(fast_clock)
}

// This reads the whole screen, so it covers any new place that names a joint.
fn expect_wherever_named(tab: BrowserTab, is_practice: Bool) {
  screen = tab.screen()
  named =
    screen.lines().filter(line => line.contains("Sirloin") and not line.contains("<The joint"))
  expect not named.is_empty()
  for line in named {
    expect line.lower_ascii().contains("practice") == is_practice
  }
}

fn expect_everywhere(tab: BrowserTab, is_practice: Bool) {
  for leaf in tab.texts(role(:tab)).filter(it => tab.is_enabled(it)) {
    tab.click(leaf)
    for is_printing in [true, false] {
      tab.set_printing(is_printing)
      expect_wherever_named(tab, is_practice)
      expect tab.is_visible(fast_clock) == (is_practice and leaf == "Costing")
      expect tab.screen().lower_ascii().contains("practice") == is_practice
    }
  }

  tab.click("Title page")
  expect_wherever_named(tab, is_practice)
  tab.click("Tear out Sirloin")
  expect_wherever_named(tab, is_practice)
  tab.click("Keep it")
  if is_practice {
    tab.click("Try the practice joint")
    expect tab.has_text(css("dialog"), "The book keeps one practice joint. This one’s")
    tab.click("Keep it")
  }

  tab.click(role(:button, "Sirloin"))
}

test "at every stage, each page and printout says practice just if the joint is" {
  set_time_limit(120s)
  is_practice = each(true, false)
  tab = if is_practice { begin_practice() } else { begin_topside() }
  correct_invoice(tab, name: "Sirloin", price: "60.00")
  tab.click("Weigh")
  for stage in 0..5 {
    if stage >= 2 { start_timer(tab, 900) }
    expect_everywhere(tab, is_practice)
    write_weight(tab, "5")
    if stage >= 2 { tab.click("Cut it short") }
  }

  tab.reload()
  expect_everywhere(tab, is_practice)
}

test "the practice joint can be carved, even to the last gram, and its scale's reading is taken" {
  (plates, kilos, shown, average) = each((6, "0.960", "2.135", 160), (20, "3.400", "0.000", 170))
  tab = begin_practice()
  for weight in ["5.000", "4.500"] { write_weight(tab, weight) }
  for weight in ["3.500", "3.400"] { wait_and_weigh(tab, weight) }
  tab.click("Start the timer")
  serve(tab, plates, kilos)
  wait(30s)
  expect tab.texts(css(".display")) == ["{shown} kg"]
  tab.click("Copy the reading")
  tab.click("Write it down")
  expect tab.texts(css(".service"))[0]
    .starts_with("{plates} plates went out, averaging {average} g.")
  expect tab.is_visible(mark) and tab.is_visible(fast_clock) and tab.is_visible("Menu price")
}
