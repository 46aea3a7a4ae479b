// A practice joint is never shown or printed as a real one, nor a real one as practice.
import test_tabs { BrowserTab, css, open_tab, role }
import ./device { Device }
import ./steps { QuietDevice, begin_topside, start_timer, wait_and_weigh, write_weight }

with test_tabs, Device = QuietDevice {}

const mark = "Practice joint"

const fast_clock =
  "This is a practice joint. Its waits ran on a fast clock, so don’t price a menu from it."

fn begin_practice() -> BrowserTab {
  tab = open_tab("/")
  tab.click("Try the practice joint")
  tab
}

fn correct_invoice(tab: BrowserTab, name: Str) {
  tab.click("Invoice")
  tab.type("The joint", name)
  tab.type("Invoice price", "60.00")
  tab.click("Correct it")
  tab.click("Weigh")
}

fn listed_as(tab: BrowserTab, name: Str) -> Text {
  tab.click("Title page")
  state = tab.texts(css("tbody td"))[2]
  tab.click(role(:button, name))
  state
}

test "a renamed practice joint still says that it's practice, provisional or not" {
  is_cut_short = each(false, true)
  tab = begin_practice()
  correct_invoice(tab, "Sunday sirloin")
  for kilos in ["5.000", "4.500"] { write_weight(tab, kilos) }
  wait_and_weigh(tab, "3.500")
  if is_cut_short {
    start_timer(tab, 30)
    write_weight(tab, "3.400")
    tab.click("Cut it short")
  } else {
    wait_and_weigh(tab, "3.400")
  }

  expect listed_as(tab, "Sunday sirloin") == "Practice, under way"
  wait_and_weigh(tab, "3.000")
  expect listed_as(tab, "Sunday sirloin")
    == if is_cut_short { "Practice, provisional" } else { "Practice" }

  tab.reload()
  expect tab.is_visible(mark) and tab.has_text(css(".loose-sheet"), fast_clock)
  expect tab.texts(css(".ticket strong")) == ["£3.34"]
  expect tab.is_visible(css(".stamp", text: "Provisional")) == is_cut_short
}

test "a real joint that's named like the practice one is final" {
  tab = begin_topside()
  correct_invoice(tab, "Practice topside")
  for kilos in ["5.000", "4.500"] { write_weight(tab, kilos) }
  expect listed_as(tab, "Practice topside") == "Under way"
  for kilos in ["3.500", "3.400", "3.000"] { wait_and_weigh(tab, kilos) }
  expect listed_as(tab, "Practice topside") == "Final"
  expect not tab.is_visible(mark) and not tab.is_visible(fast_clock)
}
