// The limits that the owner has chosen to leave, and what README.md says she can do about each.
import test_tabs { BrowserTab, css, open_tab, role, wait }
import ./device { Device }
import ./rules/samples { tied }
import ./steps {
  QuietDevice, chapter, come_back_after, correct_invoice, enter, finished_sirloin, rested_sirloin,
  serve, start_timer, wait_and_weigh, write_weight,
}

with test_tabs, Device = QuietDevice {}

fn begin_trimmed(name: Str, tray: Str = "") -> BrowserTab {
  tab = open_tab("/")
  tab.type("The joint", name)
  tab.type("Invoice price", "60.00")
  tab.type("Tray", tray)
  tab.click("Begin the test")
  for kilos in ["5.000", "4.500"] { write_weight(tab, kilos) }
  tab
}

test "a wait whose timer was forgotten is written down too short, and its costs are right" {
  first = rested_sirloin()
  serve(first, 11, "1.650")
  tab = come_back_after(first, 3h)
  expect not tab.is_visible("Weight at the end of service")
  start_timer(tab, 1)
  expect tab.is_visible("Weight at the end of service")
  wait(1m)
  write_weight(tab, "1.500")
  expect tab.texts(css("td:nth-child(2)"))[4] == "1 min in all, on a timer of 1 min"
  tab.click("Title page")
  expect tab.texts(css("tbody td"))[2..7]
    == ["Final", "63%", "2 plates", "£3.16 for 160 g", "£11.85"]
}

// The invoice guesses the tray at 900 g, and it really weighs 800 g.
fn sold_out_with_a_guessed_tray() -> BrowserTab {
  tab = begin_trimmed("Sirloin", tray: "0.900")
  for kilos in ["3.500", "3.400"] { wait_and_weigh(tab, kilos) }
  serve(tab, 21, "3.150")
  start_timer(tab, 1)
  wait(1m)
  tab.click("In its tray")
  tab
}

test "an empty tray that's lighter than the invoice's is refused until the tray is corrected" {
  tab = sold_out_with_a_guessed_tray()
  write_weight(tab, "0.800")
  expect tab.has_text(role(:alert), tied("The tray alone is 900~g"))
  correct_invoice(tab, tray: "0.800")
  tab.click("Hold")
  expect tab.value("Weight at the end of service") == "0.800" and tab.is_checked("In its tray")
  expect tab.count(css(".query")) == 0
  tab.click("Write it down")
  expect tab.texts(css(".dish strong, .totals"))
    == ["£11.85", "In all: 3.150 kg served, no waste and nothing left."]
}

test "a guess that's typed for the empty tray becomes meat, until that weighing is corrected too" {
  tab = sold_out_with_a_guessed_tray()
  write_weight(tab, "0.900")
  correct_invoice(tab, tray: "0.800")
  tab.click("Costing")
  expect tab.texts(css(".dish strong, .totals"))
    == ["£11.25", "In all: 3.150 kg served, no waste and 100 g left."]
  tab.click("Hold")
  enter(tab, "Weight at the end of service", "0.800")
  tab.click("Costing")
  expect tab.texts(css(".dish strong, .totals"))
    == ["£11.85", "In all: 3.150 kg served, no waste and nothing left."]
}

test "a term counts once it's entered or stepped, and one that's still being typed is lost" {
  tab = finished_sirloin()
  enter(tab, "Target margin", "96")
  expect tab.texts(css(".dish strong, .query")) == ["£12.53", "Write a whole number, from 0 to 95."]
  tab.click("Lower the margin")
  expect tab.texts(css(".dish strong, .query")) == ["£12.15"] and tab.value("Target margin") == "67"
  tab.type("Rest of the plate", "1.20")
  tab.reload()
  expect tab.value("Rest of the plate") == "0.00" and tab.texts(css(".dish strong")) == ["£12.15"]
}

test "a joint that was abandoned at its bell keeps the title until it's torn out or weighed" {
  abandoned = begin_trimmed("Last week")
  start_timer(abandoned, 90)
  abandoned.close()
  wait(24h * 7)
  tab = begin_trimmed("Today")
  start_timer(tab, 90)
  expect tab.title() == "Roast: time’s up · The Roast Yield Test"
  if each(true, false) {
    for button in ["Title page", "Tear out Last week", "Tear it out"] { tab.click(button) }
  } else {
    tab.click(css(".ribbon"))
    write_weight(tab, "3.500")
  }

  wait(10s)
  expect tab.title() == "Roast: 1:29:50 · The Roast Yield Test"
}

test "the practice scale's trim is refused at a low price, until its worth is lowered too" {
  tab = open_tab("/")
  tab.click("Try the practice joint")
  correct_invoice(tab, price: "10.00")
  tab.click("Weigh")
  for _ in 0..2 {
    for button in ["Copy the reading", "Write it down"] { tab.click(button) }
  }

  expect ["Weight once trimmed", "For the stockpot", "Their worth"].map(it => tab.value(it))
    == ["4.602", "0.448", "2.50"]
  for worth in ["1.93", "1.92"] {
    expect tab.has_text(role(:alert), "the trimmings dearer by the kilo than the joint itself")
    enter(tab, "Their worth", worth)
  }

  expect chapter(tab) == "Into the oven"
  expect tab.texts(css(".money dd")) == ["£9.14", "£0.86", "£10.00"]
  expect tab.texts(css(".ticket strong")) == ["£0.33"]
}
