// Weighing a joint in its tray, from the invoice to the sheet. The figures are worked by hand.
import test_tabs { BrowserTab, css, open_tab, role, wait }
import ./device { Device }
import ./rules/samples { tied }
import ./steps {
  QuietDevice, chapter, correct_invoice, enter, menu_price, serve, sheet_rows, start_timer,
  wait_and_weigh, waste, write_weight,
}

with test_tabs, Device = QuietDevice {}

fn begin_sirloin(tray: Str) -> BrowserTab {
  tab = open_tab("/")
  tab.type("The joint", "Sirloin")
  tab.type("Invoice price", "60.00")
  tab.type("Tray", tray)
  tab.click("Begin the test")
  tab
}

fn trimmed_sirloin(tray: Str) -> BrowserTab {
  tab = begin_sirloin(tray)
  for kilos in ["5.000", "4.500"] { write_weight(tab, kilos) }
  tab
}

fn wait_and_weigh_in_tray(tab: BrowserTab, kilos: Str) {
  start_timer(tab, 1)
  wait(1m)
  expect not tab.is_checked("In its tray")
  tab.click("In its tray")
  write_weight(tab, kilos)
}

fn finished_in_tray() -> BrowserTab {
  tab = trimmed_sirloin("0.800")
  for kilos in ["4.300", "4.200", "3.800"] { wait_and_weigh_in_tray(tab, kilos) }
  tab
}

fn count_ticks(tab: BrowserTab) -> Int { tab.count(role(:checkbox)) }

// The drawing, the plates, the money, the verdict and the sheet's rows.
fn costing(tab: BrowserTab) -> List<Text> {
  tab.click("Costing")
  tab.texts(css(".book, .loose-sheet table, .loose-sheet .aside"))
    + [tab.attribute(css("figure [role=img]"), "aria-label") else panic("it has a label")]
}

fn expect_roast_in_tray(tab: BrowserTab, sum: Str) {
  tab.click("Roast")
  expect tab.value("Weight out of the oven") == "4.300" and tab.is_checked("In its tray")
  expect tab.is_visible(tied(sum))
}

test "a joint that's weighed in its tray is costed by its meat, and turning back shows the sum" {
  tab = finished_in_tray()
  expect sheet_rows(tab)[2..] == [
    "Roasted | 3.500 kg | 1.000 kg | 70% | 21 | £2.86",
    "Rested | 3.400 kg | 100 g | 68% | 21 | £2.86",
    "Held | 3.000 kg | 400 g | 60% | 18 | £3.34",
  ]
  expect tab.texts(css(".headline strong, .dish strong")) == ["3 plates", "£12.53"]
  expect tab.has_text(css(".finding"), tied("It took 400~g"))
  expect tab.texts(css(".tray-weight"))
    == ["The weights are of the meat alone, without its tray of 800 g."]

  tab.reload()
  expect_roast_in_tray(tab, "4.300~kg less 800~g of tray is 3.500~kg")
  tab.click("Trim")
  expect not tab.is_checked("In its tray") and not tab.screen().contains("of tray")
  tab.click("Title page")
  expect tab.texts(css("tbody td"))[2..7]
    == ["Final", "60%", "3 plates", "£3.34 for 160 g", "£12.53"]
}

test "the costing is the same whichever weighings were in the tray" {
  set_time_limit(120s)
  in_tray = costing(finished_in_tray())
  tab = trimmed_sirloin("0.800")
  wait_and_weigh_in_tray(tab, "4.300")
  for kilos in ["3.400", "3.000"] { wait_and_weigh(tab, kilos) }
  expect costing(tab) == in_tray
}

test "each ticked weighing follows a tray that's corrected after the costing" {
  tab = finished_in_tray()
  before = costing(tab)
  correct_invoice(tab, tray: "0.900")
  tab.click("Costing")
  expect sheet_rows(tab) == [
    "Delivered | 5.000 kg | — | 100% | 31 | £1.94",
    "Trimmed | 4.500 kg | 500 g | 90% | 28 | £2.15",
    "Roasted | 3.400 kg | 1.100 kg | 68% | 21 | £2.86",
    "Rested | 3.300 kg | 100 g | 66% | 20 | £3.00",
    "Held | 2.900 kg | 400 g | 58% | 18 | £3.34",
  ]
  expect tab.texts(css(".headline strong")) == ["2 plates"]
  expect tab.has_text(css(".finding"), tied("It took 400~g"))
  expect tab.has_text(css(".tray-weight"), tied("tray of 900~g."))
  expect_roast_in_tray(tab, "4.300~kg less 900~g of tray is 3.400~kg")

  correct_invoice(tab, tray: "0.800")
  expect costing(tab) == before
}

test "a tray that's added late changes nothing until a weighing is ticked" {
  tab = trimmed_sirloin("")
  start_timer(tab, 1)
  wait(1m)
  for leaf in ["Weigh", "Trim", "Roast"] {
    tab.click(leaf)
    expect count_ticks(tab) == 0
  }

  write_weight(tab, "4.300")
  start_timer(tab, 30)
  for typed in ["tin", "-1", "10.001", "0.800"] {
    correct_invoice(tab, tray: typed)
    expect tab.count(css(".query")) == if typed == "0.800" { 0 } else { 1 }
    expect tab.texts(css(".ticket strong, .served strong")) == ["£2.31", "26"]
  }

  wait(20s)
  tab.click("Roast")
  expect count_ticks(tab) == 1
  tab.click("In its tray")
  tab.click("Correct it")
  expect_roast_in_tray(tab, "4.300~kg less 800~g of tray is 3.500~kg")
  expect tab.texts(css(".ticket strong, .served strong")) == ["£2.86", "21"]
  tab.click("Rest")
  expect tab.texts(css(".digits")) == ["0:29:40"]
}

test "only the last weighing may show just the tray, and no tray comes off a carving" {
  tab = trimmed_sirloin("0.800")
  wait_and_weigh_in_tray(tab, "0.800")
  expect tab.has_text(role(:alert), tied("The tray alone is 800~g"))
  write_weight(tab, "4.300")
  wait_and_weigh_in_tray(tab, "4.200")
  serve(tab, 21, "3.150")
  expect tab.texts(css(".left-over")) == ["At most 250 g is left."]

  wait_and_weigh_in_tray(tab, "0.799")
  expect tab.has_text(role(:alert), tied("The tray alone is 800~g"))
  expect tab.is_visible("Only what’s left. Weigh the empty tray if you sold out.")
  write_weight(tab, "0.800")
  expect tab.is_visible(tied("In all: 3.150~kg served, no waste and nothing left."))
  expect sheet_rows(tab).last() == "Held | 3.150 kg | 250 g | 63% | 19 | £3.16"
  expect tab.texts(css(".headline strong, .dish strong")) == ["2 plates", "£11.85"]
}

test "a query about a ticked weighing says what the scale should show" {
  tab = trimmed_sirloin("0.800")
  wait_and_weigh_in_tray(tab, "5.301")
  expect tab.texts(role(:alert)) == [
    "Can that be right? It was only 4.500 kg at the weighing before, and a joint can’t gain. "
      + "Check the tray on the invoice, or turn back and correct that weight. Nothing has been changed.",
  ]
  expect tab.is_visible(tied("5.301~kg less 800~g of tray is 4.501~kg"))
  write_weight(tab, "4.300")
  wait_and_weigh_in_tray(tab, "4.200")

  wait_and_weigh_in_tray(tab, "0.800")
  expect tab.has_text(
    role(:alert),
    tied("The least that fits is 1~g, which is 801~g with the tray."),
  )
  serve(tab, 21, "3.150")
  write_weight(tab, "1.051")
  expect tab.has_text(role(:alert), tied("fits is 250~g, which is 1.050~kg with the tray."))
  tab.click("In its tray")
  tab.click("Write it down")
  expect tab.has_text(role(:alert), tied("The most that fits is 250~g. Nothing"))
}

test "ticks that were forgotten are put right from the latest back" {
  tab = trimmed_sirloin("0.800")
  for kilos in ["4.300", "4.200", "3.800"] { wait_and_weigh(tab, kilos) }
  expect tab.texts(css(".dish strong")) == ["£9.79"]
  for step, leaf in ["Roast", "Hold", "Rest", "Roast"] {
    tab.click(leaf)
    tab.click("In its tray")
    tab.click("Correct it")
    expect tab.screen().contains("If that one should be ticked too, tick it first.") == (step == 0)
  }

  tab.click("Costing")
  expect tab.texts(css(".dish strong")) == ["£12.53"]
}

test "a tray that doesn't fit her readings is queried, and the whole invoice stays as it was" {
  tab = trimmed_sirloin("0.800")
  for kilos in ["4.300", "4.200"] { wait_and_weigh_in_tray(tab, kilos) }
  wait_and_weigh(tab, "3.000")
  before = tab.stored(:unsent, "book")
  for (kilos, words) in [
    ("1.201", "from 2.999~kg to 3.000~kg on the Hold page, and a joint can’t gain."),
    ("4.300", "The scale showed only 4.300~kg on the Roast page, tray and all."),
  ] {
    correct_invoice(tab, name: "Rib", price: "70", tray: kilos)
    expect tab.has_text(css(".field:has(#tray) .query"), tied(words))
    expect tab.stored(:unsent, "book") == before
  }
}

test "ticks outlast a cleared tray, even through a correction" {
  tab = finished_in_tray()
  before = costing(tab)
  correct_invoice(tab, tray: "")
  tab.reload()
  expect tab.texts(css(".dish strong, .tray-weight")) == ["£9.79"]
  tab.click("Roast")
  expect tab.value("Weight out of the oven") == "4.300" and tab.is_checked("In its tray")
  expect tab.is_visible("The invoice has no tray, so a tick takes nothing off.")
  tab.click("Correct it")
  correct_invoice(tab, tray: "0.800")
  expect costing(tab) == before
}

test "a tray that was cleared can be put back, once the later weighings are ticked" {
  is_ticked_at_once = each(false, true)
  tab = trimmed_sirloin("0.800")
  wait_and_weigh_in_tray(tab, "4.300")
  correct_invoice(tab, tray: "")
  tab.click("Rest")
  for kilos in ["4.200", "3.800"] {
    if is_ticked_at_once { wait_and_weigh_in_tray(tab, kilos) } else { wait_and_weigh(tab, kilos) }
  }

  tab.click("Costing")
  expect menu_price(tab) == "£9.79"
  if not is_ticked_at_once {
    correct_invoice(tab, tray: "0.800")
    expect tab.has_text(role(:alert), "Check your readings and ticks.")
    for leaf in ["Rest", "Hold"] {
      tab.click(leaf)
      tab.click("In its tray")
      tab.click("Correct it")
    }

    tab.click("Costing")
    expect menu_price(tab) == "£9.79"
  }

  correct_invoice(tab, tray: "0.800")
  tab.click("Costing")
  expect menu_price(tab) == "£12.53"
}

test "ticks can be taken off while there's no tray, so it doesn't come off twice" {
  tab = finished_in_tray()
  correct_invoice(tab, tray: "")
  if each(false, true) { tab.reload() }
  for (leaf, kilos) in [("Hold", "3.000"), ("Rest", "3.400"), ("Roast", "3.500")] {
    tab.click(leaf)
    expect tab.is_checked("In its tray")
    tab.click("In its tray")
    tab.type(css("#weight"), kilos)
    tab.click("Correct it")
  }

  tab.click("Costing")
  expect menu_price(tab) == "£12.53"
  for leaf in ["Weigh", "Trim", "Roast", "Rest", "Hold"] {
    tab.click(leaf)
    expect count_ticks(tab) == 0
  }

  correct_invoice(tab, tray: "0.800")
  tab.click("Costing")
  expect menu_price(tab) == "£12.53"
}

test "a half-filled page keeps its tick, which counts only if it's on the page when it's sent" {
  (tray, meat) = each(("0.900", "4.900~kg of meat"), ("", "5.800~kg of meat"))
  tab = begin_sirloin("0.800")
  tab.click("In its tray")
  tab.type("Weight as delivered", "5.800")
  tab.reload()
  correct_invoice(tab, tray: tray)
  tab.click("Weigh")
  tab.click("Write it down")
  correct_invoice(tab, tray: "0.900")
  expect tab.is_visible(tied(meat))
}

test "the heaviest joint can be weighed in the heaviest tray" {
  tab = begin_sirloin("10")
  write_weight(tab, "60")
  expect tab.has_text(role(:alert), "up to 50.")
  tab.click("In its tray")
  tab.click("Write it down")
  expect tab.is_visible(tied("50.000~kg of meat"))
  correct_invoice(tab, tray: "9.999")
  expect tab.has_text(role(:alert), tied("over 50~kg on the Weigh page."))
  tab.click("Weigh")
  expect tab.is_visible(tied("60.000~kg less 10.000~kg of tray is 50.000~kg"))
}

test "the method mentions the tick, before there's a tray too" {
  tab = begin_sirloin(each("", "0.800"))
  expect tab.has_text(css(".method"), "tick “In its tray”")
}

test "the practice joint offers neither a tray nor a tick" {
  tab = open_tab("/")
  tab.type("Tray", "0.800")
  tab.click("Try the practice joint")
  expect not tab.has_text(css(".method"), "tick")
  expect count_ticks(tab) == 0 and tab.is_visible("Weight as delivered")
  tab.click("Invoice")
  expect tab.texts(css("form label")) == ["The joint", "Invoice price", "One portion"]
}

test "a test can't begin with a tray that isn't from 0 to 10 kg" {
  tab = begin_sirloin(each("tin", "-1", "10.001"))
  expect tab.has_text(role(:alert), "Write the tray’s weight") and tab.is_focused("Tray")
  expect chapter(tab) == "Take one joint of beef"
}

test "the tray is saved with the invoice, and can be corrected or cleared" {
  tab = begin_sirloin("800 g")
  var saved = "0.800"
  for (typed, shown) in [("10", "10.000"), ("", ""), (".9", "0.900"), ("0", "")] {
    tab.reload()
    tab.click("Invoice")
    expect tab.value("Tray") == saved
    correct_invoice(tab, tray: typed)
    expect tab.value("Tray") == shown
    saved = shown
  }
}
