import test_tabs { css, open_tab, wait }
import ../device { Device }
import ../rules/samples { tied }
import ../steps {
  QuietDevice, correct_invoice, enter, serve, start_timer, trimmed_topside, wait_and_weigh, waste,
  write_weight,
}

with test_tabs, Device = QuietDevice {}

test "the sheet has every stage, with waits that were full, long and short" {
  tab = trimmed_topside()
  wait_and_weigh(tab, "3.53")
  start_timer(tab, 1)
  wait(3m)
  write_weight(tab, "3.35")
  start_timer(tab, 180)
  wait(1m)
  write_weight(tab, "2.9")
  tab.click("Cut it short")

  expect tab.texts(css("tbody td")).chunks(7).map(cells => cells.join(" | ")) == [
    "Delivered | — | 5.000 kg | — | 100% | 25 | £2.40",
    "Trimmed | — | 4.400 kg | 600 g | 88% | 22 | £2.66",
    "Roasted | 1 min in all, on a timer of 1 min | 3.530 kg | 870 g | 71% | 17 | £3.45",
    "Rested | 3 min in all, on a timer of 1 min | 3.350 kg | 180 g | 67% | 16 | £3.66",
    "Held | 1 min in all, on a timer of 3 hr, cut short by 2 hr 59 min | 2.900 kg | 450 g | 58% | 14 | £4.18",
  ]
  expect tab.has_text(css(".loose-sheet h2"), "(provisional)")
  expect tab.has_text(css(".loose-sheet .aside"), tied("£58.50 of meat ÷ 14~whole~plates is £4.18"))
  expect tab.has_text(css(".loose-sheet .aside"), tied("leaves 100~g over"))

  tab.click("Rest")
  expect tab.has_text(
    css(".left .jotting"),
    tied("The wait was 3~min in all, on a timer of 1~min."),
  )
}

// A4, less margins of 10 mm, is 718 by 1046 pixels. The portions give 60, 200 and 1000 plates,
// which are the most that are drawn at each size.
test "the wordiest costing prints on one A4 page, with a tray's line or the practice joint's" {
  set_time_limit(120s)
  has_tray = each(false, true)
  name = "Baron of beef ".repeat(5)[..60]
  tab = open_tab("/")
  if has_tray {
    tab.type("The joint", name)
    tab.type("Invoice price", "10000")
    tab.type("Tray", "10")
    tab.click("Begin the test")
    tab.click("In its tray")
    write_weight(tab, "60")
  } else {
    tab.click("Try the practice joint")
    correct_invoice(tab, name: name, price: "10000")
    tab.click("Weigh")
    write_weight(tab, "50")
  }

  tab.type("For the stockpot", "8.125")
  tab.type("Their worth", "102.50")
  write_weight(tab, "41.650")
  for kilos in ["33.320", "24.990", "2.330"] {
    if kilos == "2.330" {
      // However many carvings there are, the sheet gives only their totals.
      for _ in 0..6 { serve(tab, 7, "1.000") }
      waste(tab, "8.330")
    }

    start_timer(tab, 1439)
    write_weight(tab, kilos)
    tab.click("Cut it short")
  }

  tab.resize(718, 1046)
  tab.set_printing(true)
  expect tab.is_visible(css(".totals")) and tab.is_visible(css(".service"))
  expect tab.is_visible(css(".tray-weight")) == has_tray
  for portion in [833, 250, 50] {
    enter(tab, "One portion", "{portion}")
    expect tab.bounding_box(css("main")).height <= 1046.0
  }
}
