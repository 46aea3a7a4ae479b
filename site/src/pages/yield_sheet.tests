import test_tabs { css, wait }
import ../device { Device }
import ../rules/samples { tied }
import ../steps { QuietDevice, start_timer, trimmed_topside, wait_and_weigh, write_weight }

with test_tabs, Device = QuietDevice {}

test "the sheet has every stage, with waits that were full, long and short" {
  tab = trimmed_topside()
  wait_and_weigh(tab, "3.53")
  start_timer(tab, 1)
  wait(3m)
  write_weight(tab, "3.35")
  start_timer(tab, 180)
  wait(1m)
  write_weight(tab, "2.9")
  tab.click("Cut it short")

  expect tab.texts(css("tbody td")).chunks(7).map(cells => cells.join(" | ")) == [
    "Delivered | — | 5.000 kg | — | 100% | 25 | £2.40",
    "Trimmed | — | 4.400 kg | 600 g | 88% | 22 | £2.66",
    "Roasted | 1 min in all, on a timer of 1 min | 3.530 kg | 870 g | 71% | 17 | £3.45",
    "Rested | 3 min in all, on a timer of 1 min | 3.350 kg | 180 g | 67% | 16 | £3.66",
    "Held | 1 min in all, on a timer of 3 hr, cut short by 2 hr 59 min | 2.900 kg | 450 g | 58% | 14 | £4.18",
  ]
  expect tab.has_text(css(".loose-sheet h2"), "(provisional)")
  expect tab.has_text(css(".loose-sheet .aside"), tied("£58.50 of meat ÷ 14~whole~plates is £4.18"))
  expect tab.has_text(css(".loose-sheet .aside"), tied("leaves 100~g over"))

  tab.click("Rest")
  expect tab.has_text(
    css(".left .jotting"),
    tied("The wait was 3~min in all, on a timer of 1~min."),
  )
}
