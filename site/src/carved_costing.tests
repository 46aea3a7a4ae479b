// A carved joint's figures, wherever they're shown. They're worked by hand.
import test_tabs { BrowserTab, css, open_tab, role }
import ./device { Device }
import ./rules/samples { tied }
import ./steps {
  QuietDevice, enter, start_timer, open_carving, rested_sirloin, serve, sheet_rows, strike_out,
  wait_and_weigh, waste, write_weight,
}

with test_tabs, Device = QuietDevice {}

fn finished_rib() -> BrowserTab {
  tab = open_tab("/")
  tab.type("The joint", "Rib")
  tab.type("Invoice price", "120.00")
  tab.click("Begin the test")
  write_weight(tab, "5.000")
  tab.type("For the stockpot", "0.200")
  tab.type("Their worth", "2.50")
  write_weight(tab, "4.800")
  for kilos in ["3.900", "3.800"] { wait_and_weigh(tab, kilos) }
  serve(tab, 12, "1.930")
  waste(tab, "0.800")
  wait_and_weigh(tab, "0.870")
  tab
}

// It has 15 plates served and 650 g left. Its menu price is £11.25.
fn carved_sirloin() -> BrowserTab {
  tab = rested_sirloin()
  serve(tab, 6, "1.020")
  serve(tab, 9, "1.530")
  wait_and_weigh(tab, "0.650")
  tab
}

test "a rib's bone goes down to the carving, and the servable meat sets the price" {
  tab = finished_rib()
  expect sheet_rows(tab)[3..] == [
    "Rested | 3.800 kg | 100 g | 76% | 23 | £5.20",
    "Held | 3.600 kg | 200 g | 72% | 22 | £5.44",
    "Carved | 2.800 kg | 800 g | 56% | 17 | £7.03",
  ]
  expect tab.texts(css("td:nth-child(2)"))[4..] == ["1 min in all, on a timer of 1 min", "—"]
  expect tab.has_text(css(".loose-sheet"), tied("£119.50 of meat ÷ 17~whole~plates is £7.03"))
  expect tab.texts(css(".finding p")) == [
    "The warming cupboard alone cost you 1 plate.",
    "It took 200 g, and put £0.24 on every portion. At the price below, that’s £26.37 of lunches never sold.",
    "Carving took 800 g and 5 plates.",
  ]
  expect tab.texts(css(".dish > *")) == ["Menu price", "£26.37"]
  expect tab.texts(css(".service"))
    == ["12 plates went out, averaging 160 g. At that size, a portion costs £7.03."]
  expect tab.texts(css(".totals")) == ["In all: 1.930 kg served, 800 g of waste and 870 g left."]

  // £3.88 raw makes £14.55, which is £12.125 before VAT.
  expect tab.is_visible("Going by the raw weight, you’d have charged £14.55 and made 42.0%.")
  expect tab.texts(css(".rung"))[3..] == ["Rested £5.20", "Held £5.44"]
  expect tab.texts(css(".ticket > *")) == ["A 160 g portion", "£7.03", "Carved"]
  expect tab.texts(css(".plates p")) == [
    "To serve 17",
    "The knife took 1",
    "The oven took 6",
    "Resting took 1",
    "The cupboard took 1",
    "Carving took 5",
  ]
  expect tab.texts(css(".money dt"))[0] == "2.800 kg of meat"
  expect tab.texts(css(".money dd")) == ["£119.50", "£0.50", "£120.00"]

  tab.click("Title page")
  expect tab.texts(css("tbody td"))[2..7]
    == ["Final", "56%", "1 plate", "£7.03 for 160 g", "£26.37"]
}

test "after the last weighing, each change to a carving moves the figures and no other entry" {
  tab = carved_sirloin()
  tab.click("Rest")
  tab.type("Weight once rested", "3.199")
  tab.click("Correct it")
  expect tab.has_text(role(:alert), tied("the rested weight. The least that fits is 3.200~kg."))

  tab.click("Hold")
  jotted = tab.texts(css(".left .jotting"))
  open_carving(tab, "6 plates, 1.020 kg")
  tab.type(css("#old-weight"), "1.221")
  tab.click("Correct the carving")
  expect tab.has_text(role(:alert), tied("the rested weight. The most that fits is 1.220~kg."))
  tab.click("Leave it")

  waste(tab, "0.170")
  tab.click("Costing")
  expect sheet_rows(tab)[4..]
    == ["Held | 3.370 kg | 30 g | 67% | 21 | £2.86", "Carved | 3.200 kg | 170 g | 64% | 20 | £3.00"]
  expect tab.texts(css(".headline strong")) == ["no whole plate"]

  tab.click("Hold")
  strike_out(tab, "6 plates, 1.020 kg")
  expect tab.value("Weight at the end of service") == "0.650"
  expect tab.texts(css(".left .jotting")) == jotted
  tab.click("Costing")
  expect sheet_rows(tab)[4..] == [
    "Held | 2.350 kg | 1.050 kg | 47% | 14 | £4.29",
    "Carved | 2.180 kg | 170 g | 44% | 13 | £4.62",
  ]
  expect tab.texts(css(".headline strong")) == ["7 plates"] and tab.is_visible("Menu price")
}

test "waste that leaves no whole plate leaves no price, and the cupboard's loss is still given" {
  tab = rested_sirloin()
  waste(tab, "3.000")
  wait_and_weigh(tab, "0.100")
  expect tab.texts(css(".finding p"))[1..]
    == ["It took 300 g, and put £0.30 on every portion.", "Carving took 3.000 kg and 19 plates."]
  expect tab.is_visible("There isn’t one whole portion left to price. Try a smaller one.")
  expect tab.texts(css(".totals, .service"))
    == ["In all: nothing served, 3.000 kg of waste and 100 g left."]
  tab.click("Title page")
  expect tab.texts(css("tbody td"))[3..7] == ["2%", "2 plates", "—", "—"]
}

test "a cupboard that took nothing from a carved joint is said to" {
  tab = rested_sirloin()
  waste(tab, "0.010")
  wait_and_weigh(tab, "3.390")
  expect tab.texts(css(".finding p"))[1..]
    == ["It took nothing: every gram was carved or left.", "Carving took 10 g and no whole plate."]
}

test "a heavy hand is costed as if its average had been typed, and changes no other figure" {
  tab = carved_sirloin()
  words = "15~plates went out, averaging 170~g. At that size, a portion costs £3.34."
  expect tab.is_visible(tied(words))
  expect tab.is_visible(tied("In all: 2.550~kg served, no waste and 650~g left."))
  expect tab.value("One portion") == "160" and tab.texts(css(".ticket strong")) == ["£3.00"]
  enter(tab, "One portion", "170")
  expect tab.texts(css(".ticket strong")) == ["£3.34"] and tab.is_visible(tied(words))
}

test "a light hand that sold out leaves nothing for the cook" {
  tab = rested_sirloin()
  serve(tab, 21, "3.150")
  wait_and_weigh(tab, "0")
  expect tab.texts(css(".service, .totals")) == [
    "21 plates went out, averaging 150 g. At that size, a portion costs £2.86.",
    "In all: 3.150 kg served, no waste and nothing left.",
  ]
  expect tab.has_text(css(".loose-sheet .aside"), tied("That leaves 110~g over."))
}
