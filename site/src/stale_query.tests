// A query goes once another entry has made it untrue.
import test_tabs { BrowserTab, css, open_tab, role, wait }
import ./device { Device }
import ./rules/samples { tied }
import ./steps {
  QuietDevice, correct_invoice, enter, open_carving, rested_sirloin, serve, sheet_rows, start_timer,
  strike_out, waste, write_weight,
}

with test_tabs, Device = QuietDevice {}

fn correct_carving(tab: BrowserTab, listed: Str, field: Str, text: Str) {
  open_carving(tab, listed)
  tab.type(css("#old-{field}"), text)
  tab.click("Correct the carving")
}

test "a carving's query goes when another is struck out, and its weight stays typed" {
  tab = rested_sirloin()
  serve(tab, 18, "3.000")
  waste(tab, "0.500")
  expect tab.has_text(role(:alert), tied("The most that fits is 400~g."))
  strike_out(tab, "18 plates, 3.000 kg")
  expect tab.count(css(".query")) == 0 and tab.value("Weight of the waste") == "0.500"
}

test "the last weighing's query goes when a carving is corrected, and the weight is then taken" {
  tab = rested_sirloin()
  serve(tab, 18, "3.000")
  start_timer(tab, 1)
  wait(1m)
  write_weight(tab, "0.500")
  expect tab.has_text(role(:alert), tied("The most that fits is 400~g."))
  correct_carving(tab, "18 plates, 3.000 kg", "weight", "2.800")
  expect tab.count(css(".query")) == 0
  tab.click("Write it down")
  expect sheet_rows(tab).last() == "Held | 3.300 kg | 100 g | 66% | 20 | £3.00"
  expect tab.texts(css(".dish strong")) == ["£11.25"]
}

type Form = new_carving | old_carving | last_weighing | last_correction | rest | invoice

// Each of these is refused for the joint that the test below begins with.
fn Form.fill(self, tab: BrowserTab) {
  match self {
    :new_carving => {
      tab.click("Waste")
      tab.type("Weight of the waste", "0.500")
    }
    :old_carving => {
      open_carving(tab, "Waste, 100 g")
      tab.type(css("#old-weight"), "0.600")
    }
    :last_weighing | :last_correction => {
      tab.click("In its tray")
      tab.type(css("#weight"), "1.300")
    }
    :rest => {
      tab.click("Rest")
      tab.type(css("#weight"), "3.050")
    }
    :invoice => {
      tab.click("Invoice")
      tab.type("Tray", "1.000")
    }
  }
}

table Form.button(self) -> Str {
  :new_carving   => "Add the carving"
  :old_carving   => "Correct the carving"
  :last_weighing => "Write it down"
  else           => "Correct it"
}

type Change = strike_out | add | lighten | count | rest | tray | price

fn Change.make(self, tab: BrowserTab) {
  match self {
    :strike_out => strike_out(tab, "18 plates, 3.000 kg")
    :add => waste(tab, "0.050")
    :lighten => correct_carving(tab, "18 plates, 3.000 kg", "weight", "2.990")
    :count => correct_carving(tab, "18 plates, 3.000 kg", "plates", "17")
    :rest => {
      tab.click("Rest")
      enter(tab, "Weight once rested", "3.300")
    }
    :tray => correct_invoice(tab, tray: "0.750")
    :price => correct_invoice(tab, price: "70")
  }
}

fn typed(tab: BrowserTab) -> List<Text> {
  ["#new-weight", "#old-weight", "#weight", "#tray"]
    .filter(it => tab.is_visible(css(it)))
    .map(it => tab.value(css(it)))
}

// Sending the form again says whether its query was still true.
test "any form's query stays just while it's still the answer, whatever another tab enters" {
  set_time_limit(120s)
  form = Form.all[each(0..Form.all.size)]
  other = rested_sirloin()
  correct_invoice(other, tray: "0.800")
  other.click("Roast")
  other.click("In its tray")
  enter(other, "Weight out of the oven", "4.300")
  other.click("Hold")
  serve(other, 18, "3.000")
  waste(other, "0.100")
  start_timer(other, 1)
  wait(1m)
  if form == :last_correction { write_weight(other, "0.100") }
  book = other.stored(:unsent, "book")

  var kept = 0
  for change in Change.all {
    // This form starts again from the invoice that's saved.
    if form == :invoice and change is :tray | :price { continue }

    other.store(:unsent, "book", book)
    tab = open_tab("/")
    tab.click(role(:button, "Sirloin"))
    for either in [tab, other] { either.click("Hold") }
    form.fill(tab)
    tab.click(form.button())
    (before, fields) = (tab.texts(css(".query")), typed(tab))
    expect before.size == 1

    change.make(other)
    after = tab.texts(css(".query"))
    if form != :rest or change != :rest { expect typed(tab) == fields }
    tab.click(form.button())
    expect after == if tab.texts(css(".query")) == before { before } else { [] }
    kept += after.size
    tab.close()
  }

  expect kept > 0
}

test "the query about a carving that isn't added goes once it's added, or emptied" {
  tab = rested_sirloin()
  start_timer(tab, 1)
  tab.click("Waste")
  tab.type("Weight of the waste", "0.100")
  write_weight(tab, "3.000")
  tab.click("Add 10 minutes")
  expect tab.has_text(role(:alert), "hasn’t been added")
  if each(true, false) { tab.click("Add the carving") } else { tab.type("Weight of the waste", "") }
  expect tab.count(css(".query")) == 0 and tab.value(css("#weight")) == "3.000"
}
