// Weighing a joint in its tray, from the invoice to the sheet. The figures are worked by hand.
import test_tabs { BrowserTab, css, open_tab, role, wait }
import ./device { Device }
import ./steps { QuietDevice, chapter, sheet_rows, write_weight }

with test_tabs, Device = QuietDevice {}

fn begin_sirloin(tray: Str) -> BrowserTab {
  tab = open_tab("/")
  tab.type("The joint", "Sirloin")
  tab.type("Invoice price", "60.00")
  tab.type("Tray", tray)
  tab.click("Begin the test")
  tab
}

fn correct_tray(tab: BrowserTab, kilos: Str) {
  tab.click("Invoice")
  tab.type("Tray", kilos)
  tab.click("Correct it")
}

test "a test can't begin with a tray that isn't from 0 to 10 kg" {
  tab = begin_sirloin(each("tin", "-1", "10.001"))
  expect tab.has_text(role(:alert), "Write the tray’s weight") and tab.is_focused("Tray")
  expect chapter(tab) == "Take one joint of beef"
}

test "the tray is saved with the invoice, and can be corrected or cleared" {
  tab = begin_sirloin("800 g")
  var saved = "0.800"
  for (typed, shown) in [("10", "10.000"), ("", ""), (".9", "0.900"), ("0", "")] {
    tab.reload()
    tab.click("Invoice")
    expect tab.value("Tray") == saved
    correct_tray(tab, typed)
    expect tab.value("Tray") == shown
    saved = shown
  }
}

// The page saved this before it had trays.
const saved_book = `{"entries":[{"id":1,"name":"Sirloin","begun":"2027-03-01T09:00:00.000252Z",`
  + `"joint":{"paid":6000,"pace":"real","weighings":[`
  + `{"grams":5000,"at":"2027-03-01T09:00:00.000252Z"},`
  + `{"grams":4500,"at":"2027-03-01T09:00:00.000252Z"},`
  + `{"grams":3500,"at":"2027-03-01T09:01:00.000252Z","timer":{"pace":"real","started":`
  + `"2027-03-01T09:00:00.000252Z","due":"2027-03-01T09:01:00.000252Z","minutes":1,"extensions":[]}},`
  + `{"grams":3400,"at":"2027-03-01T09:02:00.000252Z","timer":{"pace":"real","started":`
  + `"2027-03-01T09:01:00.000252Z","due":"2027-03-01T09:02:00.000252Z","minutes":1,"extensions":[]}},`
  + `{"grams":3000,"at":"2027-03-01T09:03:00.000252Z","timer":{"pace":"real","started":`
  + `"2027-03-01T09:02:00.000252Z","due":"2027-03-01T09:03:00.000252Z","minutes":1,"extensions":[]}}],`
  + `"stockpot":{"grams":0,"pence_per_kilo":0},"carvings":[],"last_carving_id":0},`
  + `"terms":{"portion":160,"sides":0,"margin":68,"vat":20}}],"last_id":1}`

test "a book from before trays opens with none, and giving it one changes no figure" {
  tab = open_tab("/")
  tab.store(:unsent, "book", saved_book)
  tab.reload()
  tab.click(role(:button, "Sirloin"))
  expect sheet_rows(tab).last() == "Held | 3.000 kg | 400 g | 60% | 18 | £3.34"
  expect tab.texts(css(".dish strong")) == ["£12.53"]
  costing = tab.texts(css(".book, .loose-sheet"))

  tab.click("Invoice")
  expect tab.value("Tray") == ""
  correct_tray(tab, "0.800")
  expect tab.is_visible("Corrected.")
  tab.click("Costing")
  expect tab.texts(css(".book, .loose-sheet")) == costing
}

test "an invoice that was half filled before there were trays is kept" {
  tab = open_tab("/")
  tab.store(:session, "new-invoice", `{"name":"Rib","paid":"120","portion":"180"}`)
  tab.reload()
  expect ["The joint", "Invoice price", "Tray"].map(it => tab.value(it)) == ["Rib", "120", ""]
}
