// Every save from an older page that's tried, the oldest first. They stand for what's already in a
// cook's browser, so their text is never edited. A test's clock starts at 9:00 on their day.
import test_tabs { css, open_tab, role, wait }
import ./device { Device }
import ./steps {
  QuietDevice, begin_topside, come_back_after, correct_invoice, countdown, expect_wait_written,
  listed_carvings, serve, sheet_rows,
}

with test_tabs, Device = QuietDevice {}

// The page's first version saved this.
const first_book = `{"entries":[{"id":1,"name":"Topside","begun":"2027-03-01T09:00:00.000252Z",`
  + `"joint":{"paid":6000,"pace":"real","weighings":[`
  + `{"grams":5000,"at":"2027-03-01T09:00:00.000252Z"},`
  + `{"grams":4400,"at":"2027-03-01T09:00:00.000252Z"},`
  + `{"grams":3500,"at":"2027-03-01T11:00:00.000252Z","timer":{"pace":"real",`
  + `"started":"2027-03-01T09:00:00.000252Z","due":"2027-03-01T11:00:00.000252Z","minutes":100}},`
  + `{"grams":3350,"at":"2027-03-01T11:01:00.000252Z","timer":{"pace":"real",`
  + `"started":"2027-03-01T11:00:00.000252Z","due":"2027-03-01T11:01:00.000252Z","minutes":1}},`
  + `{"grams":2900,"at":"2027-03-01T11:02:00.000252Z","timer":{"pace":"real",`
  + `"started":"2027-03-01T11:01:00.000252Z","due":"2027-03-01T11:02:00.000252Z","minutes":1}}],`
  + `"stockpot":{"grams":0,"pence_per_kilo":0}},`
  + `"terms":{"portion":200,"sides":0,"margin":68,"vat":20}}],"last_id":1}`

test "a book from the first version shows its true wait" {
  tab = begin_topside()
  tab.store(:unsent, "book", first_book)
  tab.reload()
  expect_wait_written(tab, :roast, "2~hr in all, on a timer of 1~hr 40~min")
}

// This was saved before timers kept their presses. Its roast was set for 90 minutes, and 10 added.
const book_before_presses =
  `{"entries":[{"id":1,"name":"Topside","begun":"2027-03-01T09:00:00.000252Z",`
    + `"joint":{"paid":6000,"pace":"real","weighings":[`
    + `{"grams":5000,"at":"2027-03-01T09:00:00.000252Z"},`
    + `{"grams":4400,"at":"2027-03-01T09:00:00.000252Z"}],`
    + `"stockpot":{"grams":500,"pence_per_kilo":300},"timer":{"pace":"real",`
    + `"started":"2027-03-01T09:00:00.000252Z","due":"2027-03-01T10:40:00.000252Z","minutes":100}},`
    + `"terms":{"portion":200,"sides":0,"margin":68,"vat":20}},`
    + `{"id":2,"name":"Sunday sirloin","begun":"2027-03-01T09:00:05.000252Z",`
    + `"joint":{"paid":6240,"pace":"practice","weighings":[],`
    + `"stockpot":{"grams":0,"pence_per_kilo":0}},`
    + `"terms":{"portion":160,"sides":120,"margin":68,"vat":20}}],"last_id":2}`

test "a book from before presses opens whole, with nothing to take off until minutes are added" {
  tab = begin_topside()
  wait(10s)
  tab.store(:unsent, "book", book_before_presses)
  tab.reload()
  expect tab.texts(css(".ribbon")) == ["Sunday sirloin (practice) Weigh"]
  expect tab.texts(css(".rung s, .ticket strong")) == ["£2.40", "£2.66"]
  expect tab.texts(css(".money dd")) == ["£58.50", "£1.50", "£60.00"]
  expect countdown(tab) == "1:39:50 left of 1 hr 40 min"
    and not tab.is_visible("Take 10 minutes off")
  tab.click("Add 10 minutes")
  tab.click("Take 10 minutes off")
  expect countdown(tab) == "1:39:50 left of 1 hr 40 min"
    and not tab.is_visible("Take 10 minutes off")
}

// The last page before carvings saved this.
const book_before_carvings =
  `{"entries":[{"id":1,"name":"Topside","begun":"2027-03-01T09:00:00.000252Z",`
    + `"joint":{"paid":6000,"pace":"real","weighings":[`
    + `{"grams":5000,"at":"2027-03-01T09:00:00.000252Z"},`
    + `{"grams":4500,"at":"2027-03-01T09:00:00.000252Z"},`
    + `{"grams":3500,"at":"2027-03-01T09:01:00.000252Z","timer":{"pace":"real","started":`
    + `"2027-03-01T09:00:00.000252Z","due":"2027-03-01T09:01:00.000252Z","minutes":1,"extensions":[]}},`
    + `{"grams":3400,"at":"2027-03-01T09:02:00.000252Z","timer":{"pace":"real","started":`
    + `"2027-03-01T09:01:00.000252Z","due":"2027-03-01T09:02:00.000252Z","minutes":1,"extensions":[]}},`
    + `{"grams":3000,"at":"2027-03-01T09:03:00.000252Z","timer":{"pace":"real","started":`
    + `"2027-03-01T09:02:00.000252Z","due":"2027-03-01T09:03:00.000252Z","minutes":1,"extensions":[]}}],`
    + `"stockpot":{"grams":0,"pence_per_kilo":0}},"terms":{"portion":160,"sides":0,"margin":68,"vat":20}},`
    + `{"id":2,"name":"Sirloin","begun":"2027-03-01T09:03:00.000252Z",`
    + `"joint":{"paid":6000,"pace":"real","weighings":[`
    + `{"grams":5000,"at":"2027-03-01T09:03:00.000252Z"},`
    + `{"grams":4500,"at":"2027-03-01T09:03:00.000252Z"},`
    + `{"grams":3500,"at":"2027-03-01T09:04:00.000252Z","timer":{"pace":"real","started":`
    + `"2027-03-01T09:03:00.000252Z","due":"2027-03-01T09:04:00.000252Z","minutes":1,"extensions":[]}},`
    + `{"grams":3400,"at":"2027-03-01T09:05:00.000252Z","timer":{"pace":"real","started":`
    + `"2027-03-01T09:04:00.000252Z","due":"2027-03-01T09:05:00.000252Z","minutes":1,"extensions":[]}}],`
    + `"stockpot":{"grams":0,"pence_per_kilo":0},"timer":{"pace":"real","started":`
    + `"2027-03-01T09:05:00.000252Z","due":"2027-03-01T12:05:00.000252Z","minutes":180,"extensions":[]}},`
    + `"terms":{"portion":160,"sides":0,"margin":68,"vat":20}}],"last_id":2}`

test "a book from before carvings keeps its figures and its bell, and can be carved" {
  first = open_tab("/")
  first.store(:unsent, "book", book_before_carvings)
  tab = come_back_after(first, 65m)
  expect tab.texts(css(".digits")) == ["2:00:00"]
  serve(tab, 6, "0.960")
  tab.reload()
  expect listed_carvings(tab) == ["6 plates, 960 g"] and tab.texts(css(".digits")) == ["2:00:00"]

  tab.click("Title page")
  expect tab.texts(css("tbody tr:last-child td"))[2..7]
    == ["Final", "60%", "3 plates", "£3.34 for 160 g", "£12.53"]
  tab.click(role(:button, "Topside"))
  expect sheet_rows(tab)[4..] == ["Held | 3.000 kg | 400 g | 60% | 18 | £3.34"]
  expect tab.count(css(".totals, .service")) == 0
}

// The page saved this before it had trays.
const book_before_trays =
  `{"entries":[{"id":1,"name":"Sirloin","begun":"2027-03-01T09:00:00.000252Z",`
    + `"joint":{"paid":6000,"pace":"real","weighings":[`
    + `{"grams":5000,"at":"2027-03-01T09:00:00.000252Z"},`
    + `{"grams":4500,"at":"2027-03-01T09:00:00.000252Z"},`
    + `{"grams":3500,"at":"2027-03-01T09:01:00.000252Z","timer":{"pace":"real","started":`
    + `"2027-03-01T09:00:00.000252Z","due":"2027-03-01T09:01:00.000252Z","minutes":1,"extensions":[]}},`
    + `{"grams":3400,"at":"2027-03-01T09:02:00.000252Z","timer":{"pace":"real","started":`
    + `"2027-03-01T09:01:00.000252Z","due":"2027-03-01T09:02:00.000252Z","minutes":1,"extensions":[]}},`
    + `{"grams":3000,"at":"2027-03-01T09:03:00.000252Z","timer":{"pace":"real","started":`
    + `"2027-03-01T09:02:00.000252Z","due":"2027-03-01T09:03:00.000252Z","minutes":1,"extensions":[]}}],`
    + `"stockpot":{"grams":0,"pence_per_kilo":0},"carvings":[],"last_carving_id":0},`
    + `"terms":{"portion":160,"sides":0,"margin":68,"vat":20}}],"last_id":1}`

test "a book from before trays opens with none, and giving it one changes no figure" {
  tab = open_tab("/")
  tab.store(:unsent, "book", book_before_trays)
  tab.reload()
  tab.click(role(:button, "Sirloin"))
  expect sheet_rows(tab).last() == "Held | 3.000 kg | 400 g | 60% | 18 | £3.34"
  expect tab.texts(css(".dish strong")) == ["£12.53"]
  before = tab.texts(css(".book, .loose-sheet"))

  tab.click("Invoice")
  expect tab.value("Tray") == ""
  correct_invoice(tab, tray: "0.800")
  expect tab.is_visible("Corrected.")
  tab.click("Costing")
  expect tab.texts(css(".book, .loose-sheet")) == before
}

test "an invoice that was half filled before there were trays is kept" {
  tab = open_tab("/")
  tab.store(:session, "new-invoice", `{"name":"Rib","paid":"120","portion":"180"}`)
  tab.reload()
  expect ["The joint", "Invoice price", "Tray"].map(it => tab.value(it)) == ["Rib", "120", ""]
}

test "a stage and a carving that were half filled are found under the keys that they had" {
  tab = open_tab("/")
  tab.store(:unsent, "book", book_before_carvings)
  tab.store(
    :session,
    "draft/2/2027-03-01T09:03:00.000252Z/4",
    `{"weight":"2.5","is_in_tray":false,"kept":"","worth":"","minutes":"180"}`,
  )
  tab.store(
    :session,
    "carving/2/2027-03-01T09:03:00.000252Z",
    `{"is_waste":true,"plates":"","weight":"0.2"}`,
  )
  tab.reload()
  tab.click(css(".ribbon"))
  expect tab.value("Weight at the end of service") == "2.5"
  expect tab.value("Weight of the waste") == "0.2"
}
