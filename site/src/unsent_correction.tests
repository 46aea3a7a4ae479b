// A correction that isn't sent doesn't look done, and isn't dropped without a word.
import test_tabs { BrowserTab, css, open_tab, role }
import ./device { Device }
import ./steps {
  QuietDevice, begin_topside, enter, finished_sirloin, finished_topside, menu_price, rested_sirloin,
  start_timer,
}

with test_tabs, Device = QuietDevice {}

const not_yet = "This isn’t corrected yet."

fn says_not_yet(tab: BrowserTab) -> Bool { tab.is_visible(css("footer *", text: not_yet)) }
fn says_dropped(tab: BrowserTab) -> Bool { tab.is_visible(css(".toast", showing: "was dropped")) }

test "a tick that isn't sent is marked, and she's told when it's dropped" {
  tab = finished_sirloin()
  tab.click("Invoice")
  enter(tab, "Tray", "0.800")
  tab.click("Hold")
  for is_ticked in [true, false, true] {
    tab.click("In its tray")
    expect says_not_yet(tab) == is_ticked and not says_dropped(tab)
  }

  tab.click(css(".ribbon", showing: "Back to your place"))
  expect tab.has_text(css(".toasts"), "Your correction on the Hold page was dropped")
  expect menu_price(tab) == "£12.53"

  for target in ["Hold", "In its tray", "Correct it"] { tab.click(target) }
  expect not says_not_yet(tab) and not says_dropped(tab)
  tab.click("Costing")
  expect menu_price(tab) == "£17.33" and not says_dropped(tab)
}

test "an invoice price that isn't sent is marked, and she's told when it's dropped" {
  is_sent = each(false, true)
  tab = finished_sirloin()
  tab.click("Invoice")
  tab.type("Invoice price", "70.00")
  expect says_not_yet(tab)
  if is_sent { tab.click("Correct it") }
  expect says_not_yet(tab) == not is_sent
  tab.click("Costing")
  expect (menu_price(tab), says_dropped(tab))
    == if is_sent { ("£14.59", false) } else { ("£12.53", true) }
}

// The topside has a stockpot and a tray, and the practice joint is under way beside it.
fn topside_with_everything() -> BrowserTab {
  open_tab("/").click("Try the practice joint")
  tab = finished_topside()
  tab.click("Invoice")
  enter(tab, "Tray", "0.100")
  tab
}

// The fields are found on the page, so one that's added later is tried too.
test "any field that differs from what's written is marked, however she then leaves its page" {
  set_time_limit(120s)
  leaf = each("Invoice", "Weigh", "Trim", "Roast", "Rest", "Hold")
  tab = topside_with_everything()
  book = tab.stored(:unsent, "book")
  tab.click(leaf)
  labels = tab.texts(css("form:has(.primary) label"))
  expect labels.size >= 2

  for label in labels {
    for way_out in ["Costing", "Title page", css(".left .ribbon"), css(".ribbons .ribbon")] {
      for is_put_back in [false, true] {
        expect not says_not_yet(tab)
        written = if label == "In its tray" { "" } else { tab.value(label) }
        change(tab, label, "9{written}")
        expect says_not_yet(tab)
        if is_put_back { change(tab, label, written) }
        expect says_not_yet(tab) == not is_put_back

        tab.click(way_out)
        expect says_dropped(tab) == not is_put_back and tab.stored(:unsent, "book") == book
        if tab.is_visible(css(".practice-mark")) { tab.click("Title page") }
        if not tab.is_visible("Title page") { tab.click(role(:button, "Topside")) }
        tab.click(leaf)
      }
    }
  }
}

fn change(tab: BrowserTab, label: Str, text: Str) {
  if label == "In its tray" { tab.click(label) } else { tab.type(label, text) }
}

test "the same figure in other words doesn't differ, and a refused or unreadable one does" {
  tab = topside_with_everything()
  for (leaf, label, typed, differs) in [
    ("Invoice", "Invoice price", "£60", false),
    ("Invoice", "The joint", " Topside ", false),
    ("Trim", "Weight once trimmed", "4400 g", false),
    ("Trim", "Their worth", "3", false),
    ("Trim", "Their worth", "", true),
    ("Rest", "Weight once rested", "3.501", true),
    ("Invoice", "Invoice price", "6", true),
  ] {
    tab.click(leaf)
    tab.type(label, typed)
    expect says_not_yet(tab) == differs
    tab.click("Correct it")
    expect says_not_yet(tab) == differs
    tab.click("Costing")
    expect says_dropped(tab) == differs
  }
}

test "a half-filled stage, a new carving and another tab's correction aren't unsent corrections" {
  tab = rested_sirloin()
  start_timer(tab, 1)
  for label in ["Plates", "Weight at the end of service"] { tab.type(label, "2") }
  expect not says_not_yet(tab)

  other = open_tab("/")
  other.click(css(".ribbon"))
  for (leaf, label) in [("Rest", "Weight once rested"), ("Invoice", "Invoice price")] {
    for either in [tab, other] { either.click(leaf) }
    enter(other, label, "3.30")
    expect not says_not_yet(tab) and not says_dropped(tab)
  }

  tab.click("Hold")
  expect not says_dropped(tab)
}

test "on a phone, the button has the form's whole width until the reminder comes beside it" {
  set_time_limit(120s)
  tab = begin_topside()
  tab.resize(320, 844)
  tab.click("Invoice")
  expect tab.bounding_box("Correct it").width == tab.bounding_box(css("form")).width
  tab.type("Invoice price", "70")
  expect says_not_yet(tab) and not tab.overflows_horizontally(css("html"))
}
