// A correction that isn't sent doesn't look done, and isn't dropped without a word.
import test_tabs { BrowserTab, css }
import ./device { Device }
import ./steps { QuietDevice, enter, finished_sirloin }

with test_tabs, Device = QuietDevice {}

const not_yet = "This isn’t corrected yet."

fn says_not_yet(tab: BrowserTab) -> Bool { tab.is_visible(css("footer *", text: not_yet)) }
fn says_dropped(tab: BrowserTab) -> Bool { tab.is_visible(css(".toast", showing: "was dropped")) }
fn price(tab: BrowserTab) -> Text { tab.texts(css(".dish strong")).join("") }

test "a tick that isn't sent is marked, and she's told when it's dropped" {
  tab = finished_sirloin()
  tab.click("Invoice")
  enter(tab, "Tray", "0.800")
  tab.click("Hold")
  for is_ticked in [true, false, true] {
    tab.click("In its tray")
    expect says_not_yet(tab) == is_ticked and not says_dropped(tab)
  }

  tab.click(css(".ribbon", showing: "Back to your place"))
  expect tab.has_text(css(".toasts"), "Your correction on the Hold page was dropped")
  expect price(tab) == "£12.53"

  for target in ["Hold", "In its tray", "Correct it"] { tab.click(target) }
  expect not says_not_yet(tab) and not says_dropped(tab)
  tab.click("Costing")
  expect price(tab) == "£17.33" and not says_dropped(tab)
}

test "an invoice price that isn't sent is marked, and she's told when it's dropped" {
  is_sent = each(false, true)
  tab = finished_sirloin()
  tab.click("Invoice")
  tab.type("Invoice price", "70.00")
  expect says_not_yet(tab)
  if is_sent { tab.click("Correct it") }
  expect says_not_yet(tab) == not is_sent
  tab.click("Costing")
  expect (price(tab), says_dropped(tab))
    == if is_sent { ("£14.59", false) } else { ("£12.53", true) }
}
