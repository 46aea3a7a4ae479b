import test_tabs { BrowserTab, css, open_tab, wait }
import ../device { Device }
import ../steps { QuietDevice, start_timer, write_weight }

with test_tabs, Device = QuietDevice {}

test "a joint with no name is a joint of beef, so emptying that name corrects nothing" {
  tab = open_tab("/")
  tab.type("The joint", "   ")
  tab.type("Invoice price", "60.00")
  tab.click("Begin the test")
  expect tab.texts(css("h1")) == ["Joint of beef"]
  tab.click("Invoice")
  tab.type("The joint", "")
  expect not tab.is_visible("This isn’t corrected yet.")
  tab.type("The joint", "Rib")
  tab.click("Correct it")
  tab.type("The joint", "")
  expect tab.is_visible("This isn’t corrected yet.") and tab.texts(css("h1")) == ["Rib"]
  tab.click("Correct it")
  expect tab.texts(css("h1")) == ["Joint of beef"]
}

fn queries_after(tab: BrowserTab, label: Str, text: Str) -> List<Text> {
  tab.type(label, text)
  tab.click("Correct it")
  tab.texts(css(".query"))
}

test "the invoice has one query at a time, and only an unreadable field takes the focus" {
  tab = open_tab("/")
  tab.type("Invoice price", "60.00")
  tab.type("Tray", "0.800")
  tab.click("Begin the test")
  for kilos in ["5.000", "4.500"] { write_weight(tab, kilos) }
  start_timer(tab, 1)
  wait(1m)
  tab.click("In its tray")
  write_weight(tab, "4.300")
  tab.click("Invoice")

  about_tray =
    "The scale showed only 4.300 kg on the Roast page, tray and all. Nothing has been changed."
  expect queries_after(tab, "Tray", "4.300") == [about_tray]
  expect tab.is_visible(css(".field:has(#tray) .query")) and tab.is_focused("Correct it")
  expect queries_after(tab, "Invoice price", "sixty")
    == ["Write the price in pounds, such as 64.50, up to 10000."]
  expect tab.is_focused("Invoice price")
  expect queries_after(tab, "Invoice price", "60") == [about_tray]
  expect queries_after(tab, "Tray", "0.800") == []
}
