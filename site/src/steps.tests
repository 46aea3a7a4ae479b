// The steps that the page tests share, and the three joints that they start from:
// - The topside is `joint_after` in rules/samples.tests, with its stockpot, at 200 g a portion.
// - The sirloin has no stockpot, and is at 160 g a portion.
// - The practice joint is the page's own, but is given the topside's first two weights.
import test_tabs { BrowserTab, css, open_tab, wait }
import ./device { Device }
import ./pages/recipe
import ./rules/joint { Stage }
import ./rules/samples { tied }

// The real device needs Chromium, where a test takes far longer.
pub data QuietDevice {}

pub QuietDevice is Device {
  fn allow_sound(self) {}
  fn can_ring(self) -> Bool { true }
  fn ring(self) {}
  fn keep_awake(self, _is_wanted: Bool) {}
}

pub fn begin_topside() -> BrowserTab {
  tab = open_tab("/")
  tab.type("The joint", "Topside")
  tab.type("Invoice price", "60")
  tab.type("One portion", "200")
  tab.click("Begin the test")
  tab
}

pub fn write_weight(tab: BrowserTab, kilos: Str) {
  tab.type(css("#weight"), kilos)
  tab.click("Write it down")
}

pub fn trimmed_topside() -> BrowserTab {
  tab = begin_topside()
  write_weight(tab, "5")
  tab.type("For the stockpot", "0.5")
  tab.type("Their worth", "3")
  write_weight(tab, "4.4")
  tab
}

pub fn trimmed_practice_joint() -> BrowserTab {
  tab = open_tab("/")
  tab.click("Try the practice joint")
  for kilos in ["5", "4.4"] { write_weight(tab, kilos) }
  tab
}

// Only the fields that are given are typed in. This ends on the invoice.
pub fn correct_invoice(tab: BrowserTab, name: Str? = none, price: Str? = none, tray: Str? = none) {
  tab.click("Invoice")
  if name is some(text) { tab.type("The joint", text) }
  if price is some(text) { tab.type("Invoice price", text) }
  if tray is some(text) { tab.type("Tray", text) }
  tab.click("Correct it")
}

pub fn start_timer(tab: BrowserTab, minutes: Int) {
  tab.type("Set the timer for", "{minutes}")
  tab.click("Start the timer")
}

pub fn wait_and_weigh(tab: BrowserTab, kilos: Str) {
  start_timer(tab, 1)
  wait(1m)
  write_weight(tab, kilos)
}

pub fn finished_topside() -> BrowserTab {
  tab = trimmed_topside()
  for kilos in ["3.5", "3.35", "2.9"] { wait_and_weigh(tab, kilos) }
  tab
}

// So far it gives 21 plates at £2.86.
pub fn rested_sirloin() -> BrowserTab {
  tab = open_tab("/")
  tab.type("The joint", "Sirloin")
  tab.type("Invoice price", "60.00")
  tab.click("Begin the test")
  for kilos in ["5.000", "4.500"] { write_weight(tab, kilos) }
  for kilos in ["3.500", "3.400"] { wait_and_weigh(tab, kilos) }
  tab
}

// Its menu price is £12.53.
pub fn finished_sirloin() -> BrowserTab {
  tab = rested_sirloin()
  wait_and_weigh(tab, "3.000")
  tab
}

pub fn serve(tab: BrowserTab, plates: Int, kilos: Str) {
  tab.click("Served")
  tab.type("Plates", "{plates}")
  tab.type("Their meat, in all", kilos)
  tab.click("Add the carving")
}

pub fn waste(tab: BrowserTab, kilos: Str) {
  tab.click("Waste")
  tab.type("Weight of the waste", kilos)
  tab.click("Add the carving")
}

// The newest comes first.
pub fn listed_carvings(tab: BrowserTab) -> List<Text> {
  tab.texts(css(".carvings td:nth-child(-n + 2)")).chunks(2).map(cells => cells.join(", "))
}

// `listed` is as `listed_carvings` gives it.
pub fn open_carving(tab: BrowserTab, listed: Str) {
  row = listed_carvings(tab).find(listed) else panic("no such carving is listed")
  tab.click(css(".carvings tbody tr:nth-child({row + 1}) button"))
}

pub fn strike_out(tab: BrowserTab, listed: Str) {
  open_carving(tab, listed)
  tab.click("Strike it out")
}

// Each row of the yield sheet, without its wait.
pub fn sheet_rows(tab: BrowserTab) -> List<Text> {
  tab.texts(css(".loose-sheet td:not(:nth-child(2))")).chunks(6).map(cells => cells.join(" | "))
}

// The page is closed meanwhile, since hours of its countdown would make a test slow.
pub fn come_back_after(tab: BrowserTab, length: Duration) -> BrowserTab {
  tab.close()
  wait(length)
  reopened = open_tab("/")
  reopened.click(css(".ribbon"))
  reopened
}

pub fn enter(tab: BrowserTab, label: Str, text: Str) {
  tab.type(label, text)
  tab.press("enter")
}

pub fn chapter(tab: BrowserTab) -> Text { tab.texts(css(".chapter")).join(", ") }
pub fn menu_price(tab: BrowserTab) -> Text { tab.texts(css(".dish strong")).join("") }
pub fn countdown(tab: BrowserTab) -> Text { tab.texts(css(".digits, .state")).join(" ") }

// The wait is on its own page and on the sheet. This ends on the costing.
pub fn expect_wait_written(tab: BrowserTab, stage: Stage, words: Str) {
  tab.click(recipe.title(stage))
  expect tab.has_text(css(".left .jotting"), "The wait was {tied(words)}.")
  tab.click("Costing")
  expect tab.texts(css("tbody td:nth-child(2)"))[Int(stage)] == words.replace("~", " ")
}
