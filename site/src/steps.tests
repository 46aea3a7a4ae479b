// The steps that the page tests share. They enter the same joint as rules/samples.tests.
import test_tabs { BrowserTab, css, open_tab, wait }
import ./device { Device }

// The real device needs Chromium, where a test takes far longer.
pub data QuietDevice {}

pub QuietDevice is Device {
  fn allow_sound(self) {}
  fn can_ring(self) -> Bool { true }
  fn ring(self) {}
  fn keep_awake(self, _is_wanted: Bool) {}
}

pub fn begin_topside() -> BrowserTab {
  tab = open_tab("/")
  tab.type("The joint", "Topside")
  tab.type("Invoice price", "60")
  tab.type("One portion", "200")
  tab.click("Begin the test")
  tab
}

pub fn write_weight(tab: BrowserTab, kilos: Str) {
  tab.type(css("#weight"), kilos)
  tab.click("Write it down")
}

pub fn trimmed_topside() -> BrowserTab {
  tab = begin_topside()
  write_weight(tab, "5")
  tab.type("For the stockpot", "0.5")
  tab.type("Their worth", "3")
  write_weight(tab, "4.4")
  tab
}

pub fn trimmed_practice_joint() -> BrowserTab {
  tab = open_tab("/")
  tab.click("Try the practice joint")
  for kilos in ["5", "4.4"] { write_weight(tab, kilos) }
  tab
}

pub fn start_timer(tab: BrowserTab, minutes: Int) {
  tab.type("Set the timer for", "{minutes}")
  tab.click("Start the timer")
}

pub fn wait_and_weigh(tab: BrowserTab, kilos: Str) {
  start_timer(tab, 1)
  wait(1m)
  write_weight(tab, kilos)
}

pub fn finished_topside() -> BrowserTab {
  tab = trimmed_topside()
  for kilos in ["3.5", "3.35", "2.9"] { wait_and_weigh(tab, kilos) }
  tab
}

// The page is closed meanwhile, since hours of its countdown would make a test slow.
pub fn come_back_after(tab: BrowserTab, length: Duration) -> BrowserTab {
  tab.close()
  wait(length)
  reopened = open_tab("/")
  reopened.click(css(".ribbon"))
  reopened
}

pub fn enter(tab: BrowserTab, label: Str, text: Str) {
  tab.type(label, text)
  tab.press("enter")
}

pub fn chapter(tab: BrowserTab) -> Text { tab.texts(css(".chapter")).join(", ") }
