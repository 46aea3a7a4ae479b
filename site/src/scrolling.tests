// Scrolling changes nothing, wherever it starts.
import test_tabs { BrowserTab, css, open_blank_tab, role }
import ./device { Device }
import ./steps { QuietDevice, finished_sirloin }

with test_tabs, Device = QuietDevice {}

// Opens the other tab's sirloin on a touch screen.
fn on_touch_screen(other: BrowserTab, width: Int) -> BrowserTab {
  tab = open_blank_tab(browser: "touch")
  tab.add_touch_screen()
  tab.resize(width, 844)
  tab.visit("/")
  tab.store(:unsent, "book", other.stored(:unsent, "book"))
  other.close()
  tab.click(role(:button, "Sirloin"))
  tab
}

// `across` is how far along the target the finger starts, from 0 to 1.
fn swipe_up(tab: BrowserTab, target: Str, across: F64) {
  box = tab.bounding_box(target)
  (x, y) = (2.0 + (box.width - 4.0) * across, box.height / 2.0)
  tab.finger_down(target, x, y)
  tab.finger_move(target, x, y - 300.0)
  tab.finger_up()
}

fn scrolled(tab: BrowserTab) -> F64 { -tab.bounding_box(css("main")).y }

test "a swipe that starts on the margin scrolls the page, and the price stays" {
  set_time_limit(120s)
  tab = on_touch_screen(finished_sirloin(), each(320, 390, 768))
  for across in [0.5, 0.0, 1.0, 68.0 / 95.0] {
    tab.reload()
    tab.hover("Target margin")
    before = scrolled(tab)
    swipe_up(tab, "Target margin", across)
    expect scrolled(tab) > before + 100.0
    expect tab.value("Target margin") == "68"
  }

  tab.reload()
  tab.click("Title page")
  expect tab.has_text(css("tbody"), "£12.53")
}
