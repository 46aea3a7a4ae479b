// Scrolling changes nothing, wherever it starts.
import test_tabs { BrowserTab, css, open_blank_tab, role }
import ./device { Device }
import ./steps { QuietDevice, enter, finished_sirloin, rested_sirloin, serve, wait_and_weigh }

with test_tabs, Device = QuietDevice {}

// Opens the other tab's sirloin on a touch screen.
fn on_touch_screen(other: BrowserTab, width: Int) -> BrowserTab {
  tab = open_blank_tab(browser: "touch")
  tab.add_touch_screen()
  tab.resize(width, 844)
  tab.visit("/")
  tab.store(:unsent, "book", other.stored(:unsent, "book"))
  other.close()
  tab.click(role(:button, "Sirloin"))
  tab
}

// `across` is how far along the target the finger starts, from 0 to 1.
fn swipe_up(tab: BrowserTab, target: Str, across: F64) {
  box = tab.bounding_box(target)
  (x, y) = (2.0 + (box.width - 4.0) * across, box.height / 2.0)
  tab.finger_down(target, x, y)
  tab.finger_move(target, x, y - 300.0)
  tab.finger_up()
}

fn scrolled(tab: BrowserTab) -> F64 { -tab.bounding_box(css("main")).y }

test "a swipe that starts on the margin scrolls the page, and the price stays" {
  set_time_limit(120s)
  tab = on_touch_screen(finished_sirloin(), each(320, 390, 768))
  for across in [0.5, 0.0, 1.0, 68.0 / 95.0] {
    // This brings the margin low on the screen, which leaves room for the swipe.
    tab.hover("Target margin")
    tab.scroll_by("Target margin", 0.0, tab.bounding_box("Target margin").y - 700.0)
    before = scrolled(tab)
    swipe_up(tab, "Target margin", across)
    expect scrolled(tab) > before + 100.0
    expect tab.value("Target margin") == "68"
  }

  tab.reload()
  tab.click("Title page")
  expect tab.has_text(css("tbody"), "£12.53")
  tab.click(role(:button, "Sirloin"))
  for _ in 0..2 { tab.tap("Raise the margin") }
  expect tab.texts(css(".dish strong")) == ["£13.36"]
}

test "scrolling by the wheel or the keys leaves the price alone, with the focus on any term" {
  set_time_limit(120s)
  tab = finished_sirloin()
  before = (tab.stored(:unsent, "book"), tab.screen())
  labels = tab.texts(css(".left label"))
  expect labels.has("Target margin")
  for label in labels {
    for key in ["down", "pagedown"] { tab.press_in(label, key) }
    tab.scroll_by(label, 0.0, 100.0)
    expect (tab.stored(:unsent, "book"), tab.screen()) == before
  }
}

// The controls are found on the page, so one that's added later is tried too.
test "no swipe, from any control on any kind of page, changes what's saved or shown" {
  set_time_limit(240s)
  other = rested_sirloin()
  serve(other, 2, "0.300")
  wait_and_weigh(other, "3.000")
  other.click("Invoice")
  enter(other, "Tray", "0.800")
  tab = on_touch_screen(other, 390)

  for leaf in ["Costing", "Invoice", "Trim", "Hold", "Title page"] {
    tab.click(leaf)
    before = (tab.stored(:unsent, "book"), tab.screen())
    page = tab.bounding_box(css("main"))
    for box in tab.bounding_boxes(css("input, select, textarea, button, [role=slider]")) {
      (x, y) = (box.x - page.x + box.width * 0.3, box.y - page.y + box.height / 2.0)
      tab.hover(css("main"))
      tab.scroll_by(css("main"), 0.0, y - scrolled(tab) - 500.0)

      // The finger goes whichever way has room.
      tab.finger_down(css("main"), x, y)
      tab.finger_move(css("main"), x, if y > 400.0 { y - 100.0 } else { y + 100.0 })
      tab.finger_up()
      expect (tab.stored(:unsent, "book"), tab.screen()) == before
    }
  }
}
