import test_tabs { BrowserTab, css, wait }
import ../device { Device }
import ../rules/samples { tied }
import ../steps {
  QuietDevice, rested_sirloin, serve, waste, wait_and_weigh, begin_topside, finished_topside,
  start_timer, trimmed_topside, write_weight,
}

with test_tabs, Device = QuietDevice {}

test "the joint shrinks by its weight, and the cost climbs beside it" {
  tab = finished_topside()
  expect tab.texts(css(".rung"))
    == ["Delivered £2.40", "Trimmed £2.66", "Roasted £3.45", "Rested £3.66"]
  expect tab.texts(css(".ticket > *")) == ["A 200 g portion", "£4.18", "Held"]
  expect tab.is_visible(tied("The cupboard took 450~g. That leaves 2.900~kg, or 58%."))

  // These are the square roots of 58% and 67%.
  style = tab.attribute(css(".joint"), "style") else ""
  expect style.contains("--size: 0.762") and style.contains("--size-before: 0.819")
}

test "there's no cost before the first weighing, or for less than a portion" {
  tab = begin_topside()
  expect tab.texts(css(".ticket strong")) == ["£ ?"]
  write_weight(tab, "0.199")
  expect tab.texts(css(".ticket strong")) == ["—"]
  expect tab.is_visible(tied("At 199~g, it looks like 0~plates."))
}

test "the joint browns as the roast's timer runs" {
  tab = trimmed_topside()
  start_timer(tab, 2)
  wait(30s)
  expect (tab.attribute(css("figure svg"), "style") else "").contains("--browning: 25%")
}

fn expect_drawn(tab: BrowserTab, size: Str, label: Str, caption: Str) {
  expect (tab.attribute(css(".joint"), "style") else "").contains("--size: {size};")
  expect tab.attribute(css("figure svg"), "aria-label") == tied("What’s left of the joint, {label}")
  expect tab.texts(css("figcaption")) == [caption]
}

// The sizes are the square roots of 49%, 36% and 25%.
test "the joint shrinks with each carving, and doesn't grow back at the last weighing" {
  tab = rested_sirloin()
  rested = "Resting took 100 g. That leaves 3.400 kg, or 68%."
  serve(tab, 6, "0.950")
  expect_drawn(tab, "0.7", "2.450~kg at most", "{rested} You’ve carved 950 g since.")
  waste(tab, "0.650")
  expect_drawn(tab, "0.6", "1.800~kg at most", "{rested} You’ve carved 1.600 kg since.")
  wait_and_weigh(tab, "1.250")
  carved = "Carving took 650 g. That leaves 2.200 kg, or 44%. Of that, 950 g was served."
  expect_drawn(tab, "0.5", "1.250~kg", carved)
  expect (tab.attribute(css(".joint"), "style") else "").contains("--size-before: 0.6")
}
