import test_tabs { css, wait }
import ../device { Device }
import ../steps { QuietDevice, chapter, start_timer, trimmed_topside }

with test_tabs, Device = QuietDevice {}

test "a timer stays in sight on another page, and leads back to its own" {
  tab = trimmed_topside()
  expect tab.title() == "The Roast Yield Test" and tab.count(css(".ribbon")) == 0
  start_timer(tab, 1)
  tab.click(each("Trim", "Title page"))
  wait(20s)
  expect tab.texts(css(".ribbon span")) == ["Roast: 0:00:40"]
  expect tab.title() == "Roast: 0:00:40 · The Roast Yield Test"
  wait(40s)
  expect tab.texts(css(".ribbon.due span")) == ["Roast: time’s up"]
  tab.click(css(".ribbon"))
  expect chapter(tab) == "Into the oven"
}

test "with two joints on the go, the title has the sooner bell" {
  start_timer(trimmed_topside(), 20)
  tab = trimmed_topside()
  start_timer(tab, 90)
  expect tab.title() == "Roast: 0:20:00 · The Roast Yield Test"
  expect tab.texts(css(".ribbon")) == ["Topside Roast: 0:20:00"]
}
