import test_tabs { BrowserTab, css, open_tab, role }
import ../device { Device }
import ../rules/samples { tied }
import ../steps {
  QuietDevice, come_back_after, listed_carvings, open_carving, strike_out, rested_sirloin, serve,
  sheet_rows, start_timer, wait_and_weigh, waste, write_weight,
}

with test_tabs, Device = QuietDevice {}

// `field` is the id of the field that's queried.
fn expect_query(tab: BrowserTab, field: Str, words: Str) {
  expect tab.has_text(css(".field:has(#{field}) .query"), tied(words))
  expect tab.is_focused(css("#{field}")) and tab.count(css("dialog")) == 0
}

test "carvings are listed with the most that's left, and the costs wait for the last weighing" {
  tab = rested_sirloin()
  expect tab.texts(css(".left-over")) == ["At most 3.400 kg is left."]
  serve(tab, 6, "1.020")
  serve(tab, 9, "1.530")
  expect listed_carvings(tab) == ["9 plates, 1.530 kg", "6 plates, 1.020 kg"]
  expect tab.texts(css(".left-over")) == ["At most 850 g is left."]
  expect tab.texts(css(".ticket > *")) == ["A 160 g portion", "£2.86", "Rested"]

  wait_and_weigh(tab, "0.650")
  expect sheet_rows(tab)[4..] == ["Held | 3.200 kg | 200 g | 64% | 20 | £3.00"]
  expect tab.texts(css(".headline strong")) == ["1 plate"]
  expect tab.has_text(css(".finding"), tied("It took 200~g, and put £0.14 on every portion."))
  expect tab.texts(css(".dish > *")) == ["Menu price", "£11.25"]
  tab.click("Hold")
  expect tab.texts(css(".left-over")) == ["650 g was left."]
}

test "what doesn't fit is refused with the weight that would, and the bell doesn't move" {
  var tab = rested_sirloin()
  start_timer(tab, 180)
  saved = tab.stored(:unsent, "book")
  serve(tab, 6, "0.299")
  expect_query(tab, "new-weight", "from 50~g to 1000~g of meat. The least that fits is 300~g.")
  serve(tab, 1, "1.001")
  expect_query(tab, "new-weight", "from 50~g to 1000~g of meat. The most that fits is 1.000~kg.")
  serve(tab, 0, "0.160")
  expect_query(tab, "new-plates", "Write how many plates")
  waste(tab, "0")
  expect_query(tab, "new-weight", "above 0")
  waste(tab, "3.400")
  expect_query(tab, "new-weight", "either served or left. The most that fits is 3.399~kg.")
  tab.type("Weight of the waste", "")
  write_weight(tab, "0")
  expect_query(tab, "weight", "either served or left. The least that fits is 1~g.")
  expect tab.stored(:unsent, "book") == saved

  serve(tab, 18, "3.000")
  waste(tab, "0.401")
  expect_query(tab, "new-weight", "more than the rested weight. The most that fits is 400~g.")
  tab.type("Weight of the waste", "")
  write_weight(tab, "0.401")
  expect_query(tab, "weight", "more than the rested weight. The most that fits is 400~g.")
  serve(tab, 9, "0.450")
  expect_query(tab, "new-weight", "There’s no room for this carving at any weight.")
  expect listed_carvings(tab) == ["18 plates, 3.000 kg"]
  expect tab.texts(css(".digits")) == ["3:00:00"]

  tab = come_back_after(tab, 3h)
  write_weight(tab, "0.400")
  expect sheet_rows(tab)[4..] == ["Held | 3.400 kg | 0 g | 68% | 21 | £2.86"]
  expect tab.is_visible("Menu price") and not tab.screen().contains("Provisional")
}

test "a joint can sell out" {
  tab = rested_sirloin()
  serve(tab, 21, "3.150")
  wait_and_weigh(tab, "0")
  expect sheet_rows(tab)[4..] == ["Held | 3.150 kg | 250 g | 63% | 19 | £3.16"]
  expect tab.texts(css(".headline strong")) == ["2 plates"]
  expect tab.texts(css(".dish strong")) == ["£11.85"]
  tab.click("Hold")
  expect tab.texts(css(".left-over")) == ["Nothing is left."]
}

test "no earlier weighing can be nothing, or has carvings on its page" {
  tab = rested_sirloin()
  tab.click(each("Weigh", "Rest"))
  tab.type(css("#weight"), "0")
  tab.click("Correct it")
  expect tab.has_text(role(:alert), "Write the weight in kilograms")
  expect not tab.is_visible("Add the carving")
}

test "a half-typed carving is kept until it's added, and the form is then ready for plates" {
  tab = rested_sirloin()
  tab.click("Waste")
  tab.type("Weight of the waste", "0.2")
  start_timer(tab, 180)
  tab.reload()
  expect tab.value("Weight of the waste") == "0.2"
  tab.press_in("Weight of the waste", "enter")
  tab.reload()
  expect listed_carvings(tab) == ["Waste, 200 g"]
  expect tab.value("Plates") == "" and tab.value("Their meat, in all") == ""
}

test "the only meat can't be struck out, or changed to waste" {
  tab = rested_sirloin()
  serve(tab, 21, "3.150")
  wait_and_weigh(tab, "0")
  tab.click("Hold")
  saved = tab.stored(:unsent, "book")
  open_carving(tab, "21 plates, 3.150 kg")
  if each(true, false) {
    tab.click("Strike it out")
  } else {
    tab.click(css("dialog button", text: "Waste"))
    tab.click("Correct the carving")
  }

  expect tab.has_text(css("dialog .query"), "Some meat must be either served or left.")
  expect tab.stored(:unsent, "book") == saved
}

test "a correction opens at what's written, and one that isn't sent is dropped" {
  tab = rested_sirloin()
  serve(tab, 6, "1.020")
  waste(tab, "0.100")
  open_carving(tab, "6 plates, 1.020 kg")
  tab.type(css("#old-plates"), "60")
  tab.click("Leave it")
  open_carving(tab, "6 plates, 1.020 kg")
  expect tab.value(css("#old-plates")) == "6" and tab.value(css("#old-weight")) == "1.020"
  tab.type(css("#old-plates"), "7")
  tab.click("Correct the carving")

  open_carving(tab, "Waste, 100 g")
  tab.click(css("dialog button", text: "Served"))
  tab.click("Correct the carving")
  expect tab.has_text(css("dialog .query"), "Write how many plates")
  tab.type(css("#old-plates"), "1")
  tab.click("Correct the carving")
  expect listed_carvings(tab) == ["1 plate, 100 g", "7 plates, 1.020 kg"]
  expect tab.count(css("dialog")) == 0
}

test "a correction's query stays in its dialog, and Escape leaves the new carving as it's typed" {
  tab = rested_sirloin()
  serve(tab, 6, "0.960")
  tab.type("Plates", "2")
  tab.type("Their meat, in all", "0.300")
  open_carving(tab, "6 plates, 960 g")
  tab.type(css("#old-weight"), "3.401")
  tab.click("Correct the carving")
  expect tab.has_text(css("dialog .query"), tied("The most that fits is 3.400~kg"))
  expect tab.count(css(".query")) == 1 and tab.is_focused(css("#old-weight"))

  tab.press("escape")
  expect tab.count(css("dialog, .query, .toast")) == 0
  expect listed_carvings(tab) == ["6 plates, 960 g"]
  expect tab.texts(css(".left-over")) == ["At most 2.440 kg is left."]
  expect tab.value("Plates") == "2" and tab.value("Their meat, in all") == "0.300"
}

test "carvings outlast a timer that's set again and a reload, and a short hold outlasts them" {
  var tab = rested_sirloin()
  waste(tab, "0.100")
  start_timer(tab, 18)
  tab.click("Set it again")
  start_timer(tab, 180)
  tab = come_back_after(tab, 60m)
  serve(tab, 6, "0.960")
  tab.reload()
  expect listed_carvings(tab) == ["6 plates, 960 g", "Waste, 100 g"]
  expect tab.texts(css(".left-over")) == ["At most 2.340 kg is left."]
  expect tab.texts(css(".digits")) == ["2:00:00"]

  tab = come_back_after(tab, 60m)
  write_weight(tab, "2.200")
  tab.click("Cut it short")
  expect tab.is_visible("Provisional price")
  tab.click("Hold")
  for listed in listed_carvings(tab) { strike_out(tab, listed) }
  expect listed_carvings(tab) == []
  expect tab.has_text(
    css(".left .jotting"),
    tied("2~hr in all, on a timer of 3~hr, cut short by 1~hr"),
  )
  tab.click("Costing")
  expect tab.is_visible("Provisional price")
}

test "on a phone, a carving is written and confirmed on one screen, and its list fits" {
  set_time_limit(120s)
  tab = rested_sirloin()
  tab.resize(360, 640)
  start_timer(tab, 180)
  waste(tab, "0.100")
  tab.type("Plates", "12")
  tab.type("Their meat, in all", "1.920")
  tab.press("enter")

  newest = tab.bounding_box(css(".carvings tbody tr:first-child button"))
  section = tab.bounding_box(css(".carvings"))
  expect newest.y + newest.height - section.y <= 480.0
  expect newest.x + newest.width <= section.x + section.width
  expect not tab.overflows_horizontally(css("html"))
  open_carving(tab, "12 plates, 1.920 kg")
  expect not tab.overflows_horizontally(css("dialog"))
}

test "a joint that's carved a gram at a time is listed in pages, and its oldest can be reached" {
  set_time_limit(120s)
  tab = rested_sirloin()
  scraps = List.filled_by(3398, i => `{"id":` + "{i + 1}" + `,"cut":{"waste":1}}`).join(",")
  book = tab.stored(:unsent, "book") else panic("it's saved")
  tab.store(
    :unsent,
    "book",
    book.replace(
      `"carvings":[],"last_carving_id":0`,
      "\"carvings\":[{scraps}],\"last_carving_id\":3398",
    ),
  )
  waste(tab, "0.001")
  expect tab.texts(css(".left-over")) == ["At most 1 g is left."]
  expect listed_carvings(tab).size == 25

  tab.resize(360, 640)
  expect not tab.overflows_horizontally(css("html"))
  tab.click(css(".carvings button", text: "136"))
  expect listed_carvings(tab).size == 24
  waste(tab, "0.001")
  expect tab.has_text(role(:alert), "no room for this carving")
  strike_out(tab, "Waste, 1 g")
  expect tab.texts(css(".left-over")) == ["At most 2 g is left."] and tab.count(css(".query")) == 0
}
