import test_tabs { css, open_tab, role, wait }
import ../device { Device }
import ../rules/samples { tied }
import ../steps { QuietDevice, begin_topside, chapter, start_timer, trimmed_topside, write_weight }

with test_tabs, Device = QuietDevice {}

test "earlier pages can be opened, and later ones can't" {
  tab = trimmed_topside()
  expect tab.is_enabled("Roast") and tab.is_disabled("Rest") and tab.is_disabled("Costing")
  tab.click("Trim")
  expect tab.value("Weight once trimmed") == "4.400"
  expect tab.value("For the stockpot") == "0.500" and tab.value("Their worth") == "3.00"
}

test "a slip is corrected without losing the page that's half filled" {
  tab = begin_topside()
  write_weight(tab, "0.5")
  write_weight(tab, "4.4")
  tab.click("Weigh")
  tab.type("Weight as delivered", "5")
  tab.click("Correct it")
  expect tab.is_visible("Corrected.")
  tab.click("Trim")
  tab.click("Write it down")
  expect chapter(tab) == "Into the oven"
}

test "a correction that's refused disturbs neither the entry nor the timer" {
  tab = trimmed_topside()
  start_timer(tab, 90)
  tab.click("Trim")
  tab.type("Weight once trimmed", "5.2")
  tab.click("Correct it")
  expect tab.has_text(role(:alert), tied("It was only 5.000~kg"))
  tab.click("Weigh")
  tab.type("Weight as delivered", "4")
  tab.click("Correct it")
  expect tab.has_text(role(:alert), tied("It was still 4.400~kg"))
    and not tab.is_visible("Corrected.")
  wait(20s)
  tab.click("Roast")
  expect tab.texts(css(".digits")) == ["1:29:40"]
}

test "the invoice is corrected whole, or not at all" {
  tab = trimmed_topside()
  tab.click("Invoice")
  tab.type("The joint", "Sirloin")
  tab.type("Invoice price", "6")
  tab.click("Correct it")
  expect tab.has_text(role(:alert), "dearer by the kilo") and tab.texts(css("h1")) == ["Topside"]
  tab.type("Invoice price", "90")
  tab.type("One portion", "100")
  tab.click("Correct it")
  expect tab.count(role(:alert)) == 0 and tab.texts(css("h1")) == ["Sirloin"]

  // £88.50 is now shared between 44 plates.
  expect tab.texts(css(".ticket strong")) == ["£2.02"]
}

test "the trimmings' weight is still there after she has answered another joint's bell" {
  start_timer(trimmed_topside(), 1)
  tab = begin_topside()
  write_weight(tab, "5")
  tab.type("For the stockpot", "0.45")
  wait(1m)
  tab.click(css(".ribbon.due"))
  tab.click(css(".ribbon"))
  expect tab.value("For the stockpot") == "0.45"
}

test "a half-filled page is kept however she leaves it, and no other joint gets its figures" {
  set_time_limit(120s)
  open_tab("/").click("Try the practice joint")
  weighed = each(0..3)
  tab = begin_topside()
  for kilos in ["5", "4.4"][..weighed] { write_weight(tab, kilos) }
  labels = tab.texts(css("form label"))
  for i, label in labels { tab.type(label, "{i + 1}") }

  match each("reload", "title page", "other joint") {
    "reload" => tab.reload()
    "title page" => {
      tab.click("Title page")
      tab.click(role(:button, "Topside"))
    }
    else => {
      tab.click(css(".ribbon"))
      expect tab.value("Weight as delivered") == ""
      tab.click(css(".ribbon"))
    }
  }

  expect labels.map(label => tab.value(label)) == if weighed == 1 { ["1", "2", "3"] } else { ["1"] }
}

test "a half-filled invoice is kept however she leaves it, until its test begins" {
  tab = begin_topside()
  tab.click("Title page")
  labels = tab.texts(css("form label"))
  expect labels.map(label => tab.value(label)) == ["", "", "160", ""]
  for i, label in labels { tab.type(label, "{i + 70}") }

  if each(true, false) {
    tab.reload()
  } else {
    tab.click(css(".ribbon"))
    tab.click("Title page")
  }

  expect labels.map(label => tab.value(label)) == ["70", "71", "72", "73"]
}
