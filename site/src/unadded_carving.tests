// A carving that's typed but not added holds up the last weighing.
import test_tabs { BrowserTab, css, role, wait }
import ./device { Device }
import ./rules/samples { tied }
import ./steps {
  QuietDevice, chapter, enter, finished_sirloin, rested_sirloin, serve, sheet_rows, start_timer,
  write_weight,
}

with test_tabs, Device = QuietDevice {}

const not_added =
  "The carving above hasn’t been added. Add it, or empty its fields. Nothing has been changed."

fn type_carving(tab: BrowserTab, plates: Str, kilos: Str) {
  tab.type("Plates", plates)
  tab.type("Their meat, in all", kilos)
}

test "a carving that she missed adding isn't blamed on the cupboard" {
  tab = rested_sirloin()
  start_timer(tab, 1)
  serve(tab, 11, "1.650")
  type_carving(tab, "10", "1.500")
  write_weight(tab, "0")
  expect tab.texts(role(:alert)) == [not_added] and tab.count(css("dialog")) == 0
  expect tab.texts(css(".digits")) == ["0:01:00"]

  wait(1m)
  tab.click("Write it down")
  expect tab.texts(role(:alert)) == [not_added]
  expect ["#new-plates", "#new-weight", "#weight"].map(it => tab.value(css(it)))
    == ["10", "1.500", "0"]

  if each(true, false) {
    tab.click("Add the carving")
    tab.click("Write it down")
    expect sheet_rows(tab).last() == "Held | 3.150 kg | 250 g | 63% | 19 | £3.16"
    expect tab.has_text(css(".finding"), tied("It took 250~g"))
    tab.click("Title page")
    expect tab.texts(css("tbody td"))[2..7]
      == ["Final", "63%", "2 plates", "£3.16 for 160 g", "£11.85"]
  } else {
    type_carving(tab, "", "")
    tab.click("Write it down")
    expect sheet_rows(tab).last() == "Held | 1.650 kg | 1.750 kg | 33% | 10 | £6.00"
    expect tab.texts(css(".dish strong")) == ["£22.50"]
  }
}

// What's on the screen decides, however it came to be there.
test "the last weighing is held up just while a carving's field shows something" {
  set_time_limit(120s)
  (is_early, detour) = each((true, "none"), (false, "none"), (true, "reload"), (false, "turn"))
  tab = rested_sirloin()
  start_timer(tab, 1)
  if not is_early { wait(1m) }
  holding = tab.stored(:unsent, "book")

  for kind in ["Served", "Waste"] {
    for plates in ["", " ", "2"] {
      for kilos in ["", " ", "0.300", "some"] {
        tab.click("Served")
        type_carving(tab, plates, kilos)
        tab.click(kind)
        tab.type(css("#weight"), "3.000")
        if detour == "reload" { tab.reload() }
        if detour == "turn" {
          for leaf in ["Rest", "Hold"] { tab.click(leaf) }
        }

        fields = tab.texts(css("form label"))
        typed = fields.map(it => tab.value(it))
        is_held_up = tab.texts(css(".carvings label")).any(it => not tab.value(it).is_blank())
        tab.click("Write it down")
        expect tab.is_visible(not_added) == is_held_up
        expect tab.is_visible("Cut it short") == (is_early and not is_held_up)
        if is_held_up {
          expect tab.stored(:unsent, "book") == holding and fields.map(it => tab.value(it)) == typed
        } else if is_early {
          tab.click("Keep waiting")
        } else {
          expect chapter(tab) == "The costing"
          tab.store(:unsent, "book", holding)
        }
      }
    }
  }
}

test "a carving that's being typed holds up no correction" {
  tab = finished_sirloin()
  tab.click("Hold")
  type_carving(tab, "2", "0.300")
  for (leaf, kilos) in [("Hold", "2.900"), ("Rest", "3.300")] {
    tab.click(leaf)
    enter(tab, tab.name_of(css("#weight")), kilos)
    expect tab.count(css(".query")) == 0
  }

  tab.click("Costing")
  expect sheet_rows(tab).last() == "Held | 2.900 kg | 400 g | 58% | 18 | £3.34"
}
