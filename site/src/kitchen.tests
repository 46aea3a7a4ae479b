import test_tabs { BrowserTab, css, open_tab, role, wait }
import ./device { Device }
import ./rules/samples { tied }
import ./steps {
  QuietDevice, begin_topside, chapter, enter, finished_topside, listed_carvings, open_carving,
  rested_sirloin, serve, strike_out, trimmed_topside, waste, write_weight,
}

with test_tabs, Device = QuietDevice {}

test "a wait goes on while the page is closed" {
  first = trimmed_topside()
  steps.start_timer(first, 90)
  first.close()
  wait(2h)
  tab = open_tab("/")
  expect tab.texts(css(".ribbon")) == ["Topside Roast: time’s up"]
  tab.click(css(".ribbon"))
  write_weight(tab, "3.5")
  expect tab.texts(css(".ticket > *")) == ["A 200 g portion", "£3.45", "Roasted"]
}

test "when two tabs weigh the same stage, the first to finish stands" {
  slow = trimmed_topside()
  steps.start_timer(slow, 90)
  quick = open_tab("/")
  quick.click(css(".ribbon"))
  write_weight(slow, "3")
  write_weight(quick, "3.5")
  quick.click("Cut it short")
  slow.click("Cut it short")
  for tab in [slow, quick] {
    expect chapter(tab) == "Leave it to rest" and tab.is_visible(tied("3.500~kg of meat"))
  }
}

test "two tabs can each follow a joint, and one that's torn out closes" {
  first = begin_topside()
  second = open_tab("/")
  second.click("Try the practice joint")
  write_weight(first, "5")
  write_weight(second, "4")
  expect first.is_visible(tied("5.000~kg of meat")) and second.is_visible(tied("4.000~kg of meat"))
  second.click("Title page")
  second.click("Tear out Topside")
  second.click("Tear it out")
  expect chapter(first) == "Take one joint of beef"
}

test "a form follows another tab's correction, so sending it doesn't undo that" {
  (leaf, field, text, meat) =
    each(("Invoice", "Invoice price", "90", "£88.50"), ("Trim", "Their worth", "4", "£58.00"))
  first = trimmed_topside()
  second = open_tab("/")
  second.click(css(".ribbon"))
  for tab in [first, second] { tab.click(leaf) }
  second.type(field, text)
  for tab in [second, first] { tab.click("Correct it") }
  for tab in [first, second] { expect tab.texts(css(".money .meat dd")) == [meat] }
}

test "two tabs can each try a term, and both show both" {
  first = finished_topside()
  second = open_tab("/")
  second.click(role(:button, "Topside"))
  enter(first, "VAT", "0")
  enter(second, "Rest of the plate", "0.62")
  for tab in [first, second] {
    expect tab.value("VAT") == "0" and tab.value("Rest of the plate") == "0.62"
    expect tab.texts(css(".dish strong")) == ["£15.00"]  // It's £4.80 ÷ 0.32.
  }
}

test "a weight is refused if another tab lightens the one before while she's being asked" {
  slow = trimmed_topside()
  steps.start_timer(slow, 90)
  write_weight(slow, "4.2")
  quick = open_tab("/")
  quick.click(css(".ribbon"))
  quick.click("Trim")
  quick.type("Weight once trimmed", "4.1")
  quick.click("Correct it")
  slow.click("Cut it short")
  expect slow.has_text(role(:alert), tied("It was only 4.100~kg"))
  expect slow.texts(css(".digits")) == ["1:30:00"]
  expect slow.texts(css(".ticket > *")) == ["A 200 g portion", "£2.93", "Trimmed"]
}

// Another tab works on the same joint, and this one hears nothing of it, as if it were frozen.
fn while_frozen(tab: BrowserTab, work: fn(BrowserTab)) {
  other = open_tab("/", browser: "unheard")
  other.store(:unsent, "book", tab.stored(:unsent, "book"))
  other.click(css(".ribbon"))
  work(other)
  tab.store(:unsent, "book", other.stored(:unsent, "book"), is_heard: false)
  other.close()
}

test "a tab that missed the extra minutes still asks before it cuts them short" {
  tab = trimmed_topside()
  steps.start_timer(tab, 1)
  while_frozen(tab, other => other.click("Add 10 minutes"))
  wait(1m)
  write_weight(tab, "3.5")
  expect not tab.has_text(css(".ticket"), "Provisional")
  expect tab.has_text(css("dialog"), tied("The timer has 10~min to run."))
  tab.click("Keep waiting")
  expect tab.texts(css(".digits")) == ["0:10:00"]
  tab.click("Write it down")
  tab.click("Cut it short")
  expect tab.has_text(css(".ticket"), "Provisional")
}

test "minutes that were meant for the roast aren't added to the rest" {
  tab = trimmed_topside()
  steps.start_timer(tab, 1)
  wait(1m)
  while_frozen(tab, other => {
    write_weight(other, "3.5")
    steps.start_timer(other, 30)
  })

  tab.click("Add 10 minutes")
  expect chapter(tab) == "Leave it to rest"
  expect tab.texts(css(".digits")) == ["0:30:00"]
}

fn start_and_extend(tab: BrowserTab, minutes: Int) {
  steps.start_timer(tab, minutes)
  tab.click("Add 10 minutes")
}

test "a press that two tabs both take off is undone once" {
  tab = trimmed_topside()
  start_and_extend(tab, 90)
  while_frozen(tab, other => other.click("Take 10 minutes off"))
  tab.click("Take 10 minutes off")
  expect tab.texts(css(".digits")) == ["1:30:00"] and not tab.is_visible("Take 10 minutes off")
}

test "no button on the page of a wait that's over elsewhere changes the next wait" {
  set_time_limit(120s)
  tab = trimmed_topside()
  is_timed = each(false, true)
  if is_timed { start_and_extend(tab, 90) }
  roasting = tab.stored(:unsent, "book")
  buttons = tab.texts(css(".left button"))
  expect not buttons.is_empty()

  for button in buttons {
    tab.store(:unsent, "book", roasting)
    while_frozen(tab, other => {
      if not is_timed { steps.start_timer(other, 90) }
      write_weight(other, "3.5")
      other.click("Cut it short")
      if is_timed { start_and_extend(other, 30) }
    })

    resting = tab.stored(:unsent, "book")
    tab.type(css(".left input"), "3")
    tab.click(button)
    expect tab.stored(:unsent, "book") == resting and chapter(tab) == "Leave it to rest"
  }
}

test "two tabs can both carve, but can't both have the last of the joint" {
  tab = rested_sirloin()
  while_frozen(tab, other => serve(other, 6, "1.000"))
  serve(tab, 9, "1.500")
  while_frozen(tab, other => waste(other, "0.500"))
  serve(tab, 3, "0.500")
  expect tab.has_text(role(:alert), tied("The most that fits is 400~g."))
  expect listed_carvings(tab) == ["Waste, 500 g", "9 plates, 1.500 kg", "6 plates, 1.000 kg"]
}

test "a carving that's struck out elsewhere isn't confused with the next" {
  tab = rested_sirloin()
  waste(tab, "0.100")
  open_carving(tab, "Waste, 100 g")
  while_frozen(tab, other => {
    strike_out(other, "Waste, 100 g")
    serve(other, 6, "0.960")
  })

  (button, answer) =
    each(("Strike it out", "Struck out."), ("Correct the carving", "has been struck out"))
  tab.click(button)
  expect tab.has_text(css(".toast"), answer)
  expect listed_carvings(tab) == ["6 plates, 960 g"] and tab.count(css("dialog")) == 0
}

test "an open carving follows another tab's correction, so sending it doesn't undo that" {
  first = rested_sirloin()
  waste(first, "0.100")
  second = open_tab("/")
  second.click(css(".ribbon"))
  for tab in [first, second] { open_carving(tab, "Waste, 100 g") }
  second.type(css("#old-weight"), "0.250")
  for tab in [second, first] { tab.click("Correct the carving") }
  for tab in [first, second] { expect listed_carvings(tab) == ["Waste, 250 g"] }
}

test "a last weighing is refused if another tab carves while she's being asked" {
  tab = rested_sirloin()
  steps.start_timer(tab, 180)
  write_weight(tab, "3.000")
  while_frozen(tab, other => serve(other, 6, "0.960"))
  tab.click("Cut it short")
  expect tab.has_text(role(:alert), tied("The most that fits is 2.440~kg."))
  expect tab.texts(css(".digits")) == ["3:00:00"]
}

test "a ticked weighing goes by the tray that another tab saved while she was being asked" {
  tab = trimmed_topside()
  steps.correct_invoice(tab, tray: "0.800")
  tab.click(css(".ribbon"))
  steps.start_timer(tab, 90)
  tab.click("In its tray")
  write_weight(tab, "4.300")
  while_frozen(tab, other => steps.correct_invoice(other, tray: "0.900"))
  tab.click("Cut it short")
  tab.click("Roast")
  expect tab.is_visible(tied("4.300~kg less 900~g of tray is 3.400~kg"))
  expect tab.is_visible(tied("3.400~kg of meat"))
}

test "the reading that's offered goes by a tray that this tab had missed" {
  tab = rested_sirloin()
  steps.correct_invoice(tab, tray: "0.800")
  tab.click(css(".ribbon"))
  serve(tab, 21, "3.150")
  steps.start_timer(tab, 180)
  tab.click("In its tray")
  while_frozen(tab, other => steps.correct_invoice(other, tray: "0.700"))
  write_weight(tab, "1.000")
  expect tab.has_text(role(:alert), tied("fits is 250~g, which is 950~g with the tray."))
}

test "a form follows another tab's tick, so sending it doesn't undo that" {
  first = trimmed_topside()
  steps.correct_invoice(first, tray: "0.800")
  second = open_tab("/")
  second.click(css(".ribbon"))
  for tab in [first, second] { tab.click("Trim") }
  second.click("In its tray")
  second.type("Weight once trimmed", "5.200")
  for tab in [second, first] { tab.click("Correct it") }
  for tab in [first, second] {
    expect tab.is_checked("In its tray") and tab.value("Weight once trimmed") == "5.200"
  }
}

test "a saved book that can't be read is reported, and a new test still works" {
  tab = begin_topside()
  tab.store(:unsent, "book", "not a book")
  tab.reload()
  expect tab.has_text(role(:alert), "couldn’t be read")
  tab.click("Try the practice joint")
  expect chapter(tab) == "Weigh it as it came"
}

test "when storage is full she's told, and can carry on" {
  tab = begin_topside()
  tab.set_storage_full(true)
  write_weight(tab, "5")
  write_weight(tab, "4.4")
  expect chapter(tab) == "Into the oven" and tab.screen().contains("saved")
}

test "she's asked before she leaves, if a weighing couldn't be saved" {
  is_full = each(true, false)
  tab = begin_topside()
  tab.set_storage_full(is_full)
  write_weight(tab, "5")
  tab.reload()
  expect tab.browser_messages().has("Leave site?") == is_full
}

test "a weighing that couldn't be saved is saved once there's room" {
  tab = begin_topside()
  tab.set_storage_full(true)
  write_weight(tab, "5")
  wait(1m)
  tab.set_storage_full(false)
  wait(1m)
  tab.reload()
  expect chapter(tab) == "Trim and tie" and tab.browser_messages().is_empty()
}

test "saving again never overwrites what another tab has saved since" {
  tab = begin_topside()
  tab.set_storage_full(true)
  write_weight(tab, "7")
  tab.set_storage_full(false)
  other = trimmed_topside()
  wait(1m)
  other.reload()
  expect chapter(other) == "Into the oven" and tab.is_visible(tied("7.000~kg of meat"))
}

test "random presses never break the page, early or late in a test" {
  set_time_limit(120s)
  tab = if each(true, false) { trimmed_topside() } else { finished_topside() }
  tab.run_random_steps(80)
}
