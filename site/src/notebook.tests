// The whole page against a chef who does the same sums in a notebook. The proofs stop at the rules,
// so this checks what the page passes to them, and what it shows of their answers. The notebook
// calls none of the page's code.
import random
import test_tabs { BrowserTab, css, role }
import ./device { Device }
import ./steps {
  QuietDevice, listed_carvings, open_carving, rested_sirloin, serve, strike_out, waste,
  begin_topside, come_back_after, enter, start_timer, write_weight,
}

with test_tabs, Device = QuietDevice {}

const stages: List<Text> = ["Weigh", "Trim", "Roast", "Rest", "Hold"]

// Waste has no plates.
data Slice { plates: Int, grams: Int }

// What the scale showed, and whether the tray was on it.
data Shown { grams: Int, is_ticked: Bool }

data Notebook {
  paid: Int = 6000,
  portion: Int = 200,
  weights: List<Int> = [],
  tray: Int = 0,
  shown: List<Shown> = [],
  slices: List<Slice> = [],
  kept: Int = 0,
  worth: Int = 0,
  minutes_left: Int? = none,
  fresh_presses: Int = 0,
  is_cut_short: Bool = false,
  sides: Int = 0,
  margin: Int = 68,
  vat: Int = 20,
}

fn Notebook.makes_sense(self) -> Bool {
  if @weights != @weights.sorted().reversed() { return false }
  if @weights.any(it => it < 0) or @weights[..min(@weights.size, 4)].has(0) { return false }
  if @slices.any(it => it.plates > 0 and not (it.plates * 50 <= it.grams <= it.plates * 1000)) {
    return false
  }

  if @weights.size >= 4 {
    left = @weights.get(4) else max(@weights[3] - @served() - @wasted(), 0)
    if @served() + @wasted() + left > @weights[3] or @served() + left == 0 { return false }
  }

  [delivered, trimmed, ..] = @weights else return true
  trimmed + @kept <= delivered and @worth * delivered <= @paid * 1000
}

fn Notebook.take_off_tray(edit self) {
  @weights = @shown.map(it => if it.is_ticked { it.grams - @tray } else { it.grams })
}

fn Notebook.has_ticks(self) -> Bool { @tray > 0 or @shown.any(it => it.is_ticked) }

fn Notebook.credit(self) -> Int { @kept * @worth / 1000 }
fn Notebook.served(self) -> Int { @slices.filter(it => it.plates > 0).sum(it => it.grams) }
fn Notebook.wasted(self) -> Int { @slices.filter(it => it.plates == 0).sum(it => it.grams) }

// The weights that are costed, down to "Held" and any "Carved".
fn Notebook.steps(self) -> List<Int> {
  left = @weights.get(4) else return @weights
  var steps = @weights[..4] + [@served() + @wasted() + left]
  if @wasted() > 0 { steps.push(@served() + left) }
  steps
}

fn Notebook.last(self) -> Int { @steps().size - 1 }
fn Notebook.plates(self, stage: Int) -> Int { @steps()[stage] / @portion }

// These two count up by pennies until there's enough.
fn Notebook.cost(self, stage: Int) -> Int? {
  if @plates(stage) == 0 { return none }
  owed = if stage == 0 { @paid } else { @paid - @credit() }
  plates = @plates(stage)
  var cost = 0
  while cost * plates < owed { cost += 1 }
  cost
}

fn Notebook.menu_price(self) -> Int? {
  plate = (try @cost(@last())) + @sides
  var price = 0
  while price * (100 - @margin) < plate * (100 + @vat) { price += 1 }
  price
}

fn Notebook.yield_text(self, stage: Int) -> Text {
  "{(F64(@steps()[stage] * 100) / F64(@weights[0])).round().to_fixed(0)}%"
}

fn pounds(pence: Int?) -> Text { pence.map(it => "£{(F64(it) / 100.0).to_fixed(2)}") else "—" }

// Commas are left out, as the notebook has none.
fn figures(tab: BrowserTab, selector: Str) -> List<Text> {
  tab.texts(css(selector)).map(text => text.replace(",", ""))
}

data Chef { tab: BrowserTab, notes: Notebook, dice: random.Rng }

test "the page agrees with a notebook, whatever is corrected along the way" {
  set_time_limit(120s)
  var chef = Chef { tab: begin_topside(), notes: Notebook {}, dice: random.new(each(0..10)) }
  for stage in 0..5 {
    if stage >= 2 { chef.set_timer() }
    for _ in 0..3 { chef.do_something() }
    chef.weigh()
  }

  chef.set_terms()
  chef.correct_invoice()
  chef.correct_weight()
  chef.check_costing()
}

test "the page agrees with a notebook, whatever is carved before the last weighing or after" {
  set_time_limit(120s)
  notes = Notebook { portion: 160, weights: [5000, 4500, 3500, 3400] }
  var chef = Chef { tab: rested_sirloin(), notes, dice: random.new(each(0..6)) }
  for _ in 0..4 { chef.carve_something() }
  chef.set_timer()
  for _ in 0..3 { chef.carve_something() }
  chef.weigh_what_is_left()
  for _ in 0..6 {
    chef.tab.click("Hold")
    chef.carve_something()
  }

  chef.tab.click("Costing")
  chef.correct_weight()
  chef.check_service()
  chef.check_costing()
}

test "the page agrees with a notebook, whatever becomes of the tray and the ticks" {
  set_time_limit(120s)
  var chef = Chef { tab: begin_topside(), notes: Notebook {}, dice: random.new(each(0..6)) }
  for stage in 0..5 {
    chef.correct_tray()
    if stage == 4 { chef.carve_something() }
    if stage >= 2 { chef.set_timer() }
    chef.weigh_with_tray()
    chef.correct_tick()
  }

  for _ in 0..2 { chef.correct_tray() }
  chef.check_readings()
  chef.check_costing()
}

fn Chef.correct_tray(edit self) {
  var wanted = copy @notes
  wanted.tray = if @dice.below(3) == 0 { 0 } else { @dice.below(2500) }
  wanted.take_off_tray()
  @tab.click("Invoice")
  @tab.type("Tray", if wanted.tray == 0 { "" } else { "{wanted.tray} g" })
  @send_correction(wanted)
  @check_page()
}

// The joint loses up to a fifth of what's there, and is usually ticked if it can be.
fn Chef.weigh_with_tray(edit self) {
  if @notes.minutes_left.take() is some(left) { @go_away(left) }
  before = (@notes.weights.last() else 9000) - @notes.served() - @notes.wasted()
  meat = before - @dice.below(before / 5 + 1)
  @check_tick_is_offered()
  is_ticked = @notes.has_ticks() and @dice.below(3) > 0
  grams = if is_ticked { meat + @notes.tray } else { meat }
  if is_ticked { @tab.click("In its tray") }
  write_weight(@tab, "{grams} g")
  @notes.shown.push(Shown { grams, is_ticked })
  @notes.take_off_tray()
  @check_page()
}

fn Chef.correct_tick(edit self) {
  var wanted = copy @notes
  stage = @dice.below(wanted.shown.size)
  @tab.click(stages[stage])
  @check_tick_is_offered()
  if wanted.has_ticks() {
    @tab.click("In its tray")
    wanted.shown[stage].is_ticked = not wanted.shown[stage].is_ticked
  }

  wanted.take_off_tray()
  @send_correction(wanted)
  @check_page()
}

fn Chef.check_tick_is_offered(self) {
  expect @tab.is_visible(role(:checkbox, "In its tray")) == @notes.has_ticks()
  expect @tab.is_visible("The invoice has no tray, so a tick takes nothing off.")
    == (@notes.has_ticks() and @notes.tray == 0)
}

fn Chef.check_readings(self) {
  for stage, shown in @notes.shown {
    @tab.click(stages[stage])
    expect @tab.value(css("#weight")) == (F64(shown.grams) / 1000.0).to_fixed(3)
    @check_tick_is_offered()
    if @notes.has_ticks() { expect @tab.is_checked("In its tray") == shown.is_ticked }
  }

  @tab.click("Costing")
}

// She often tries all that's unaccounted for, or a gram more.
fn Chef.carve_something(edit self) {
  var wanted = copy @notes
  spare = wanted.weights[3] - wanted.served() - wanted.wasted() - (wanted.weights.get(4) else 0)
  grams = if @dice.below(3) == 0 { max(spare + @dice.below(2), 1) } else { 1 + @dice.below(900) }
  slice = Slice { plates: if @dice.below(3) == 0 { 0 } else { 1 + @dice.below(6) }, grams }

  if wanted.slices.is_empty() or @dice.below(5) < 3 {
    wanted.slices.push(slice)
    if slice.plates == 0 {
      waste(@tab, "{grams} g")
    } else {
      serve(@tab, slice.plates, "{grams} g")
    }

    @settle(wanted, ".carvings .query")

    // One that was refused would hold up the last weighing.
    for label in @tab.texts(css(".carvings label")) { @tab.type(label, "") }
  } else {
    position = @dice.below(wanted.slices.size)
    listed = wanted.slices.remove(position).text()
    if @dice.below(2) == 0 {
      strike_out(@tab, listed)
    } else {
      wanted.slices.insert(position, slice)
      open_carving(@tab, listed)
      @tab.click(css("dialog button", text: if slice.plates == 0 { "Waste" } else { "Served" }))
      if slice.plates > 0 { @tab.type(css("#old-plates"), "{slice.plates}") }
      @tab.type(css("#old-weight"), "{grams} g")
      @tab.click("Correct the carving")
    }

    @settle(wanted, "dialog .query")
    if not wanted.makes_sense() { @tab.click("Leave it") }
  }

  expect listed_carvings(@tab) == @notes.slices.reversed().map(it => it.text())
  @check_page()
}

fn Slice.text(self) -> Text {
  weight = if @grams < 1000 { "{@grams} g" } else { "{(F64(@grams) / 1000.0).to_fixed(3)} kg" }
  "{if @plates == 0 { "Waste" } else { @plates.with_noun("plate", "plates") }}, {weight}"
}

fn Chef.settle(edit self, wanted: Notebook, query: Str) {
  expect @tab.count(css(query)) == if wanted.makes_sense() { 0 } else { 1 }
  if wanted.makes_sense() { @notes = wanted }
}

// Her first try is a gram too heavy. If she has served anything, she may have sold out.
fn Chef.weigh_what_is_left(edit self) {
  @go_away(@notes.minutes_left else 0)
  most = @notes.weights[3] - @notes.served() - @notes.wasted()
  write_weight(@tab, "{most + 1} g")
  expect @tab.count(css(".field:has(#weight) .query")) == 1

  left = if @notes.served() > 0 and @dice.below(2) == 0 { 0 } else { most - most / 4 }
  write_weight(@tab, "{left} g")
  @notes.weights.push(left)
  @notes.minutes_left = none
  @check_page()
}

fn Chef.check_service(self) {
  plates = @notes.slices.sum(it => it.plates)
  if plates == 0 {
    expect @tab.count(css(".service")) == 0
    return
  }

  heavy = Notebook { ..@notes, portion: @notes.served() / plates }
  expect @tab.texts(css(".service")) == [
    "{plates.with_noun("plate", "plates")} went out, averaging {heavy.portion} g. "
      + "At that size, a portion costs {pounds(heavy.cost(heavy.last()))}.",
  ]
}

fn Chef.do_something(edit self) {
  match (@dice.below(5), @notes.minutes_left) {
    (0, some(left)) => {
      @tab.click("Add 10 minutes")
      @notes.minutes_left = left + 10
      @notes.fresh_presses += 1
    }
    (3 | 4, some(left)) if @notes.fresh_presses > 0 => {
      @tab.click("Take 10 minutes off")
      @notes.minutes_left = left - 10
      @notes.fresh_presses -= 1
    }
    (1, some(_)) => @go_away(@dice.below(100))
    (2 | 3, _) if not @notes.weights.is_empty() => @correct_weight()
    else => @correct_invoice()
  }

  @check_page()
}

fn Chef.set_timer(edit self) {
  start_timer(@tab, 900)
  @tab.click("Set it again")
  minutes = 1 + @dice.below(120)
  start_timer(@tab, minutes)
  @notes.minutes_left = minutes
  @check_page()
}

fn Chef.go_away(edit self, minutes: Int) {
  @tab = come_back_after(@tab, 1m * minutes)
  @notes.minutes_left = @notes.minutes_left.map(left => max(left - minutes, 0))
  if minutes > 0 { @notes.fresh_presses = 0 }
}

// Her first try is a gram too heavy. She usually waits for the bell.
fn Chef.weigh(edit self) {
  if @notes.weights.last() is some(last) {
    write_weight(@tab, "{last + 1} g")
    expect @tab.has_text(role(:alert), "a joint can’t gain")
    @check_page()
  }

  if @notes.minutes_left is some(left) and @dice.below(4) > 0 { @go_away(left) }
  before = @notes.weights.last() else 9000
  lost = @dice.below(before / 3 + 1)
  @notes.weights.push(before - lost)
  if @notes.weights.size == 2 {
    @notes.kept = @dice.below(lost + 1)
    @notes.worth = if @notes.kept == 0 { 0 } else { @dice.below(@notes.paid * 1000 / before + 1) }
    @type_stockpot(@notes)
  }

  write_weight(@tab, "{before - lost} g")
  @notes.fresh_presses = 0
  if @notes.minutes_left.take() is some(left) and left > 0 {
    @tab.click("Cut it short")
    @notes.is_cut_short = true
  }

  @check_page()
}

fn Chef.type_stockpot(self, notes: Notebook) {
  @tab.type("For the stockpot", "{notes.kept} g")
  @tab.type("Their worth", pounds(notes.worth))
}

fn Chef.correct_weight(edit self) {
  var wanted = copy @notes
  stage = @dice.below(wanted.weights.size)
  wanted.weights[stage] = wanted.weights[stage] * (80 + @dice.below(40)) / 100
  @tab.click(stages[stage])
  @tab.type(css("#weight"), "{wanted.weights[stage]} g")
  if stage == 1 and @dice.below(2) == 0 {
    (wanted.kept, wanted.worth) = (1 + @dice.below(600), @dice.below(500))
    @type_stockpot(wanted)
  }

  @send_correction(wanted)
}

fn Chef.correct_invoice(edit self) {
  paid = 1 + @dice.below(15_000)
  portion = 50 + @dice.below(300)
  @tab.click("Invoice")
  @tab.type("Invoice price", pounds(paid))
  @tab.type("One portion", "{portion}")
  @send_correction(Notebook { ..@notes, paid, portion })
}

fn Chef.send_correction(edit self, wanted: Notebook) {
  @tab.click("Correct it")
  expect @tab.count(css(".query")) == if wanted.makes_sense() { 0 } else { 1 }
  if wanted.makes_sense() { @notes = wanted }
  @tab.click(css(".ribbon"))
}

fn Chef.set_terms(edit self) {
  (@notes.margin, @notes.sides, @notes.vat) = (@dice.below(96), @dice.below(300), @dice.below(31))
  @tab.type("Target margin", "{@notes.margin}")
  enter(@tab, "Rest of the plate", pounds(@notes.sides))
  enter(@tab, "VAT", "{@notes.vat}")
}

fn Chef.check_page(self) {
  expect figures(@tab, ".money dd")
    == [pounds(@notes.paid - @notes.credit()), pounds(@notes.credit()), pounds(@notes.paid)]
  expect figures(@tab, ".digits").first()
    == @notes.minutes_left.map(left => "{left / 60}:{(left % 60).zero_pad(2)}:00")
  expect @tab.has_text(css(".ticket"), "Provisional") == @notes.is_cut_short
  expect @tab.is_visible("Take 10 minutes off") == (@notes.fresh_presses > 0)
  if @notes.weights.is_empty() { return }

  latest = @notes.last()
  expect figures(@tab, ".rung s, .ticket strong")
    == List.filled_by(latest + 1, stage => pounds(@notes.cost(stage)))
  taken = List.filled_by(latest, stage => "{@notes.plates(stage) - @notes.plates(stage + 1)}")
  expect figures(@tab, ".plates strong") == ["{@notes.plates(latest)}"] + taken
}

// The last page, the yield sheet and the list of joints each work out their own figures.
fn Chef.check_costing(self) {
  @check_page()
  price = pounds(@notes.menu_price())
  (heading, state) = if @notes.is_cut_short {
    ("Provisional price", "Provisional")
  } else {
    ("Menu price", "Final")
  }

  expect figures(@tab, ".dish > *") == [heading, price]
  expect @tab.has_text(css(".loose-sheet h2"), "(provisional)") == @notes.is_cut_short
  last = @notes.last()
  expect @tab.count(css("tbody tr")) == last + 1
  for stage in 0..=last {
    expect figures(@tab, "tbody tr:nth-child({stage + 1}) td")[4..]
      == [@notes.yield_text(stage), "{@notes.plates(stage)}", pounds(@notes.cost(stage))]
  }

  @tab.click("Title page")
  expect figures(@tab, "tbody td")[2..7] == [
    state,
    @notes.yield_text(last),
    (@notes.plates(3) - @notes.plates(4)).with_noun("plate", "plates"),
    "{pounds(@notes.cost(last))} for {@notes.portion} g",
    price,
  ]
}
