// Weights, money and minutes, as a chef types them and reads them. They're all whole numbers
// inside, so no sum depends on how a fraction happens to round.

// These limits are far beyond any joint, and are there to catch a slip of the finger.
pub type Grams = Int where 0 <= it <= 50_000
pub type Weight = Int where 1 <= it <= 50_000
pub type Tray = Int where 0 <= it <= 10_000
pub type ScaleGrams = Int where 0 <= it <= 60_000  // It's the heaviest joint in the heaviest tray.
pub type Pence = Int where 0 <= it <= 1_000_000
pub type Price = Int where 1 <= it <= 1_000_000
pub type Portion = Int where 50 <= it <= 1000
pub type PlateCount = Int where 1 <= it <= 1000  // The heaviest joint has no more portions.
pub type Minutes = Int where 1 <= it <= 1440
pub type Margin = Int where 0 <= it <= 95
pub type Vat = Int where 0 <= it <= 30

// This space goes between a figure and its unit, so that a line never breaks there.
pub const tie = "\u{a0}"

// Reads kilograms, as in "4.85" or "4,85 kg", or grams that say so, as in "850 g".
pub fn read_scale(typed: Str) -> ScaleGrams? {
  text = typed.trim().lower_ascii()
  if without_unit(text, "kg") is some(number) { return ScaleGrams.of(try read_fixed(number, 3)) }
  if without_unit(text, "g") is some(number) { return ScaleGrams.of(try read_fixed(number, 0)) }
  ScaleGrams.of(try read_fixed(text, 3))
}

// Reads pounds, as in "78" or "£78.50".
pub fn read_pence(typed: Str) -> Pence? {
  text = typed.trim()
  Pence.of(try read_fixed(text.strip_prefix("£") else text, 2))
}

pub fn read_grams(typed: Str) -> Grams? { Grams.of(try read_scale(typed)) }
pub fn read_weight(typed: Str) -> Weight? { Weight.of(try read_grams(typed)) }
pub fn read_price(typed: Str) -> Price? { Price.of(try read_pence(typed)) }
pub fn read_minutes(typed: Str) -> Minutes? { Minutes.of(try read_whole(typed, "min")) }
pub fn read_margin(typed: Str) -> Margin? { Margin.of(try read_whole(typed, "%")) }
pub fn read_vat(typed: Str) -> Vat? { Vat.of(try read_whole(typed, "%")) }
pub fn read_portion(typed: Str) -> Portion? { Portion.of(try read_whole(typed, "g")) }
pub fn read_plate_count(typed: Str) -> PlateCount? { PlateCount.of(try read_fixed(typed, 0)) }

// A blank means that there's no tray.
pub fn read_tray(typed: Str) -> Tray? {
  if typed.is_blank() { 0 } else { Tray.of(try read_grams(typed)) }
}

fn read_whole(typed: Str, unit: Str) -> Int? {
  text = typed.trim()
  read_fixed(without_unit(text, unit) else text, 0)
}

// A figure that was copied from the page is tied to its unit.
fn without_unit(text: Str, unit: Str) -> Str? {
  number = try text.strip_suffix(unit)
  number.strip_suffix(tie) else number
}

// Reads a number of at most `places` decimals, counted in units of the last place.
fn read_fixed(typed: Str, places: Size) -> Int? {
  text = typed.trim().replace(",", ".")
  (whole, after_point) = text.cut('.')
  fraction = after_point else ""
  if fraction.size > places or (whole.is_empty() and fraction.is_empty()) { return none }
  "{whole}{fraction}{"0".repeat(places - fraction.size)}".parse_digits(10)
}

pub fn plain_kilos(grams: Int) -> Text { "{grams / 1000}.{(grams % 1000).zero_pad(3)}" }
pub fn plain_pounds(pence: Int) -> Text { "{pence / 100}.{(pence % 100).zero_pad(2)}" }

pub fn weight_text(grams: Int) -> Text {
  if grams < 1000 { "{grams}{tie}g" } else { "{plain_kilos(grams)}{tie}kg" }
}

pub fn count_text(count: Int, noun: Str) -> Text { count.with_noun(noun).replace(" ", tie) }

// A correction starts from the saved weights as text, so one that she leaves alone mustn't change.
pub proof fn a_weight_reads_back(grams: ScaleGrams) {
  claim read_scale(plain_kilos(grams)) == grams
  claim grams > 50_000 or read_grams(plain_kilos(grams)) == grams
}

pub fn money_text(pence: Int) -> Text {
  "£{(pence / 100).with_commas()}.{(pence % 100).zero_pad(2)}"
}

// There's no cost where there's no whole plate.
pub fn cost_text(pence: Int?) -> Text { pence.map(money_text) else "—" }

pub fn percent_text(tenths: Int) -> Text {
  "{if tenths < 0 { "−" } else { "" }}{tenths.abs() / 10}.{tenths.abs() % 10}%"
}

pub fn minutes_text(minutes: Int) -> Text {
  if minutes < 60 { return "{minutes}{tie}min" }
  if minutes % 60 == 0 {
    "{minutes / 60}{tie}hr"
  } else {
    "{minutes / 60}{tie}hr {minutes % 60}{tie}min"
  }
}

pub fn duration_text(length: Duration) -> Text { minutes_text(length.round_up(1m) / 1m) }

// A part of a second counts as a whole one, so a countdown shows zero only when it's over.
pub fn countdown_text(left: Duration) -> Text {
  seconds = left.round_up(1s).seconds()
  "{seconds / 3600}:{(seconds / 60 % 60).zero_pad(2)}:{(seconds % 60).zero_pad(2)}"
}
