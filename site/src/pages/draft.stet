// What she has typed on a stage's page, and the queries that it can raise.
import json { Json }
import ../parts/field { Query }
import ../rules/attempt { Attempt }
import ../rules/carving { Fit, heaviest_plate, lightest_plate }
import ../rules/joint { Clash, Joint, Reading, Refusal, Stage, Stockpot }
import ../rules/measures {
  Grams, plain_kilos, plain_pounds, read_grams, read_pence, read_scale, tie, weight_text,
}
import ../rules/practice { usual_minutes }
import ./recipe

pub data Draft {
  weight: Text = "",
  is_in_tray: Bool = false,
  kept: Text = "",
  worth: Text = "",
  minutes: Text = "",
}

pub Draft is Json

const weight_query = Query {
  field: "weight",
  words: "Write the weight in kilograms, such as 4.850, up to 50.",
}

const kept_query = Query { field: "kept", words: "Write their weight in kilograms, such as 0.450." }
const worth_query = Query { field: "worth", words: "Write their worth by the kilo, such as 2.50." }

// No roasting time is suggested for a real joint, since that's for the chef to judge.
pub fn Draft.fresh(joint: Joint) -> Draft {
  stage = joint.stage() else return Draft {}
  if stage == :roast and joint.pace == :real { return Draft {} }
  Draft { minutes: "{usual_minutes(stage)}" }
}

pub fn Draft.of(reading: Reading) -> Draft {
  weighed = Draft { weight: plain_kilos(reading.grams), is_in_tray: reading.is_in_tray }
  stockpot = reading.stockpot
  if stockpot.grams == 0 { return weighed }
  Draft {
    ..weighed,
    kept: plain_kilos(stockpot.grams),
    worth: plain_pounds(stockpot.pence_per_kilo),
  }
}

pub fn Draft.reading(self, joint: Joint, stage: Stage) -> Reading {
  // If a tray is on the invoice, or one that's given later would come off any weighing, the tick
  // that's sent is the one that she set. Otherwise there's no tick on the page, and none is sent.
  spec is_hers = joint.tray > 0 or any weighed in joint.weighings { weighed.is_in_tray }
  claim if succeeds { result.is_in_tray == (is_hers and @is_in_tray) }

  is_in_tray = @is_in_tray and joint.offers_ticks()
  grams = read_scale(@weight) else fail weight_query
  if grams == 0 and stage != :hold { fail weight_query }
  if Grams.of(grams) is none and not is_in_tray { fail weight_query }
  Reading {
    stage,
    grams,
    is_in_tray,
    stockpot: if stage == :trim { @stockpot() } else { Stockpot {} },
  }
}

// Whether the stage is over, and this says something other than what was written. It goes by the
// figures, so "3" doesn't differ from "3.000".
pub fn Draft.differs(self, joint: Joint, stage: Stage) -> Bool {
  written = Draft.of(joint.reading(stage) else return false)
  (@reading(joint, stage) != written.reading(joint, stage)) catch _ { true }
}

fn Draft.stockpot(self) -> Stockpot {
  if @kept.is_blank() and @worth.is_blank() { return Stockpot {} }
  grams = read_grams(@kept) else fail kept_query
  if grams == 0 { return Stockpot {} }
  Stockpot { grams, pence_per_kilo: read_pence(@worth) else fail worth_query }
}

// `tray` is the one on the invoice, which matters only to a ticked reading.
pub fn query_for(refused: Attempt, refusal: Refusal, tray: Int = 0) -> Query {
  field = match refused {
    :reading(_) => "weight"
    :carving(_) => "new-weight"
    :carving_correction(_, _) | :striking_out(_) => "old-weight"
    :invoice(_, _) => if refusal is :wrong_tray(_) { "tray" } else { "paid" }
  }

  taken_off = if refused is :reading(reading) and reading.is_in_tray { tray } else { 0 }
  Query { field, words: "{reason(refusal, taken_off)} Nothing has been changed.", refused }
}

fn reason(refusal: Refusal, tray: Int) -> Text {
  match refusal {
    :no_more_than_tray(grams) =>
      "The tray alone is {weight_text(grams)}, so with meat in it the scale must show more."
    :too_heavy => "Without its tray, a joint can be 50{tie}kg at most."
    :heavier_than_before(grams) => "Can that be right? It was only {weight_text(grams)} at the weighing before, and a joint can’t gain. "
      + (if tray == 0 { "Look for a tray on the scale" } else { "Check the tray on the invoice" })
      + ", or turn back and correct that weight."
    :lighter_than_after(grams) => {
      order = if tray == 0 { "" } else { " If that one should be ticked too, tick it first." }
      "It was still {weight_text(grams)} at the weighing after, and a joint can’t gain.{order}"
    }
    :more_than_rested(fit) =>
      "The carvings and what’s left can’t come to more than the rested weight. {advice(fit, tray)}"
    :no_meat(fit) => "Some meat must be either served or left. {advice(fit, tray)}"
    :not_plate_sized(fit) => "A plate is from {lightest_plate}{tie}g to {heaviest_plate}{tie}g of meat. {advice(fit, tray)}"
    :only_meat =>
      "Some meat must be either served or left. Nothing was left, and nothing else was served."
    :struck_out => "That carving has been struck out."
    :more_than_came_off(grams) => "That means {weight_text(grams)} was trimmed off, which is less than was kept for the stockpot."
    :trimmings_dearer_than_joint =>
      "That would make the trimmings dearer by the kilo than the joint itself."
    :wrong_tray(clash) => clash_reason(clash)
    :out_of_turn => "This stage isn’t waiting to be weighed."
  }
}

fn clash_reason(clash: Clash) -> Text {
  match clash {
    :fills_reading(stage, shown) =>
      "The scale showed only {weight_text(shown)} on the {recipe.title(stage)} page, tray and all."
    :too_heavy(stage) =>
      "That would put the joint over 50{tie}kg on the {recipe.title(stage)} page."
    :gain(stage, before, after) =>
      "That would take the joint from {weight_text(before)} to {weight_text(after)} on the "
        + "{recipe.title(stage)} page, and a joint can’t gain. Check your readings and ticks."
    :too_little_trimmed => "That would mean less was trimmed off than was kept for the stockpot."
    :dear_trimmings =>
      "That tray would make the trimmings dearer by the kilo than the joint itself."
    :more_than_rested => "The carvings and what’s left would come to more than the rested weight."
    :no_meat => "Some meat must be either served or left, and that would leave none."
    :practice_joint => "The practice joint has no tray."
  }
}

fn advice(fit: Fit, tray: Int) -> Text {
  match fit {
    :at_most(grams) => "The most that fits is {fit_text(grams, tray)}."
    :at_least(grams) => "The least that fits is {fit_text(grams, tray)}."
    :no_weight => "There’s no room for this carving at any weight."
  }
}

fn fit_text(grams: Int, tray: Int) -> Text {
  if tray == 0 { return weight_text(grams) }
  "{weight_text(grams)}, which is {weight_text(grams + tray)} with the tray"
}
