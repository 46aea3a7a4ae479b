// What she's told when the joint refuses an entry.
import ../rules/attempt { Attempt }
import ../rules/carving { Fit, heaviest_plate, lightest_plate }
import ../rules/joint { Joint, Refusal, Stage }
import ../rules/measures { tie, weight_text }
import ./recipe

pub fn explain(refusal: Refusal, refused: Attempt, joint: Joint) -> Text {
  "{reason(refusal, refused.tray_on_scale(joint))} Nothing has been changed."
}

// `tray` is what was on the scale with the meat, so that she can be told what it should show.
fn reason(refusal: Refusal, tray: Int) -> Text {
  match refusal {
    :no_more_than_tray(grams) =>
      "The tray alone is {weight_text(grams)}, so with meat in it the scale must show more."
    :too_heavy => "Without its tray, a joint can be 50{tie}kg at most."
    :heavier_than_before(grams) => "Can that be right? It was only {weight_text(grams)} at the weighing before, and a joint can’t gain. "
      + (if tray == 0 { "Look for a tray on the scale" } else { "Check the tray on the invoice" })
      + ", or turn back and correct that weight."
    :lighter_than_after(grams) => {
      order = if tray == 0 { "" } else { " If that one should be ticked too, tick it first." }
      "It was still {weight_text(grams)} at the weighing after, and a joint can’t gain.{order}"
    }
    :more_than_rested(fit) =>
      "The carvings and what’s left can’t come to more than the rested weight. {advice(fit, tray)}"
    :no_meat(fit) => "Some meat must be either served or left. {advice(fit, tray)}"
    :not_plate_sized(fit) => "A plate is from {lightest_plate}{tie}g to {heaviest_plate}{tie}g of meat. {advice(fit, tray)}"
    :only_meat =>
      "Some meat must be either served or left. Nothing was left, and nothing else was served."
    :struck_out => "That carving has been struck out."
    :more_than_came_off(grams) => "That means {weight_text(grams)} was trimmed off, which is less than was kept for the stockpot."
    :trimmings_dearer_than_joint =>
      "That would make the trimmings dearer by the kilo than the joint itself."
    :wrong_tray(stage, meat, rule) => tray_reason(stage, meat, rule)
    :tray_on_practice_joint => "The practice joint has no tray."
    :out_of_turn => "This stage isn’t waiting to be weighed."
  }
}

// On the invoice she's changing the tray and not a weight, so the same rules are put another way.
fn tray_reason(stage: Stage, meat: Int, rule: Refusal) -> Text {
  page = "the {recipe.title(stage)} page"
  match rule {
    :no_more_than_tray(tray) =>
      "The scale showed only {weight_text(meat + tray)} on {page}, tray and all."
    :too_heavy => "That would put the joint over 50{tie}kg on {page}."
    :heavier_than_before(before) =>
      "That would take the joint from {weight_text(before)} to {weight_text(meat)} on {page}, "
        + "and a joint can’t gain. Check your readings and ticks."
    :more_than_came_off(_) => "That would mean less was trimmed off than was kept for the stockpot."
    :trimmings_dearer_than_joint =>
      "That tray would make the trimmings dearer by the kilo than the joint itself."
    :more_than_rested(_) =>
      "The carvings and what’s left would come to more than the rested weight."
    :no_meat(_) => "Some meat must be either served or left, and that would leave none."
    else => panic("a tray can break no other rule")
  }
}

fn advice(fit: Fit, tray: Int) -> Text {
  match fit {
    :at_most(grams) => "The most that fits is {fit_text(grams, tray)}."
    :at_least(grams) => "The least that fits is {fit_text(grams, tray)}."
    :no_weight => "There’s no room for this carving at any weight."
  }
}

fn fit_text(grams: Int, tray: Int) -> Text {
  if tray == 0 { return weight_text(grams) }
  "{weight_text(grams)}, which is {weight_text(grams + tray)} with the tray"
}
