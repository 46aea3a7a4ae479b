// Why a joint won't take an entry.
part of joint

pub type Refusal =
  | no_more_than_tray(tray: Tray)
  | too_heavy
  | heavier_than_before(grams: Grams)
  | lighter_than_after(grams: Grams)
  | more_than_rested(fit: Fit)
  | no_meat(fit: Fit)
  | not_plate_sized(fit: Fit)
  | only_meat
  | struck_out
  | more_than_came_off(grams: Int)
  | trimmings_dearer_than_joint
  // With a new tray, the weighing at `stage` would be of `meat` grams, and would break this rule.
  | wrong_tray(stage: Stage, meat: Int, rule: Refusal)
  | tray_on_practice_joint
  | out_of_turn

spec fn is_nearest(fit: Fit, tried: Int, is_taken: fn(Int) -> Bool) -> Bool {
  match fit {
    :at_most(most) => most < tried
      and is_taken(most)
      and every grams: Int { grams <= most or not is_taken(grams) }
    :at_least(least) => least > tried
      and is_taken(least)
      and every grams: Int { grams >= least or not is_taken(grams) }
    :no_weight => every grams: Int { not is_taken(grams) }
  }
}
