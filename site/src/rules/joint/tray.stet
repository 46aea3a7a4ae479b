// What comes off a reading for the tray, and correcting the invoice that gives it.
part of joint

// What she entered for a stage that's over.
pub fn Joint.reading(self, stage: Stage) -> Reading? {
  claim (result is none) == (@weighing(stage) is none)
  claim if result is some(entered) and @weighing(stage) is some(weighed) {
    entered.stage == stage
      and entered.is_in_tray == weighed.is_in_tray
      and @less_tray(entered) == weighed.grams
  }

  weighed = try @weighing(stage)
  grams = if weighed.is_in_tray { weighed.grams + @tray } else { weighed.grams }
  Reading { stage, grams, is_in_tray: weighed.is_in_tray, stockpot: @stockpot }
}

// Ticks outlast a cleared tray, and she has to be able to put them all right before the next one.
pub fn Joint.offers_ticks(self) -> Bool { @tray > 0 or @weighings.any(it => it.is_in_tray) }

// The joint's own weight at a reading. It's below 0 if the scale shows less than the tray.
pub fn Joint.meat_in(self, reading: Reading) -> Int {
  claim result == @less_tray(reading)

  if reading.is_in_tray { reading.grams - @tray } else { reading.grams }
}

spec fn Joint.less_tray(self, reading: Reading) -> Int {
  reading.grams - if reading.is_in_tray { @tray } else { 0 }
}

// With no tray, no rule stands in the way of changing a tick, and the change moves no weight.
pub proof fn a_tick_is_free_without_a_tray(joint: Joint, stage: Stage, is_in_tray: Bool) {
  claim if joint.tray == 0 and joint.reading(stage) is some(entered) {
    changed = Reading { ..entered, is_in_tray }
    joint.objection_to(changed) is none and joint.meat_in(changed) == joint.meat_in(entered)
  }
}

// The price and the tray are judged together, since the stockpot's limit goes by both.
pub fn Joint.correct_invoice(edit self, paid: Price, tray: Tray) {
  claim succeeds == (old self).takes_invoice(paid, tray)
  claim identical(
    self,
    if fails { old self } else { Joint { ..old self, paid, tray, weighings: @weighings } },
  )

  // Her readings and ticks are kept, so a ticked weighing follows the tray and no other moves.
  claim every stage: Stage { @reading(stage) == old @reading(stage) }
  claim @weighings.size == old @weighings.size
  claim every position, before in old @weighings {
    after = @weighings[position]
    after == Weighing { ..before, grams: after.grams }
      and (after.grams == before.grams or (before.is_in_tray and tray != old @tray))
  }

  if @objection_to_invoice(paid, tray) is some(refusal) { fail refusal }

  @weighings = @weighings.map(it => Weighing { ..it, grams: Grams(it.meat_with(@tray, tray)) })
  @paid = paid
  @tray = tray
}

fn Weighing.meat_with(self, old_tray: Tray, new_tray: Tray) -> Int {
  if @is_in_tray { @grams + old_tray - new_tray } else { @grams }
}

// Whether her readings, less this tray where they're ticked, keep every rule at this price.
spec fn Joint.takes_invoice(self, paid: Int, tray: Int) -> Bool {
  count = @weighings.size
  (@pace == :real or tray == 0)
    and (every at in 0..count { is_joint_sized(at, @weight_with(tray, at)) })
    and (every at in 1..count { @weight_with(tray, at) <= @weight_with(tray, at - 1) })
    and (count < 2 or @stockpot.fits(paid, @weight_with(tray, 0), @weight_with(tray, 1)))
    and (count < 4
      or adds_up(
        @weight_with(tray, 3),
        @served_grams(),
        @waste_grams(),
        if count == 5 { @weight_with(tray, 4) } else { none },
      ))
}

spec fn Joint.weight_with(self, tray: Int, position: Int) -> Int {
  weighed = @weighings.get(position) else return 0
  shown = weighed.grams + if weighed.is_in_tray { @tray } else { 0 }
  shown - if weighed.is_in_tray { tray } else { 0 }
}

// These are the rules of `objection_to`. The weights all move at once, so each is judged beside the
// others as they would then be.
fn Joint.objection_to_invoice(self, paid: Price, tray: Tray) -> Refusal? {
  if @pace == :practice and tray > 0 { return :tray_on_practice_joint }

  weights = @weighings.map(it => it.meat_with(@tray, tray))
  for position, meat in weights {
    stage = Stage.all[position]
    broken =
      objection_to_size(stage, meat, tray) else objection_to_gain(weights.get(position - 1), meat)
    if broken is some(rule) { return :wrong_tray(stage, meat, rule) }
  }

  [delivered, trimmed, ..] = weights else return none
  if @stockpot.objection(paid, Grams(delivered), Grams(trimmed)) is some(rule) {
    // The tray isn't blamed for a price that would be too low with the old tray too.
    if rule is :trimmings_dearer_than_joint and @stockpot.is_dearer(paid, @weighings[0].grams) {
      return rule
    }

    return :wrong_tray(:trim, trimmed, rule)
  }

  (rested, left) = (try weights.get(Int(Stage.rest)), weights.get(Int(Stage.hold)))
  if @objection_to_rested(rested, left) is some(rule) { return :wrong_tray(:rest, rested, rule) }
  meat = try left
  :wrong_tray(:hold, meat, try @objection_to_left(rested, meat))
}
