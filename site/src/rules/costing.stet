// What a joint's record comes to, in money and in plates. Nothing here is saved, so a corrected
// entry changes every figure that follows from it.
import ./joint { Joint, Stage }
import ./measures { Portion, Price, Weight }

// Where the money that was paid has gone, in pence.
pub data Account { meat: Int, stockpot: Int }

// The stockpot's credit is rounded down, and the meat that's left carries all the rest.
pub fn account(joint: Joint) -> Account {
  claim result.meat + result.stockpot == joint.paid
  claim result.stockpot == joint.stockpot.grams * joint.stockpot.pence_per_kilo / 1000

  // However she values the trimmings, they never make the meat look free.
  claim result.stockpot >= 0 and result.meat > 0

  credit = joint.stockpot.grams * joint.stockpot.pence_per_kilo / 1000
  Account { meat: joint.paid - credit, stockpot: credit }
}

// The stages, and then the carving, which is a step of its own only if something was wasted.
pub type Step = weigh | trim | roast | rest | hold | carve

// The stage whose weighing ends a step. The carving has no weighing of its own.
pub table Step.stage(self) -> Stage? {
  :weigh => :weigh
  :trim  => :trim
  :roast => :roast
  :rest  => :rest
  :hold  => :hold
  :carve => none
}

// How things stood at the end of one step, and what that step alone took.
pub data Line {
  key step: Step,
  grams: Weight,
  grams_lost: Int,
  plates: Int,
  plates_lost: Int,
  portion_cost: Price?,
}

// Once the test is over, the last line is that of the servable meat.
pub fn lines(joint: Joint, portion: Portion) -> List<Line> {
  claim result.size
    == if joint.weighings.size == 5 and joint.waste_grams() > 0 { 6 } else { joint.weighings.size }
  claim every i in 0..result.size { result[i] == line_at(joint, portion, i) }
  claim never panics

  List.filled_by(step_count(joint), position => line_at(joint, portion, position))
}

fn step_count(joint: Joint) -> Size {
  if joint.is_finished() and joint.waste_grams() > 0 { Step.all.size } else { joint.weighings.size }
}

fn line_at(joint: Joint, portion: Portion, position: Int) -> Line {
  require 0 <= position < step_count(joint)
  claim Int(result.step) == position and result.grams == weight_after(joint, position)

  // Only whole plates count, since nobody can be sold the end that's left over.
  claim result.plates * portion <= result.grams < (result.plates + 1) * portion
  claim (result.portion_cost is none) == (result.plates == 0)

  // Weighing it takes nothing, and each later step takes what has gone since the one before.
  claim if position == 0 {
    result.grams_lost == 0 and result.plates_lost == 0
  } else {
    result.grams + result.grams_lost == weight_after(joint, position - 1)
  }

  // At every step, the plates and any credit so far pay the invoice, to within a penny a plate.
  claim if result.portion_cost is some(cost) {
    credit = if result.step == :weigh { 0 } else { account(joint).stockpot }
    0 <= cost * result.plates + credit - joint.paid < result.plates
  }

  grams = weight_at(joint, position)
  before: Int = weight_at(joint, max(position - 1, 0))
  plates = grams / portion

  // Until it's trimmed, the joint carries the whole invoice.
  carried: Int = if position == 0 { joint.paid } else { account(joint).meat }

  Line {
    step: Step.all[position],
    grams,
    grams_lost: before - grams,
    plates,
    plates_lost: before / portion - plates,
    portion_cost: cost_each(carried, plates),
  }
}

// Held is served + waste + left, and carved is served + left.
spec fn weight_after(joint: Joint, position: Int) -> Int {
  left = joint.weighings.last()?.grams else 0
  match position {
    4 => joint.served_grams() + joint.waste_grams() + left
    5 => joint.served_grams() + left
    else => joint.weighings.get(position)?.grams else 0
  }
}

fn weight_at(joint: Joint, position: Int) -> Weight {
  if position < Int(Step.hold) { return Weight(joint.weighings[position].grams) }
  servable = joint.served_grams() + joint.weighings[Int(Stage.hold)].grams

  // What was carved had been held too, so the cupboard is never blamed for it.
  Weight(if position == Int(Step.hold) { servable + joint.waste_grams() } else { servable })
}

// It's rounded up, so the plates always cover the money, and a penny less on each wouldn't.
fn cost_each(pence: Price, plates: Int) -> Price? {
  require plates >= 0
  claim (result is none) == (plates == 0)
  claim if result is some(cost) { (cost - 1) * plates < pence <= cost * plates }

  if plates == 0 { none } else { pence.ceil_div(plates) }
}

// The plates that went out, and what a portion would cost if their average were her stated size.
pub data Service { plates: Int, average: Portion, portion_cost: Price }

// This is none until the last weighing, or if nothing was served.
pub fn service(joint: Joint) -> Service? {
  claim (result is none) == (joint.weighings.size < 5 or joint.served_grams() == 0)
  claim if result is some(it) {
    it.plates == joint.plates_served()
      and it.average * it.plates <= joint.served_grams() < (it.average + 1) * it.plates
      and lines(joint, it.average).last()?.portion_cost == it.portion_cost
  }

  claim never panics

  plates = joint.plates_served()
  if not joint.is_finished() or plates == 0 { return none }

  average = Portion(joint.served_grams() / plates)
  servable = line_at(joint, average, step_count(joint) - 1)
  portion_cost =
    servable.portion_cost else panic("what was served makes one average plate at least")
  Service { plates, average, portion_cost }
}

// How much of the delivered weight is left at the last line, to the nearest percent.
pub fn yield_percent(so_far: [Line]) -> Int {
  // It's within half a percent of the truth, and an exact half goes up.
  claim if so_far.last() is some(left) {
    delivered = so_far[0].grams
    (2 * result - 1) * delivered <= 200 * left.grams < (2 * result + 1) * delivered
  }

  claim if so_far.is_empty() { result == 100 }

  last = so_far.last() else return 100
  (last.grams * 100 + so_far[0].grams / 2) / so_far[0].grams
}

// The plates of the last line and the stockpot pay for the joint between them.
pub proof fn plates_cover_the_invoice(joint: Joint, portion: Portion) {
  claim if lines(joint, portion).last() is some(last) and last.portion_cost is some(cost) {
    0 <= cost * last.plates + account(joint).stockpot - joint.paid < last.plates
  }
}

// Each plate that goes is put down to the step that took it, and no step gives one back.
pub proof fn every_plate_is_counted(joint: Joint, portion: Portion) {
  spec all = lines(joint, portion)
  claim every i in 1..all.size {
    all[i].plates_lost >= 0 and all[i].plates + all[i].plates_lost == all[i - 1].plates
  }
}

// What's left and what each step took come to the delivered weight.
pub proof fn every_gram_is_counted(joint: Joint, portion: Portion) {
  spec all = lines(joint, portion)
  claim every line in all { line.grams_lost >= 0 }
  claim if all.last() is some(last) {
    last.grams + all.sum(line => line.grams_lost) == joint.weighings[0].grams
  }
}

// Each gram of the rested joint is served, waste, left or taken by the cupboard.
pub proof fn every_rested_gram_is_in_one_place(joint: Joint, portion: Portion) {
  require joint.weighings.size == 5

  spec left = joint.weighings[4].grams
  spec taken = lines(joint, portion)[4].grams_lost
  claim joint.served_grams() + joint.waste_grams() + left + taken == joint.weighings[3].grams
  claim joint.served_grams() >= 0 and joint.waste_grams() >= 0 and left >= 0 and taken >= 0
}

// Moving weight between served, waste and left never changes what the cupboard took.
pub proof fn the_cupboard_is_never_blamed(one: Joint, other: Joint, portion: Portion) {
  require one.weighings.size == 5 and other.weighings.size == 5
  require one.weighings[3].grams == other.weighings[3].grams
  require one.served_grams() + one.waste_grams() + one.weighings[4].grams
    == other.served_grams() + other.waste_grams() + other.weighings[4].grams

  claim lines(one, portion)[4].grams_lost == lines(other, portion)[4].grams_lost
  claim lines(one, portion)[4].plates_lost == lines(other, portion)[4].plates_lost
}

// Bone is never costed as meat, and a plate that was sold never as a loss.
pub proof fn the_last_line_is_the_servable_meat(joint: Joint, portion: Portion) {
  require joint.weighings.size == 5

  claim lines(joint, portion).last() is some(last)
    and last.grams == joint.served_grams() + joint.weighings[4].grams
    and (last.step == :hold or last.grams_lost == joint.waste_grams())
}

// What the scale showed at a stage, less the tray if she ticked it.
spec fn meat_entered(joint: Joint, stage: Stage) -> Int? {
  entered = try joint.reading(stage)
  if entered.is_in_tray { entered.grams - joint.tray } else { entered.grams }
}

// The same joint gets the same costing, whatever its tray and whichever weighings were in it. The
// other may have no tray at all.
pub proof fn a_tray_is_never_costed(one: Joint, other: Joint, portion: Portion) {
  require one.paid == other.paid and one.stockpot == other.stockpot
  require one.carvings == other.carvings
  require every stage: Stage { meat_entered(one, stage) == meat_entered(other, stage) }

  claim lines(one, portion) == lines(other, portion)
  claim account(one) == account(other) and service(one) == service(other)
  claim one.most_left() == other.most_left()
}

// With no tray, a joint is costed at just what she typed, whatever ticks it has kept.
pub proof fn no_tray_takes_nothing_off(joint: Joint, stage: Stage) {
  require joint.tray == 0

  claim joint.weighing(stage)?.grams == joint.reading(stage)?.grams
}

// The sheet gives the yield after each step, and it never looks better than it did before.
pub proof fn the_yield_never_rises(joint: Joint, portion: Portion, steps: Int) {
  require 0 <= steps < lines(joint, portion).size

  spec all = lines(joint, portion)
  claim 0 <= yield_percent(all[..steps + 1]) <= yield_percent(all[..steps]) <= 100
}

// A credit at the trim can rightly bring the cost down, as when the trimmings come out of the end
// that was left over. Nothing else ever does.
pub proof fn only_a_credit_lowers_the_cost(joint: Joint, portion: Portion, position: Int) {
  require 1 <= position < lines(joint, portion).size
  require position != Int(Stage.trim) or account(joint).stockpot == 0

  spec all = lines(joint, portion)
  claim if all[position].portion_cost is some(after) {
    all[position - 1].portion_cost is some(before) and before <= after
  }
}
