// The record of one joint: what was paid, what it weighed after each stage, what was carved from it
// and the timer that's set for it. Other files can read a Joint, but only the functions here can
// change one.
import json { Json }
import ./carving { Carving, Cut, Fit, heaviest_plate, lightest_plate, nearest_fit }
import ./measures { Grams, Minutes, Pence, Price, ScaleGrams, Tray }
import ./timer { Pace, Timer }

pub type Stage = weigh | trim | roast | rest | hold

pub fn Stage.has_wait(self) -> Bool {
  claim result == (Int(self) > Int(Stage.trim))

  self is :roast | :rest | :hold
}

fn Stage.least_grams(self) -> Int {
  if self == :hold { 0 } else { 1 }
}

// The trimmings that she keeps, and what she reckons they're worth.
pub data Stockpot { grams: Grams = 0, pence_per_kilo: Pence = 0 }

// What she enters at the end of a stage. `grams` is what the scale shows, and `stockpot` counts
// only at the trim. The last weighing is of what's left, so that one may be nothing.
pub data Reading {
  stage: Stage,
  grams: ScaleGrams,
  is_in_tray: Bool = false,
  stockpot: Stockpot = Stockpot {},
} where grams > 0 or stage == :hold

// A finished stage, with the timer that ran its wait. `grams` is the meat alone, so that nothing
// which reads it can count the tray.
pub data Weighing { grams: Grams, at: Moment, timer: Timer?, is_in_tray: Bool = false }

pub fn Weighing.was_cut_short(self) -> Bool { @timer is some(wait) and wait.is_running(@at) }

pub type Refusal =
  | no_more_than_tray(tray: Tray)
  | too_heavy
  | heavier_than_before(grams: Grams)
  | lighter_than_after(grams: Grams)
  | more_than_rested(fit: Fit)
  | no_meat(fit: Fit)
  | not_plate_sized(fit: Fit)
  | only_meat
  | struck_out
  | more_than_came_off(grams: Int)
  | trimmings_dearer_than_joint
  | wrong_tray(Clash)
  | out_of_turn

// Which rule a new tray would make her readings break.
pub type Clash =
  | fills_reading(stage: Stage, shown: Int)
  | too_heavy(stage: Stage)
  | gain(stage: Stage, before: Int, after: Int)
  | too_little_trimmed
  | dear_trimmings
  | more_than_rested
  | no_meat
  | practice_joint

pub data StillWaiting { left: Duration }

pub type Joint {
  pub readonly paid: Price,
  pub readonly pace: Pace,
  pub readonly tray: Tray = 0,
  pub readonly weighings: List<Weighing> = [],  // One for each finished stage, in their order.
  pub readonly stockpot: Stockpot = Stockpot {},
  pub readonly timer: Timer? = none,
  pub readonly carvings: List<Carving> = [],
  last_carving_id: Int = 0,
}
  claim @weighings.size <= Stage.all.size
  claim @pace == :real or @tray == 0
  // The joint never gains weight.
  // allow(slow-guard): there are five weighings at most.
  claim every later in 0..@weighings.size {
    every earlier in 0..later { @weighings[later].grams <= @weighings[earlier].grams }
  }
  claim every position, weighed in @weighings { weighed.grams > 0 or position == Int(Stage.hold) }
  // Only a rested joint is carved, and then its weights add up.
  claim if @weighings.get(Int(Stage.rest)) is some(rested) {
    adds_up(
      rested.grams,
      @carvings.sum(it => it.cut.served_grams()),
      @carvings.sum(it => it.cut.waste_grams()),
      @weighings.get(Int(Stage.hold))?.grams,
    )
  } else {
    @carvings.is_empty()
  }
  claim every it in @carvings { is_plate_sized(it.cut.plates(), it.cut.served_grams()) }
  // The stockpot gets only what the knife took off, at no more than the joint cost by the kilo.
  claim if @weighings.size < 2 {
    @stockpot == Stockpot {}
  } else {
    @stockpot.grams <= @weighings[0].grams - @weighings[1].grams
      and @stockpot.pence_per_kilo * @weighings[0].grams <= @paid * 1000
  }
  // These bind any method that's added later, too. Only her own entries move the money.
  claim every method except [correct_invoice] { @paid == old @paid and @tray == old @tray }
  claim every method except [weigh, correct] { @stockpot == old @stockpot }
  claim every method except [weigh, correct, correct_invoice] { @weighings == old @weighings }
  claim every method except [carve, correct_carving, strike_out_carving] {
    @carvings == old @carvings
  }
  claim every method { @pace == old @pace }
  // Nothing removes the provisional mark.
  claim every method {
    if old @is_provisional() { @is_provisional() }
  }
  claim every method {
    if old @hides_no_short_wait() { @hides_no_short_wait() }
  }
  // A timer starts with no presses, so it never has fewer minutes or an earlier bell than at first.
  claim every method {
    if old @timer is some(before) and @timer is some(after) {
      every minutes: Int {
        every bell: Moment {
          after.keeps(minutes, bell) or not before.keeps(minutes, bell)
        }
      }
    }
  }

// No more comes off the joint than it weighed once rested, and some meat is served or left. Until
// the last weighing, `left` is none, and all that isn't carved may still be there.
spec fn adds_up(rested: Int, served: Int, waste: Int, left: Int?) -> Bool {
  match left {
    some(grams) => served + waste + grams <= rested and served + grams > 0
    none => served + waste <= rested and waste < rested
  }
}

spec fn is_plate_sized(plates: Int, grams: Int) -> Bool { 50 * plates <= grams <= 1000 * plates }

// Unless a real joint is marked provisional, each of its waits was timed, and lasted for all the
// minutes that she asked for. A new joint starts out so, and every method keeps it so.
spec fn Joint.hides_no_short_wait(self) -> Bool {
  if @pace == :practice or @is_provisional() { return true }
  if @timer is some(wait) and not wait.runs_its_real_minutes() { return false }

  every position in Int(Stage.roast)..@weighings.size {
    weighed = @weighings[position]
    weighed.timer is some(wait) and weighed.at >= wait.started + 1m * wait.minutes
  }
}

pub Stockpot is Json
pub Weighing is Json
pub Joint is Json

pub fn Joint.new(paid: Price, pace: Pace, tray: Tray = 0) -> Joint {
  require pace == :real or tray == 0
  claim result.paid == paid and result.pace == pace and result.tray == tray
  claim result.weighings.is_empty() and result.timer is none
  claim not result.is_provisional()
  claim result.hides_no_short_wait()

  Joint { paid, pace, tray }
}

// The stage that's waiting for its weighing, or none once the test is over.
pub fn Joint.stage(self) -> Stage? {
  claim every stage: Stage { (result == stage) == (Int(stage) == @weighings.size) }

  Stage.all.get(@weighings.size)
}

pub fn Joint.weighing(self, stage: Stage) -> Weighing? { @weighings.get(Int(stage)) }

// What she entered for a stage that's over.
pub fn Joint.reading(self, stage: Stage) -> Reading? {
  claim (result is none) == (@weighing(stage) is none)
  claim if result is some(entered) and @weighing(stage) is some(weighed) {
    entered.stage == stage
      and entered.is_in_tray == weighed.is_in_tray
      and @less_tray(entered) == weighed.grams
  }

  weighed = try @weighing(stage)
  grams = if weighed.is_in_tray { weighed.grams + @tray } else { weighed.grams }
  Reading { stage, grams, is_in_tray: weighed.is_in_tray, stockpot: @stockpot }
}

// Ticks outlast a cleared tray, and she has to be able to put them all right before the next one.
pub fn Joint.offers_ticks(self) -> Bool { @tray > 0 or @weighings.any(it => it.is_in_tray) }

// The joint's own weight at a reading. It's below 0 if the scale shows less than the tray.
pub fn Joint.meat_in(self, reading: Reading) -> Int {
  claim result == @less_tray(reading)

  if reading.is_in_tray { reading.grams - @tray } else { reading.grams }
}

spec fn Joint.less_tray(self, reading: Reading) -> Int {
  reading.grams - if reading.is_in_tray { @tray } else { 0 }
}

// A joint weighs something, and 50 kg at most. Only the last weighing may find nothing.
spec fn is_joint_sized(position: Int, grams: Int) -> Bool {
  0 < grams <= 50_000 or (grams == 0 and position == Int(Stage.hold))
}

pub fn Joint.is_provisional(self) -> Bool { @weighings.any(weighing => weighing.was_cut_short()) }

pub fn Joint.plates_served(self) -> Int { @carvings.sum(it => it.cut.plates()) }
pub fn Joint.served_grams(self) -> Int { @carvings.sum(it => it.cut.served_grams()) }
pub fn Joint.waste_grams(self) -> Int { @carvings.sum(it => it.cut.waste_grams()) }

// What's still there: the latest weighing, less anything that has been carved since. It's none
// until the joint is weighed.
pub fn Joint.most_left(self) -> Int? {
  latest = try @weighings.last()
  if @stage() == :hold { latest.grams - @served_grams() - @waste_grams() } else { latest.grams }
}

// Fails if a weighing now would come before the bell. A reading that would be refused anyway is
// refused here, so that she isn't asked about the timer for nothing.
pub fn Joint.check_wait_is_over(self, reading: Reading, now: Moment) {
  claim fails == (@timer is some(timed) and now < timed.due)

  wait = @timer else return
  if not wait.is_running(now) { return }
  if @stage() != reading.stage { fail Refusal.out_of_turn }
  if @objection_to(reading) is some(refusal) { fail refusal }
  fail StillWaiting { left: wait.left(now) }
}

// Ends the current stage. If its timer is still running, that cuts the wait short.
pub fn Joint.weigh(edit self, reading: Reading, now: Moment) {
  spec meat = (old self).less_tray(reading)
  spec is_heavier = any earlier in old @weighings { meat > earlier.grams }
  spec is_in_turn =
    old @stage() == reading.stage and (old @timer is not none or not reading.stage.has_wait())
  spec is_early = old @timer is some(wait) and now < wait.due
  spec has_room = (old self).has_room_for_stockpot(reading)
    and (old self).has_room_for_carvings(reading.stage, meat)
  claim succeeds
    == (is_in_turn and is_joint_sized(Int(reading.stage), meat) and not is_heavier and has_room)
  claim if fails { identical(self, old self) }
  claim if succeeds {
    added = Weighing {
      grams: Grams(meat),
      at: now,
      timer: old @timer,
      is_in_tray: reading.is_in_tray,
    }

    @weighings == old @weighings + [added]
  }

  claim if succeeds { @is_provisional() == (old @is_provisional() or is_early) }
  claim if succeeds { @timer is none }  // No wait runs on the timer of the one before.
  claim @paid == old @paid
  claim @stockpot
    == if succeeds and reading.stage == :trim { reading.stockpot } else { old @stockpot }

  if @stage() != reading.stage { fail Refusal.out_of_turn }
  if reading.stage.has_wait() and @timer is none { fail Refusal.out_of_turn }
  if @objection_to(reading) is some(refusal) { fail refusal }

  grams = Grams(@meat_in(reading))
  @weighings.push(Weighing { grams, at: now, timer: @timer.take(), is_in_tray: reading.is_in_tray })
  if reading.stage == :trim { @stockpot = reading.stockpot }
}

spec fn Joint.has_room_for_stockpot(self, reading: Reading) -> Bool {
  if reading.stage == :weigh and @weighings.get(1) is some(trimmed) {
    return @stockpot.fits(@paid, @less_tray(reading), trimmed.grams)
  }

  if reading.stage != :trim { return true }
  delivered = @weighings.first() else return false
  reading.stockpot.fits(@paid, delivered.grams, @less_tray(reading))
}

spec fn Joint.has_room_for_carvings(self, stage: Stage, grams: Int) -> Bool {
  rested = @weighing(:rest) else return true
  match stage {
    :rest => adds_up(grams, @served_grams(), @waste_grams(), @weighing(:hold)?.grams)
    :hold => adds_up(rested.grams, @served_grams(), @waste_grams(), grams)
    else => true
  }
}

spec fn Stockpot.fits(self, paid: Int, delivered: Int, trimmed: Int) -> Bool {
  trimmed + @grams <= delivered and @pence_per_kilo * delivered <= paid * 1000
}

// Mends a slip in a stage that's over. No correction can make a short wait look like a full one.
pub fn Joint.correct(edit self, reading: Reading) {
  spec meat = (old self).less_tray(reading)
  spec is_over = Int(reading.stage) < old @weighings.size
  spec is_in_order = every position, other in old @weighings {
    (position >= Int(reading.stage) or meat <= other.grams)
      and (position <= Int(reading.stage) or meat >= other.grams)
  }

  spec has_room = (old self).has_room_for_stockpot(reading)
    and (old self).has_room_for_carvings(reading.stage, meat)
  claim succeeds
    == (is_over and is_joint_sized(Int(reading.stage), meat) and is_in_order and has_room)
  claim if fails {
    identical(self, old self)
  } else {
    @weighing(reading.stage) == Weighing {
      ..old @weighings[Int(reading.stage)],
      grams: Grams(meat),
      is_in_tray: reading.is_in_tray,
    }
  }

  claim every other: Stage {
    other == reading.stage or @weighing(other) == old @weighing(other)
  }

  claim @weighing(reading.stage)?.at == old @weighing(reading.stage)?.at
  claim @weighing(reading.stage)?.timer == old @weighing(reading.stage)?.timer
  claim @timer == old @timer and @paid == old @paid
  claim @is_provisional() == old @is_provisional()
  claim @stockpot
    == if succeeds and reading.stage == :trim { reading.stockpot } else { old @stockpot }

  if @weighing(reading.stage) is none { fail Refusal.out_of_turn }
  if @objection_to(reading) is some(refusal) { fail refusal }

  grams = Grams(@meat_in(reading))
  @weighings[Int(reading.stage)].grams = grams
  @weighings[Int(reading.stage)].is_in_tray = reading.is_in_tray
  if reading.stage == :trim { @stockpot = reading.stockpot }
}

// With no tray, no rule stands in the way of changing a tick, and the change moves no weight.
pub proof fn a_tick_is_free_without_a_tray(joint: Joint, stage: Stage, is_in_tray: Bool) {
  claim if joint.tray == 0 and joint.reading(stage) is some(entered) {
    changed = Reading { ..entered, is_in_tray }
    joint.objection_to(changed) is none and joint.meat_in(changed) == joint.meat_in(entered)
  }
}

// The price and the tray are judged together, since the stockpot's limit goes by both.
pub fn Joint.correct_invoice(edit self, paid: Price, tray: Tray) {
  claim succeeds == (old self).takes_invoice(paid, tray)
  claim identical(
    self,
    if fails { old self } else { Joint { ..old self, paid, tray, weighings: @weighings } },
  )

  // Her readings and ticks are kept, so a ticked weighing follows the tray and no other moves.
  claim every stage: Stage { @reading(stage) == old @reading(stage) }
  claim @weighings.size == old @weighings.size
  claim every position, before in old @weighings {
    after = @weighings[position]
    after == Weighing { ..before, grams: after.grams }
      and (after.grams == before.grams or (before.is_in_tray and tray != old @tray))
  }

  if @objection_to_invoice(paid, tray) is some(refusal) { fail refusal }

  @weighings = @weighings.map(it => Weighing { ..it, grams: Grams(it.meat_with(@tray, tray)) })
  @paid = paid
  @tray = tray
}

fn Weighing.meat_with(self, old_tray: Tray, new_tray: Tray) -> Int {
  if @is_in_tray { @grams + old_tray - new_tray } else { @grams }
}

// Whether her readings, less this tray where they're ticked, keep every rule at this price.
spec fn Joint.takes_invoice(self, paid: Int, tray: Int) -> Bool {
  count = @weighings.size
  (@pace == :real or tray == 0)
    and (every at in 0..count { is_joint_sized(at, @weight_with(tray, at)) })
    and (every at in 1..count { @weight_with(tray, at) <= @weight_with(tray, at - 1) })
    and (count < 2 or @stockpot.fits(paid, @weight_with(tray, 0), @weight_with(tray, 1)))
    and (count < 4
      or adds_up(
        @weight_with(tray, 3),
        @served_grams(),
        @waste_grams(),
        if count == 5 { @weight_with(tray, 4) } else { none },
      ))
}

spec fn Joint.weight_with(self, tray: Int, position: Int) -> Int {
  weighed = @weighings.get(position) else return 0
  shown = weighed.grams + if weighed.is_in_tray { @tray } else { 0 }
  shown - if weighed.is_in_tray { tray } else { 0 }
}

// The weights all move at once, so each is judged beside the others as they would then be.
fn Joint.objection_to_invoice(self, paid: Price, tray: Tray) -> Refusal? {
  if @pace == :practice and tray > 0 { return :wrong_tray(:practice_joint) }

  weights = @weighings.map(it => it.meat_with(@tray, tray))
  for position, grams in weights {
    stage = Stage.all[position]
    if grams < stage.least_grams() { return :wrong_tray(:fills_reading(stage, grams + tray)) }
    if Grams.of(grams) is none { return :wrong_tray(:too_heavy(stage)) }
    if weights.get(position - 1) is some(before) and grams > before {
      return :wrong_tray(:gain(stage, before, grams))
    }
  }

  [delivered, trimmed, ..] = weights else return none
  if @stockpot.grams > delivered - trimmed { return :wrong_tray(:too_little_trimmed) }
  if @stockpot.is_dearer(paid, Grams(delivered)) {
    if @stockpot.is_dearer(paid, @weighings[0].grams) { return :trimmings_dearer_than_joint }
    return :wrong_tray(:dear_trimmings)
  }

  room = (try weights.get(Int(Stage.rest))) - @served_grams() - @waste_grams()
  left = weights.get(Int(Stage.hold)) else room
  if room < 0 or left > room { return :wrong_tray(:more_than_rested) }
  if @served_grams() + left == 0 { return :wrong_tray(:no_meat) }
  none
}

// Why this reading can't stand beside the other entries, if it can't. It's judged by its meat
// alone.
pub fn Joint.objection_to(self, reading: Reading) -> Refusal? {
  // The weight that she's told of is that of the neighbour which stands in the way.
  claim if result is some(:heavier_than_before(grams)) {
    grams < @less_tray(reading) and @weighings.get(Int(reading.stage) - 1)?.grams == grams
  }

  claim if result is some(:lighter_than_after(grams)) {
    grams > @less_tray(reading) and @weighings.get(Int(reading.stage) + 1)?.grams == grams
  }

  // If the carvings stand in the way, she's told of the nearest weight that leaves room for them.
  claim if result is some(:more_than_rested(fit) | :no_meat(fit)) {
    is_nearest(
      fit,
      @less_tray(reading),
      grams => grams >= 0 and @has_room_for_carvings(reading.stage, grams),
    )
  }

  meat = @meat_in(reading)
  if meat < reading.stage.least_grams() { return :no_more_than_tray(@tray) }
  grams = Grams.of(meat) else return :too_heavy
  if @objection_from_carvings(reading.stage, grams) is some(refusal) { return refusal }

  position = Int(reading.stage)
  if @weighings.get(position - 1) is some(before) and grams > before.grams {
    return :heavier_than_before(before.grams)
  }

  if @weighings.get(position + 1) is some(after) and grams < after.grams {
    return :lighter_than_after(after.grams)
  }

  if reading.stage == :weigh and @weighing(:trim) is some(trimmed) {
    return @stockpot.objection(@paid, grams, trimmed.grams)
  }

  if reading.stage == :trim and @weighing(:weigh) is some(delivered) {
    return reading.stockpot.objection(@paid, delivered.grams, grams)
  }

  none
}

spec fn is_nearest(fit: Fit, tried: Int, is_taken: fn(Int) -> Bool) -> Bool {
  match fit {
    :at_most(most) => most < tried
      and is_taken(most)
      and every grams: Int { grams <= most or not is_taken(grams) }
    :at_least(least) => least > tried
      and is_taken(least)
      and every grams: Int { grams >= least or not is_taken(grams) }
    :no_weight => every grams: Int { not is_taken(grams) }
  }
}

// The carvings lie between the last two weighings. If there are none, those two are just
// neighbours, and are queried as any others are.
fn Joint.objection_from_carvings(self, stage: Stage, grams: Grams) -> Refusal? {
  rested = try @weighing(:rest)
  (served, waste) = (@served_grams(), @waste_grams())
  if stage == :hold and grams + served == 0 { return :no_meat(:at_least(1)) }
  if @carvings.is_empty() { return none }

  if stage == :hold and grams > rested.grams - served - waste {
    return :more_than_rested(:at_most(rested.grams - served - waste))
  }

  if stage != :rest { return none }
  accounted = served + waste + (@weighing(:hold)?.grams else 0)
  least = max(accounted, waste + 1)
  if grams < accounted { return :more_than_rested(:at_least(least)) }
  if grams < least { return :no_meat(:at_least(least)) }
  none
}

fn Stockpot.objection(self, paid: Price, delivered: Grams, trimmed: Grams) -> Refusal? {
  if @grams > delivered - trimmed { return :more_than_came_off(delivered - trimmed) }
  if @is_dearer(paid, delivered) { return :trimmings_dearer_than_joint }
  none
}

fn Stockpot.is_dearer(self, paid: Price, delivered: Grams) -> Bool {
  @pence_per_kilo * delivered > paid * 1000
}

// An id is never used twice, so a tab that's out of date can't correct the wrong carving.
pub fn Joint.carve(edit self, cut: Cut) {
  claim succeeds
    == (old self).takes(cut.plates(), cut.grams(), old @served_grams(), old @waste_grams())
  claim if fails {
    identical(self, old self)
  } else {
    @carvings == old @carvings + [Carving { id: @last_carving_id, cut }]
      and @last_carving_id > old @last_carving_id
  }

  claim identical(self, Joint {
    ..old self,
    carvings: @carvings,
    last_carving_id: @last_carving_id,
  })

  if @objection_to_cut(cut, @served_grams(), @waste_grams()) is some(refusal) { fail refusal }

  @last_carving_id += 1
  @carvings.push(Carving { id: @last_carving_id, cut })
}

pub fn Joint.correct_carving(edit self, id: Int, cut: Cut) {
  spec found = old @carvings.find_where(it => it.id == id)
  claim if found is some(at) {
    replaced = old @carvings[at].cut
    succeeds == (old self).takes(
      cut.plates(),
      cut.grams(),
      old @served_grams() - replaced.served_grams(),
      old @waste_grams() - replaced.waste_grams(),
    )
  } else {
    fails
  }

  claim if fails {
    identical(self, old self)
  } else {
    @carvings.size == old @carvings.size and every at, other in old @carvings {
      @carvings[at] == if at == found { Carving { id, cut } } else { other }
    }
  }

  claim identical(self, Joint { ..old self, carvings: @carvings })

  position = @carvings.find_where(it => it.id == id) else fail Refusal.struck_out
  was = @carvings[position].cut
  if cut is :waste(_) and @is_only_meat(was) { fail Refusal.only_meat }

  (served, waste) = (@served_grams() - was.served_grams(), @waste_grams() - was.waste_grams())
  if @objection_to_cut(cut, served, waste) is some(refusal) { fail refusal }

  @carvings[position].cut = cut
}

// A second press, or one from a page that's out of date, does nothing.
pub fn Joint.strike_out_carving(edit self, id: Int) {
  spec found = old @carvings.find_where(it => it.id == id)
  spec meat = old @served_grams() + (old @most_left() else 0)
  claim fails
    == (@stage() is none and found is some(at) and old @carvings[at].cut.served_grams() == meat)
  claim if succeeds and found is some(at) {
    @carvings == old @carvings[..at] + old @carvings[at + 1..]
  } else {
    identical(self, old self)
  }

  claim identical(self, Joint { ..old self, carvings: @carvings })

  position = @carvings.find_where(it => it.id == id) else return
  if @is_only_meat(@carvings[position].cut) { fail Refusal.only_meat }

  _ = @carvings.remove(position)
}

// Whether she sold out, and this carving is all that was served.
fn Joint.is_only_meat(self, cut: Cut) -> Bool {
  @weighing(:hold)?.grams == 0 and cut.served_grams() == @served_grams()
}

// Whether a carving keeps the rules, beside others of `served` and `waste` grams. Waste has no
// plates.
spec fn Joint.takes(self, plates: Int, grams: Int, served: Int, waste: Int) -> Bool {
  rested = @weighing(:rest) else return false
  left = @weighing(:hold)?.grams
  if plates == 0 {
    return grams > 0 and adds_up(rested.grams, served, waste + grams, left)
  }

  is_plate_sized(plates, grams) and adds_up(rested.grams, served + grams, waste, left)
}

// Why this can't be carved, if it can't. `served` and `waste` are the other carvings' grams.
fn Joint.objection_to_cut(self, cut: Cut, served: Int, waste: Int) -> Refusal? {
  proved require served >= 0 and waste >= 0
  proved require cut is :served(_, _) or served > 0 or @weighing(:hold)?.grams != 0
  claim (result is none) == @takes(cut.plates(), cut.grams(), served, waste)
  claim if result is some(:more_than_rested(fit) | :no_meat(fit) | :not_plate_sized(fit)) {
    is_nearest(fit, cut.grams(), grams => @takes(cut.plates(), grams, served, waste))
  }

  rested = @weighing(:rest) else return :out_of_turn
  left = @weighing(:hold)?.grams
  room = rested.grams - served - waste - (left else 0)

  match cut {
    :served(plates, grams) => {
      fit = try nearest_fit(grams, lightest_plate * plates, min(heaviest_plate * plates, room))
      if grams > room { :more_than_rested(fit) } else { :not_plate_sized(fit) }
    }
    :waste(grams) => {
      // If nothing is served, there has to be something for the last weighing to find.
      fit = try nearest_fit(grams, 1, if served == 0 and left is none { room - 1 } else { room })
      if grams > room { :more_than_rested(fit) } else { :no_meat(fit) }
    }
  }
}

// A second press, or one from a page that's out of date, leaves the timer as it is.
pub fn Joint.start_timer(edit self, stage: Stage, minutes: Minutes, now: Moment) {
  claim if old @timer is not none { identical(self, old self) }
  claim if old @timer is none and @stage() == stage and stage.has_wait() {
    @timer == Timer { pace: @pace, started: now, due: now + @pace.clock_time(minutes), minutes }
  } else {
    identical(self, old self)
  }

  claim identical(self, Joint { ..old self, timer: @timer })

  if @stage() == stage and stage.has_wait() and @timer is none {
    @timer = Timer(minutes, @pace, now)
  }
}

// These three also do nothing if `stage` is over, since the timer is then another wait's.
pub fn Joint.extend_timer(edit self, stage: Stage, extra: Minutes, now: Moment) {
  // Adding minutes puts the bell off by all of them, and never moves the start of the wait.
  claim if @stage() == stage and old @timer is some(before) {
    @timer is some(after)
      and after.started == before.started
      and after.pace == before.pace
      and after.minutes == before.minutes + extra
      and after.due == max(before.due, now) + before.pace.clock_time(extra)
      and after.extensions.last()?.at == now
      and after.before_latest_press() == before
  } else {
    identical(self, old self)
  }

  claim identical(self, Joint { ..old self, timer: @timer })

  if @stage() == stage and edit @timer is some(wait) { wait.extend(extra, now) }
}

pub fn Joint.undo_extension(edit self, stage: Stage, now: Moment) {
  // `extend_timer` claims that this is the very timer that the press found.
  claim if @stage() == stage and old @timer is some(pressed) and pressed.can_undo_extension(now) {
    @timer == pressed.before_latest_press()
  } else {
    identical(self, old self)
  }

  claim identical(self, Joint { ..old self, timer: @timer })

  if @stage() == stage and edit @timer is some(wait) { wait.undo_extension(now) }
}

pub fn Joint.take_back_timer(edit self, stage: Stage, now: Moment) {
  spec is_allowed = old @stage() == stage and old @timer?.can_take_back(now) == true
  claim @timer == if is_allowed { none } else { old @timer }
  claim if old @timer is some(wait) and (now < wait.started or now - wait.started >= 1m) {
    identical(self, old self)
  }

  claim identical(self, Joint { ..old self, timer: @timer })

  if @stage() == stage and @timer is some(wait) and wait.can_take_back(now) { @timer = none }
}
