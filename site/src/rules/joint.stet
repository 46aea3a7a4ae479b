// The record of one joint: what was paid, what it weighed after each stage, and the timer that's
// set for it. Other files can read a Joint, but only the functions here can change one.
import json { Json }
import ./measures { Grams, Minutes, Pence, Price, Weight }
import ./timer { Pace, Timer }

pub type Stage = weigh | trim | roast | rest | hold

pub fn Stage.has_wait(self) -> Bool {
  claim result == (Int(self) > Int(Stage.trim))

  self is :roast | :rest | :hold
}

// The trimmings that she keeps, and what she reckons they're worth.
pub data Stockpot { grams: Grams = 0, pence_per_kilo: Pence = 0 }

// What she enters at the end of a stage. `stockpot` counts only at the trim.
pub data Reading { stage: Stage, grams: Weight, stockpot: Stockpot = Stockpot {} }

// A finished stage, with the timer that ran its wait.
pub data Weighing { grams: Weight, at: Moment, timer: Timer? }

pub fn Weighing.was_cut_short(self) -> Bool { @timer is some(wait) and wait.is_running(@at) }

pub type Refusal =
  | heavier_than_before(grams: Weight)
  | lighter_than_after(grams: Weight)
  | more_than_came_off(grams: Int)
  | trimmings_dearer_than_joint
  | out_of_turn

pub data StillWaiting { left: Duration }

pub type Joint {
  pub readonly paid: Price,
  pub readonly pace: Pace,
  pub readonly weighings: List<Weighing> = [],  // One for each finished stage, in their order.
  pub readonly stockpot: Stockpot = Stockpot {},
  pub readonly timer: Timer? = none,
}
  claim @weighings.size <= Stage.all.size
  // The joint never gains weight.
  // allow(slow-guard): there are five weighings at most.
  claim every later in 0..@weighings.size {
    every earlier in 0..later { @weighings[later].grams <= @weighings[earlier].grams }
  }
  // The stockpot gets only what the knife took off, at no more than the joint cost by the kilo.
  claim if @weighings.size < 2 {
    @stockpot == Stockpot {}
  } else {
    @stockpot.grams <= @weighings[0].grams - @weighings[1].grams
      and @stockpot.pence_per_kilo * @weighings[0].grams <= @paid * 1000
  }
  // These bind any method that's added later, too. Only her own entries move the money.
  claim every method except [correct_price] { @paid == old @paid }
  claim every method except [weigh, correct] {
    @stockpot == old @stockpot and @weighings == old @weighings
  }
  claim every method { @pace == old @pace }
  // Nothing removes the provisional mark.
  claim every method {
    if old @is_provisional() { @is_provisional() }
  }
  claim every method {
    if old @hides_no_short_wait() { @hides_no_short_wait() }
  }
  // A timer starts with no presses, so it never has fewer minutes or an earlier bell than at first.
  claim every method {
    if old @timer is some(before) and @timer is some(after) {
      every minutes: Int {
        every bell: Moment {
          after.keeps(minutes, bell) or not before.keeps(minutes, bell)
        }
      }
    }
  }

// Unless a real joint is marked provisional, each of its waits was timed, and lasted for all the
// minutes that she asked for. A new joint starts out so, and every method keeps it so.
spec fn Joint.hides_no_short_wait(self) -> Bool {
  if @pace == :practice or @is_provisional() { return true }
  if @timer is some(wait) and not wait.runs_its_real_minutes() { return false }

  every position in Int(Stage.roast)..@weighings.size {
    weighed = @weighings[position]
    weighed.timer is some(wait) and weighed.at >= wait.started + 1m * wait.minutes
  }
}

pub Stockpot is Json
pub Weighing is Json
pub Joint is Json

pub fn Joint.new(paid: Price, pace: Pace) -> Joint {
  claim result.paid == paid and result.pace == pace
  claim result.weighings.is_empty() and result.timer is none
  claim not result.is_provisional()
  claim result.hides_no_short_wait()

  Joint { paid, pace }
}

// The stage that's waiting for its weighing, or none once the test is over.
pub fn Joint.stage(self) -> Stage? {
  claim every stage: Stage { (result == stage) == (Int(stage) == @weighings.size) }

  Stage.all.get(@weighings.size)
}

pub fn Joint.weighing(self, stage: Stage) -> Weighing? { @weighings.get(Int(stage)) }

pub fn Joint.is_provisional(self) -> Bool { @weighings.any(weighing => weighing.was_cut_short()) }

// Fails if a weighing now would come before the bell. A reading that would be refused anyway is
// refused here, so that she isn't asked about the timer for nothing.
pub fn Joint.check_wait_is_over(self, reading: Reading, now: Moment) {
  claim fails == (@timer is some(timed) and now < timed.due)

  wait = @timer else return
  if not wait.is_running(now) { return }
  if @stage() != reading.stage { fail Refusal.out_of_turn }
  if @objection_to(reading) is some(refusal) { fail refusal }
  fail StillWaiting { left: wait.left(now) }
}

// Ends the current stage. If its timer is still running, that cuts the wait short.
pub fn Joint.weigh(edit self, reading: Reading, now: Moment) {
  spec is_heavier = any earlier in old @weighings { reading.grams > earlier.grams }
  spec is_in_turn =
    old @stage() == reading.stage and (old @timer is not none or not reading.stage.has_wait())
  spec is_early = old @timer is some(wait) and now < wait.due
  claim succeeds == (is_in_turn and not is_heavier and (old self).has_room_for_stockpot(reading))
  claim if fails { identical(self, old self) }
  claim if succeeds {
    @weighings == old @weighings + [Weighing { grams: reading.grams, at: now, timer: old @timer }]
  }

  claim if succeeds { @is_provisional() == (old @is_provisional() or is_early) }
  claim if succeeds { @timer is none }  // No wait runs on the timer of the one before.
  claim @paid == old @paid
  claim @stockpot
    == if succeeds and reading.stage == :trim { reading.stockpot } else { old @stockpot }

  if @stage() != reading.stage { fail Refusal.out_of_turn }
  if reading.stage.has_wait() and @timer is none { fail Refusal.out_of_turn }
  if @objection_to(reading) is some(refusal) { fail refusal }

  @weighings.push(Weighing { grams: reading.grams, at: now, timer: @timer.take() })
  if reading.stage == :trim { @stockpot = reading.stockpot }
}

spec fn Joint.has_room_for_stockpot(self, reading: Reading) -> Bool {
  if reading.stage == :weigh and @weighings.get(1) is some(trimmed) {
    return @stockpot.fits(@paid, reading.grams, trimmed.grams)
  }

  if reading.stage != :trim { return true }
  delivered = @weighings.first() else return false
  reading.stockpot.fits(@paid, delivered.grams, reading.grams)
}

spec fn Stockpot.fits(self, paid: Int, delivered: Int, trimmed: Int) -> Bool {
  trimmed + @grams <= delivered and @pence_per_kilo * delivered <= paid * 1000
}

// Mends a slip in a stage that's over. No correction can make a short wait look like a full one.
pub fn Joint.correct(edit self, reading: Reading) {
  spec is_over = Int(reading.stage) < old @weighings.size
  spec is_in_order = every position, other in old @weighings {
    (position >= Int(reading.stage) or reading.grams <= other.grams)
      and (position <= Int(reading.stage) or reading.grams >= other.grams)
  }

  claim succeeds == (is_over and is_in_order and (old self).has_room_for_stockpot(reading))
  claim if fails {
    identical(self, old self)
  } else {
    @weighing(reading.stage)
      == Weighing { ..old @weighings[Int(reading.stage)], grams: reading.grams }
  }

  claim every other: Stage {
    other == reading.stage or @weighing(other) == old @weighing(other)
  }

  claim @weighing(reading.stage)?.at == old @weighing(reading.stage)?.at
  claim @weighing(reading.stage)?.timer == old @weighing(reading.stage)?.timer
  claim @timer == old @timer and @paid == old @paid
  claim @is_provisional() == old @is_provisional()
  claim @stockpot
    == if succeeds and reading.stage == :trim { reading.stockpot } else { old @stockpot }

  if @weighing(reading.stage) is none { fail Refusal.out_of_turn }
  if @objection_to(reading) is some(refusal) { fail refusal }

  @weighings[Int(reading.stage)].grams = reading.grams
  if reading.stage == :trim { @stockpot = reading.stockpot }
}

pub fn Joint.correct_price(edit self, paid: Price) {
  claim succeeds
    == (@weighings.size < 2 or @stockpot.fits(paid, @weighings[0].grams, @weighings[1].grams))
  claim identical(self, if fails { old self } else { Joint { ..old self, paid } })

  if @weighing(:weigh) is some(delivered) and @stockpot.is_dearer(paid, delivered.grams) {
    fail Refusal.trimmings_dearer_than_joint
  }

  @paid = paid
}

// Why this reading can't stand beside the other entries, if it can't.
pub fn Joint.objection_to(self, reading: Reading) -> Refusal? {
  // The weight that she's told of is that of the neighbour which stands in the way.
  claim if result is some(:heavier_than_before(grams)) {
    grams < reading.grams and @weighings.get(Int(reading.stage) - 1)?.grams == grams
  }

  claim if result is some(:lighter_than_after(grams)) {
    grams > reading.grams and @weighings.get(Int(reading.stage) + 1)?.grams == grams
  }

  position = Int(reading.stage)
  if @weighings.get(position - 1) is some(before) and reading.grams > before.grams {
    return :heavier_than_before(before.grams)
  }

  if @weighings.get(position + 1) is some(after) and reading.grams < after.grams {
    return :lighter_than_after(after.grams)
  }

  if reading.stage == :weigh and @weighing(:trim) is some(trimmed) {
    return @stockpot.objection(@paid, reading.grams, trimmed.grams)
  }

  if reading.stage == :trim and @weighing(:weigh) is some(delivered) {
    return reading.stockpot.objection(@paid, delivered.grams, reading.grams)
  }

  none
}

fn Stockpot.objection(self, paid: Price, delivered: Weight, trimmed: Weight) -> Refusal? {
  if @grams > delivered - trimmed { return :more_than_came_off(delivered - trimmed) }
  if @is_dearer(paid, delivered) { return :trimmings_dearer_than_joint }
  none
}

fn Stockpot.is_dearer(self, paid: Price, delivered: Weight) -> Bool {
  @pence_per_kilo * delivered > paid * 1000
}

// A second press, or one from a page that's out of date, leaves the timer as it is.
pub fn Joint.start_timer(edit self, stage: Stage, minutes: Minutes, now: Moment) {
  claim if old @timer is not none { identical(self, old self) }
  claim if old @timer is none and @stage() == stage and stage.has_wait() {
    @timer == Timer { pace: @pace, started: now, due: now + @pace.clock_time(minutes), minutes }
  } else {
    identical(self, old self)
  }

  claim identical(self, Joint { ..old self, timer: @timer })

  if @stage() == stage and stage.has_wait() and @timer is none {
    @timer = Timer(minutes, @pace, now)
  }
}

// These three also do nothing if `stage` is over, since the timer is then another wait's.
pub fn Joint.extend_timer(edit self, stage: Stage, extra: Minutes, now: Moment) {
  // Adding minutes puts the bell off by all of them, and never moves the start of the wait.
  claim if @stage() == stage and old @timer is some(before) {
    @timer is some(after)
      and after.started == before.started
      and after.pace == before.pace
      and after.minutes == before.minutes + extra
      and after.due == max(before.due, now) + before.pace.clock_time(extra)
      and after.extensions.last()?.at == now
      and after.before_latest_press() == before
  } else {
    identical(self, old self)
  }

  claim identical(self, Joint { ..old self, timer: @timer })

  if @stage() == stage and edit @timer is some(wait) { wait.extend(extra, now) }
}

pub fn Joint.undo_extension(edit self, stage: Stage, now: Moment) {
  // `extend_timer` claims that this is the very timer that the press found.
  claim if @stage() == stage and old @timer is some(pressed) and pressed.can_undo_extension(now) {
    @timer == pressed.before_latest_press()
  } else {
    identical(self, old self)
  }

  claim identical(self, Joint { ..old self, timer: @timer })

  if @stage() == stage and edit @timer is some(wait) { wait.undo_extension(now) }
}

pub fn Joint.take_back_timer(edit self, stage: Stage, now: Moment) {
  spec is_allowed = old @stage() == stage and old @timer?.can_take_back(now) == true
  claim @timer == if is_allowed { none } else { old @timer }
  claim if old @timer is some(wait) and (now < wait.started or now - wait.started >= 1m) {
    identical(self, old self)
  }

  claim identical(self, Joint { ..old self, timer: @timer })

  if @stage() == stage and @timer is some(wait) and wait.can_take_back(now) { @timer = none }
}
