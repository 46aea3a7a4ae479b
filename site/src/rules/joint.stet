// The record of one joint: what was paid, what it weighed after each stage, what was carved from it
// and the timer that's set for it. Other modules can read a Joint, but only this one can change it.
// Its rules are in the parts in joint/, one for each subject, and the claims below bind them all.
import json { Json }
import ./carving { Carving, Cut, Fit, heaviest_plate, lightest_plate, nearest_fit }
import ./measures { Grams, Minutes, Pence, Price, ScaleGrams, Tray }
import ./timer { Pace, Timer }

part joint/weighings, joint/stockpot, joint/tray, joint/carvings, joint/waits, joint/refusals

pub type Stage = weigh | trim | roast | rest | hold

pub fn Stage.has_wait(self) -> Bool {
  claim result == (Int(self) > Int(Stage.trim))

  self is :roast | :rest | :hold
}

// What she enters at the end of a stage. `grams` is what the scale shows, and `stockpot` counts
// only at the trim. The last weighing is of what's left, so that one may be nothing.
pub data Reading {
  stage: Stage,
  grams: ScaleGrams,
  is_in_tray: Bool = false,
  stockpot: Stockpot = Stockpot {},
} where grams > 0 or stage == :hold

// A finished stage, with the timer that ran its wait. `grams` is the meat alone, so that nothing
// which reads it can count the tray.
pub data Weighing { grams: Grams, at: Moment, timer: Timer?, is_in_tray: Bool = false }

pub type Joint {
  pub readonly paid: Price,
  pub readonly pace: Pace,
  pub readonly tray: Tray = 0,
  pub readonly weighings: List<Weighing> = [],  // One for each finished stage, in their order.
  pub readonly stockpot: Stockpot = Stockpot {},
  pub readonly timer: Timer? = none,
  pub readonly carvings: List<Carving> = [],
  last_carving_id: Int = 0,
}
  claim @weighings.size <= Stage.all.size
  claim @pace == :real or @tray == 0
  // The joint never gains weight.
  // allow(slow-guard): there are five weighings at most.
  claim every later in 0..@weighings.size {
    every earlier in 0..later { @weighings[later].grams <= @weighings[earlier].grams }
  }
  claim every position, weighed in @weighings { weighed.grams > 0 or position == Int(Stage.hold) }
  // Only a rested joint is carved, and then its weights add up.
  claim if @weighings.get(Int(Stage.rest)) is some(rested) {
    adds_up(
      rested.grams,
      @carvings.sum(it => it.cut.served_grams()),
      @carvings.sum(it => it.cut.waste_grams()),
      @weighings.get(Int(Stage.hold))?.grams,
    )
  } else {
    @carvings.is_empty()
  }
  claim every it in @carvings { is_plate_sized(it.cut.plates(), it.cut.served_grams()) }
  // The stockpot gets only what the knife took off, at no more than the joint cost by the kilo.
  claim if @weighings.size < 2 {
    @stockpot == Stockpot {}
  } else {
    @stockpot.grams <= @weighings[0].grams - @weighings[1].grams
      and @stockpot.pence_per_kilo * @weighings[0].grams <= @paid * 1000
  }
  // These bind any method that's added later, too. Only her own entries move the money.
  claim every method except [correct_invoice] { @paid == old @paid and @tray == old @tray }
  claim every method except [weigh, correct] { @stockpot == old @stockpot }
  claim every method except [weigh, correct, correct_invoice] { @weighings == old @weighings }
  claim every method except [carve, correct_carving, strike_out_carving] {
    @carvings == old @carvings
  }
  claim every method { @pace == old @pace }
  // Nothing removes the provisional mark.
  claim every method {
    if old @is_provisional() { @is_provisional() }
  }
  claim every method {
    if old @hides_no_short_wait() { @hides_no_short_wait() }
  }
  // A timer starts with no presses, so it never has fewer minutes or an earlier bell than at first.
  claim every method {
    if old @timer is some(before) and @timer is some(after) {
      every minutes: Int {
        every bell: Moment {
          after.keeps(minutes, bell) or not before.keeps(minutes, bell)
        }
      }
    }
  }

pub Weighing is Json
pub Joint is Json

pub fn Joint.new(paid: Price, pace: Pace, tray: Tray = 0) -> Joint {
  require pace == :real or tray == 0
  claim result.paid == paid and result.pace == pace and result.tray == tray
  claim result.weighings.is_empty() and result.timer is none
  claim not result.is_provisional()
  claim result.hides_no_short_wait()

  Joint { paid, pace, tray }
}

// The stage that's waiting for its weighing, or none once the test is finished.
pub fn Joint.stage(self) -> Stage? {
  claim every stage: Stage { (result == stage) == (Int(stage) == @weighings.size) }

  Stage.all.get(@weighings.size)
}

pub fn Joint.is_finished(self) -> Bool {
  claim result == (@stage() is none)

  @weighings.size == Stage.all.size
}

pub fn Joint.weighing(self, stage: Stage) -> Weighing? { @weighings.get(Int(stage)) }
