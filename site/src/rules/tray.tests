// A joint that's weighed in its tray.
import json
import ./carving { Cut }
import ./joint { Joint, Reading, Refusal, Stage, Stockpot }
import ./measures { Tray }
import ./samples { bare, joint_with_tray, noon, ticked }

const trimmed: List<Reading> = [bare(:weigh, 5000), bare(:trim, 4500)]
const rested: List<Reading> = trimmed + [ticked(:roast, 4300), ticked(:rest, 4200)]

fn meat(sample: Joint) -> List<Int> { sample.weighings.map(it => Int(it.grams)) }

test "the tray comes off just the ticked weighings, and each reads back as it was entered" {
  entered = rested + [bare(:hold, 3000)]
  sample = joint_with_tray(entered)
  expect meat(sample) == [5000, 4500, 3500, 3400, 3000]
  expect Stage.all.filter_map(stage => sample.reading(stage)) == entered
  expect json.try_decode<Joint>(json.encode(sample)) == sample
}

test "it's the meat that can't gain, whatever the scale shows" {
  var sample = joint_with_tray(trimmed)
  expect sample.weigh(ticked(:roast, 5301), noon) fails :heavier_than_before(4500)
  sample.weigh(ticked(:roast, 5300), noon)
  sample.start_timer(:rest, 1, noon)
  expect sample.weigh(bare(:rest, 4501), noon) fails :heavier_than_before(4500)
}

test "the scale must show more than the tray, until the last weighing" {
  stage = each(Stage.weigh, Stage.trim, Stage.roast, Stage.rest)
  var sample = joint_with_tray(rested[..Int(stage)])
  expect sample.weigh(ticked(stage, each(1, 800)), noon) fails :no_more_than_tray(800)
  sample.weigh(ticked(stage, 801), noon)
  expect meat(sample).last() == 1
}

test "the last weighing may show just the tray, if something was served" {
  var sample = joint_with_tray(rested)
  expect sample.weigh(ticked(:hold, 800), noon) fails :no_meat(:at_least(1))
  sample.carve(Cut.served(21, 3150))
  expect sample.weigh(ticked(:hold, each(0, 799)), noon) fails :no_more_than_tray(800)
  expect sample.weigh(ticked(:hold, 1051), noon) fails :more_than_rested(:at_most(250))
  sample.weigh(ticked(:hold, 800), noon)
  expect sample.most_left() == 0 and sample.served_grams() == 3150
}

test "the heaviest joint can be weighed in its tray, and no heavier one" {
  var sample = joint_with_tray([])
  expect sample.weigh(each(ticked(:weigh, 50_801), bare(:weigh, 50_001)), noon) fails :too_heavy
  sample.weigh(ticked(:weigh, 50_800), noon)
  expect meat(sample) == [50_000]
}

test "the stockpot goes by the meat that came off, and has no tray taken from it" {
  var sample = joint_with_tray([ticked(:weigh, 5800)])
  trim = each(bare(:trim, 4500), ticked(:trim, 5300))
  keeping = Reading { ..trim, stockpot: Stockpot { grams: 500, pence_per_kilo: 1200 } }
  expect sample.weigh(Reading { ..keeping, grams: trim.grams + 1 }, noon) fails :more_than_came_off(
    499
  )
  sample.weigh(keeping, noon)
  expect sample.stockpot == keeping.stockpot
}

test "a tick is corrected like a weight, and has to fit between its neighbours" {
  var sample = joint_with_tray(trimmed + [bare(:roast, 4300), bare(:rest, 4200)])
  expect sample.correct(ticked(:roast, 4300)) fails :lighter_than_after(4200)
  sample.correct(ticked(:rest, 4200))
  sample.correct(ticked(:roast, 4300))
  expect sample == joint_with_tray(rested)
  expect sample.correct(bare(:rest, 4200)) fails :heavier_than_before(3500)
}

test "a new tray moves every ticked weighing at once, and keeps the readings and the ticks" {
  entered = rested + [ticked(:hold, 3800)]
  var sample = joint_with_tray(entered)

  // One at a time, a tray of 2 kg would put the roast below the rest.
  (tray, weights) =
    each((900, [3400, 3300, 2900]), (2000, [2300, 2200, 1800]), (0, [4300, 4200, 3800]))
  sample.correct_invoice(6000, tray)
  expect meat(sample)[..2] == [5000, 4500] and meat(sample)[2..] == weights
  expect Stage.all.filter_map(stage => sample.reading(stage)) == entered
  sample.correct_invoice(6000, 800)
  expect sample == joint_with_tray(entered)
}

// The tray that `fits` is taken, and the one a gram beyond it is refused, price and all.
fn expect_limit(start: Joint, fits: Tray, refused: Tray, refusal: Refusal) {
  var sample = copy start
  expect sample.correct_invoice(6001, refused) fails found and found == refusal
  expect sample == start
  sample.correct_invoice(6001, fits)
  expect sample.tray == fits and sample.paid == 6001
}

test "a tray is refused if it would leave no joint, too heavy a one or one that gains" {
  expect_limit(joint_with_tray(rested), 4199, 4200, :wrong_tray(:rest, 0, :no_more_than_tray(4200)))
  expect_limit(
    joint_with_tray([ticked(:weigh, 50_500)]),
    500,
    499,
    :wrong_tray(:weigh, 50_001, :too_heavy),
  )
  expect_limit(
    joint_with_tray(trimmed + [ticked(:roast, 4800)]),
    300,
    299,
    :wrong_tray(:roast, 4501, :heavier_than_before(4500)),
  )
  expect_limit(
    joint_with_tray(rested + [bare(:hold, 3000)]),
    1200,
    1201,
    :wrong_tray(:hold, 3000, :heavier_than_before(2999)),
  )
}

test "a tray is refused if it would leave no room for the carvings, or no meat" {
  var sample = joint_with_tray(rested)
  sample.carve(Cut.waste(3000))
  expect_limit(sample, 1199, 1200, :wrong_tray(:rest, 3000, :no_meat(:at_least(3001))))

  sample.correct_carving(1, Cut.served(20, 3000))
  expect_limit(sample, 1200, 1201, :wrong_tray(:rest, 2999, :more_than_rested(:at_least(3000))))

  sample.weigh(ticked(:hold, 800), noon)
  expect_limit(sample, 800, 801, :wrong_tray(:hold, -1, :no_more_than_tray(801)))
  sample.correct(bare(:rest, 3400))
  expect_limit(sample, 400, 399, :wrong_tray(:rest, 3400, :more_than_rested(:at_least(3401))))
  expect_limit(
    joint_with_tray(rested + [ticked(:hold, 900)]),
    899,
    900,
    :wrong_tray(:hold, 0, :no_meat(:at_least(1))),
  )
}

test "a tray is refused if it would give the stockpot too much, at the price that comes with it" {
  trim = Reading {
    stage: :trim,
    grams: 4500,
    stockpot: Stockpot { grams: 400, pence_per_kilo: 1200 },
  }

  var sample = joint_with_tray([ticked(:weigh, 5800), trim])
  expect_limit(sample, 900, 901, :wrong_tray(:trim, 4500, :more_than_came_off(399)))
  expect_limit(sample, 800, 799, :wrong_tray(:trim, 4500, :trimmings_dearer_than_joint))
  expect sample.correct_invoice(5999, 800) fails :trimmings_dearer_than_joint

  // In each pair, one of the two would be refused by itself.
  (paid, tray) = each((5880, 900), (6120, 700))
  sample.correct_invoice(paid, tray)
  expect sample.paid == paid and sample.tray == tray
}

test "the practice joint takes no tray" {
  var sample = Joint(6000, :practice)
  expect sample.correct_invoice(6000, 1) fails :tray_on_practice_joint
}
