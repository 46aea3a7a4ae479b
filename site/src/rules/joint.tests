import ./samples { joint_after, noon }

test "the stages come in order, and end after the hold" {
  expect joint_after(0).stage() == :weigh
  expect joint_after(3).stage() == :rest
  expect joint_after(5).stage() is none
  expect not joint_after(5).is_provisional()
}

test "a gram too many is refused, and the same weight is taken" {
  var joint = joint_after(2)
  joint.start_timer(:roast, 90, noon)
  expect joint.weigh(Reading { stage: :roast, grams: 4401 }, noon) fails :heavier_than_before(4400)
  expect joint.timer?.due == noon + 90m
  joint.weigh(Reading { stage: :roast, grams: 4400 }, noon + 90m)
  expect joint.timer is none and not joint.is_provisional()
}

test "a wait that's cut by an instant leaves the joint provisional to the end" {
  var joint = joint_after(3)
  joint.start_timer(:rest, 30, noon)
  joint.weigh(Reading { stage: :rest, grams: 3400 }, noon + 30m - 1ms)
  joint.start_timer(:hold, 60, noon + 1h)
  joint.weigh(Reading { stage: :hold, grams: 3000 }, noon + 3h)
  expect joint.is_provisional()
}

test "added minutes have to be waited out too, whether they came before the bell or after" {
  (added_at, bell) = each((5m, 40m), (30m, 40m), (1h, 70m))
  (weighed_at, is_short) = each((bell - 1ms, true), (bell, false))
  var joint = joint_after(3)
  joint.start_timer(:rest, 30, noon)
  joint.extend_timer(:rest, 10, noon + added_at)
  joint.weigh(Reading { stage: :rest, grams: 3400 }, noon + weighed_at)
  expect joint.is_provisional() == is_short
}

test "a press is undone just in its own first minute, whether it came before the bell or after" {
  (passed, is_undone) = each((-1ms, false), (0s, true), (1m - 1ms, true), (1m, false))
  pressed = noon + each(5m, 30m, 1h)
  var joint = joint_after(3)
  joint.start_timer(:rest, 30, noon)
  before = copy joint
  joint.extend_timer(:rest, 10, pressed)
  extended = copy joint
  for _ in 0..2 { joint.undo_extension(:rest, pressed + passed) }
  expect joint == if is_undone { before } else { extended }
}

test "once minutes are taken off, a wait is short just if it ends before the old bell" {
  (weighed_at, is_short) = each((30m - 1ms, true), (30m, false))
  var joint = joint_after(3)
  joint.start_timer(:rest, 30, noon)
  joint.extend_timer(:rest, 10, noon + 29m)
  joint.undo_extension(:rest, noon + 29m + 30s)
  joint.weigh(Reading { stage: :rest, grams: 3400 }, noon + weighed_at)
  expect joint.is_provisional() == is_short
}

test "no minutes come off a wait that's been weighed, or off the next one in its place" {
  var joint = joint_after(2)
  joint.start_timer(:roast, 90, noon - 90m)
  joint.extend_timer(:roast, 10, noon)
  joint.weigh(Reading { stage: :roast, grams: 3500 }, noon)
  joint.start_timer(:rest, 30, noon)
  stage = each(Stage.roast, Stage.rest)
  if stage == :roast { joint.extend_timer(:rest, 10, noon) }
  before = copy joint
  joint.undo_extension(stage, noon + 1s)
  expect joint == before and joint.is_provisional()
}

test "a timer can't be taken back after half an hour because the clock was put back" {
  var joint = joint_after(2)
  joint.start_timer(:roast, 90, noon)
  joint.take_back_timer(:roast, noon + 30m - 1h)
  expect joint.timer?.started == noon
}

test "a wait can't be skipped, and a stage can't be weighed twice" {
  var joint = joint_after(2)
  reading = Reading { stage: each(Stage.trim, Stage.roast, Stage.rest), grams: 3000 }
  expect joint.weigh(reading, noon) fails :out_of_turn
}

test "the stockpot can have all that came off at the joint's own price, and no more" {
  var joint = joint_after(1)
  expect joint.weigh(trim_keeping(601, 300), noon) fails :more_than_came_off(600)
  expect joint.weigh(trim_keeping(600, 1201), noon) fails :trimmings_dearer_than_joint
  joint.weigh(trim_keeping(600, 1200), noon)
  expect joint.stockpot == Stockpot { grams: 600, pence_per_kilo: 1200 }
}

fn trim_keeping(grams: Grams, pence_per_kilo: Pence) -> Reading {
  Reading { stage: :trim, grams: 4400, stockpot: Stockpot { grams, pence_per_kilo } }
}

test "a saved joint that has gained weight isn't read" {
  saved = json.encode(joint_after(5))
  expect json.try_decode<Joint>(saved) == joint_after(5)
  expect json.try_decode<Joint>(saved.replace("2900", "3900")) is none
}

test "a correction has to fit between its neighbours" {
  var joint = joint_after(5)
  expect joint.correct(Reading { stage: :roast, grams: 4401 }) fails :heavier_than_before(4400)
  expect joint.correct(Reading { stage: :roast, grams: 3349 }) fails :lighter_than_after(3350)
  grams = each(3350, 4400)
  joint.correct(Reading { stage: :roast, grams })
  expect joint.weighings.map(it => Int(it.grams)) == [5000, 4400, grams, 3350, 2900]
}

test "a correction can't leave the stockpot with more than it could have had" {
  var joint = joint_after(2)
  expect joint.correct(Reading { stage: :weigh, grams: 4899 }) fails :more_than_came_off(499)
  expect joint.correct_invoice(1499, 0) fails :trimmings_dearer_than_joint
  joint.correct_invoice(1500, 0)
  expect joint.paid == 1500
}

test "a stage that isn't over can't be corrected" {
  var joint = joint_after(2)
  expect joint.correct(Reading { stage: :roast, grams: 3000 }) fails :out_of_turn
}
