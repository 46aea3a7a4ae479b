// The sample joint rested at 3.350 kg.
import ./joint { Joint, Reading }
import ./samples { carved_joint, joint_after, noon }

test "a joint is carved once it has rested, with or without a timer" {
  var early = joint_after(each(0..4))
  expect early.carve(:waste(100)) fails :out_of_turn
  var joint = joint_after(4)
  joint.carve(:waste(100))
  joint.start_timer(:hold, 18, noon)
  joint.carve(:served(6, 960))
  joint.take_back_timer(:hold, noon)
  expect (joint.plates_served(), joint.served_grams(), joint.waste_grams()) == (6, 960, 100)
  expect joint.most_left() == 2290
}

test "a plate is from 50 g to 1000 g" {
  var joint = carved_joint([])
  expect joint.carve(:served(6, 299)) fails :not_plate_sized(:at_least(300))
  expect joint.carve(:served(2, 2001)) fails :not_plate_sized(:at_most(2000))
  joint.carve(:served(6, 300))
  joint.carve(:served(2, 2000))
}

test "the weight that's offered fits both the joint and the plates" {
  var joint = carved_joint([:served(10, 1950)], left: 200)
  expect joint.carve(:waste(1201)) fails :more_than_rested(:at_most(1200))
  expect joint.carve(:served(2, 2500)) fails :more_than_rested(:at_most(1200))
  expect joint.carve(:served(1, 1500)) fails :more_than_rested(:at_most(1000))
  expect joint.carve(:served(25, 1250)) fails :more_than_rested(:no_weight)
  expect joint.carve(:served(25, 1200)) fails :not_plate_sized(:no_weight)
  joint.carve(:served(24, 1200))
  expect joint.carve(:waste(1)) fails :more_than_rested(:no_weight)
}

test "the whole joint can't be waste, however it's arrived at" {
  var joint = carved_joint([:waste(3000)])
  expect joint.carve(:waste(350)) fails :no_meat(:at_most(349))
  expect joint.carve(:waste(351)) fails :more_than_rested(:at_most(349))
  expect joint.correct(Reading { stage: :rest, grams: 3000 }) fails :no_meat(:at_least(3001))
  expect joint.weigh(Reading { stage: :hold, grams: 0 }, noon) fails :no_meat(:at_least(1))
  joint.carve(:served(1, 50))
  joint.carve(:waste(300))
  joint.weigh(Reading { stage: :hold, grams: 0 }, noon)
}

test "the last two weighings leave room for the carvings between them" {
  var joint = carved_joint([:served(15, 2550), :waste(100)], left: 500)
  heavy = Reading { stage: :hold, grams: each(701, 4000) }
  light = Reading { stage: :rest, grams: each(3149, 400) }
  expect joint.correct(heavy) fails :more_than_rested(:at_most(700))
  expect joint.correct(light) fails :more_than_rested(:at_least(3150))
  joint.correct(Reading { stage: :rest, grams: 3150 })
  joint.correct(Reading { stage: :hold, grams: 0 })
}

test "a corrected carving may use its own weight again, and may change its kind" {
  var joint = carved_joint([:served(6, 1020), :served(9, 1530)], left: 650)
  expect joint.correct_carving(1, :served(6, 1171)) fails :more_than_rested(:at_most(1170))
  expect joint.correct_carving(1, :served(1, 1020)) fails :not_plate_sized(:at_most(1000))
  joint.correct_carving(1, :waste(1170))
  expect joint.carvings.map(it => it.cut) == [:waste(1170), :served(9, 1530)]
}

test "the only meat can't be struck out or made waste" {
  var joint = carved_joint([:served(21, 3150), :waste(100)], left: 0)
  expect joint.strike_out_carving(1) fails :only_meat
  expect joint.correct_carving(1, :waste(each(3150, 1))) fails :only_meat
  joint.correct_carving(2, :served(1, 100))
  joint.strike_out_carving(1)
  expect joint.strike_out_carving(2) fails :only_meat
}

test "before the last weighing, a correction can't make the whole joint waste" {
  var joint = carved_joint([:served(20, 3350)])
  expect joint.correct_carving(1, :waste(3350)) fails :no_meat(:at_most(3349))
  joint.strike_out_carving(1)
  expect joint.most_left() == 3350
}

test "a change that's meant for a struck-out carving doesn't land on another" {
  var joint = carved_joint([:waste(100), :waste(200)])
  joint.strike_out_carving(2)
  joint.carve(:waste(300))
  joint.strike_out_carving(2)
  expect joint.correct_carving(2, :waste(50)) fails :struck_out
  expect joint.waste_grams() == 400
}

test "a saved joint whose carvings don't add up isn't read" {
  joint = carved_joint([:served(15, 2550), :waste(111)], left: 0)
  saved = json.encode(joint)
  expect json.try_decode<Joint>(saved) == joint
  (good, bad) = each((":111", ":801"), (",2550", ",749"), (":3350", ":0"))
  expect json.try_decode<Joint>(saved.replace(good, bad)) is none
}
