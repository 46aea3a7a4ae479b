import ./joint { Reading, Stockpot }
import ./measures { Weight }
import ./samples { carved_joint, joint_after, noon }

test "the sample joint, worked by hand at 200 g a portion" {
  found = lines(joint_after(5), 200)
  expect found.map(line => line.grams_lost) == [0, 600, 900, 150, 450]
  expect found.map(line => line.plates) == [25, 22, 17, 16, 14]
  expect found.map(line => line.plates_lost) == [0, 3, 5, 1, 2]
  expect found.filter_map(line => line.portion_cost) == [240, 266, 345, 366, 418]
}

test "the meat carries the whole invoice until there are trimmings" {
  expect account(joint_after(each(0, 1))) == Account { meat: 6000, stockpot: 0 }
  expect account(joint_after(each(2, 5))) == Account { meat: 5850, stockpot: 150 }
}

test "a trim that costs no whole plate still earns its credit, rounded down" {
  var trimmed = joint_after(1)
  stockpot = Stockpot { grams: 199, pence_per_kilo: 300 }
  trimmed.weigh(Reading { stage: :trim, grams: 4800, stockpot }, noon)
  expect account(trimmed) == Account { meat: 5941, stockpot: 59 }
  expect lines(trimmed, 300).filter_map(line => line.portion_cost) == [375, 372]
}

test "a yield is given to the nearest percent, and a half goes up" {
  (grams, percent) = each((5000, 100), (4375, 88), (4374, 87), (25, 1), (24, 0))
  var trimmed = joint_after(1)
  trimmed.weigh(Reading { stage: :trim, grams: Weight(grams) }, noon)
  expect yield_percent(lines(trimmed, 200)) == percent
}

expect yield_percent([]) == 100
expect lines(joint_after(0), 200).is_empty()
expect cost_each(6000, 0) is none

test "the cupboard takes the same, however the rest is split between served, waste and left" {
  joint = each(
    carved_joint([], left: 2900),
    carved_joint([:served(15, 2900)], left: 0),
    carved_joint([:waste(2899)], left: 1),
    carved_joint([:served(5, 900), :waste(300), :served(6, 1100)], left: 600),
  )
  held = lines(joint, 200)[4]
  expect (held.grams, held.grams_lost, held.plates_lost) == (2900, 450, 2)
}

test "the costs wait for the last weighing" {
  expect lines(carved_joint([:served(5, 900), :waste(300)]), 200) == lines(joint_after(4), 200)
}

test "the average is of all the plates, rounded down, and is costed on the servable meat" {
  joint = carved_joint([:served(1, 300), :waste(500), :served(9, 1409)], left: 700)
  expect service(joint) == Service { plates: 10, average: 170, portion_cost: 418 }
}

expect service(carved_joint([:served(1, 1000)], left: 0))?.portion_cost == 5850
expect service(carved_joint([:served(6, 960)])) is none
expect service(carved_joint([:waste(100)], left: 2000)) is none
