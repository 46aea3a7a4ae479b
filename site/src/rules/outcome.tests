import ./samples { carved_joint, joint_after }

test "the price is that of the servable meat, which is less than was held if any was wasted" {
  (joint, grams, price) = each<(Joint, Int, Int?)>(
    (joint_after(5), 2900, 1568),
    (carved_joint([:served(5, 900), :waste(900)], left: 1100), 2000, 2194),
    (carved_joint([:waste(2800)], left: 100), 100, none),
  )
  found = Outcome.of(joint, Terms { portion: 200 }) else panic("it's finished")
  expect (found.delivered.grams, found.rested.grams, found.held.grams) == (5000, 3350, 2900)
  expect found.servable.grams == grams and found.menu_price == price
}

expect Outcome.of(joint_after(each(0..5)), Terms {}) is none
