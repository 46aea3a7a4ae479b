import ../rules/carving { Cut }
import ../rules/joint { Reading, Stockpot }
import ../rules/measures { Price, Tray }
import ../rules/samples { bare, joint_with_tray, ticked, tied }

fn expect_words(joint: Joint, paid: Price, tray: Tray, words: Str) {
  sent = Attempt.invoice(paid, tray)
  expect sent.refusal(joint).map(it => explain(it, sent, joint))
    == "{tied(words)} Nothing has been changed."
}

// `tray_reason` has words for only some of the refusals.
test "each rule that a new tray can break has its own words" {
  stockpot = Stockpot { grams: 400, pence_per_kilo: 1200 }
  kept = joint_with_tray([ticked(:weigh, 5800), Reading { stage: :trim, grams: 4500, stockpot }])
  var carved = joint_with_tray([
    bare(:weigh, 5000), bare(:trim, 4500), ticked(:roast, 4800), ticked(:rest, 4200),
  ])
  carved.carve(Cut.waste(3000))

  dearer = "would make the trimmings dearer by the kilo than the joint itself."
  expect_words(kept, 5999, 799, "That {dearer}")
  expect_words(kept, 6000, 799, "That tray {dearer}")
  expect_words(
    kept,
    6000,
    901,
    "That would mean less was trimmed off than was kept for the stockpot.",
  )
  expect_words(kept, 6000, 5900, "The scale showed only 5.800~kg on the Weigh page, tray and all.")
  expect_words(
    carved,
    6000,
    1200,
    "Some meat must be either served or left, and that would leave none.",
  )
  expect_words(
    carved,
    6000,
    1201,
    "The carvings and what’s left would come to more than the rested weight.",
  )
  expect_words(
    carved,
    6000,
    299,
    "That would take the joint from 4.500~kg to 4.501~kg on the Roast page, and a joint can’t gain. "
      + "Check your readings and ticks.",
  )
  expect_words(
    joint_with_tray([ticked(:weigh, 50_500)]),
    6000,
    499,
    "That would put the joint over 50~kg on the Weigh page.",
  )
  expect_words(Joint(6000, :practice), 6000, 1, "The practice joint has no tray.")
}
