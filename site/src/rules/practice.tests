import ./measures { Minutes }
import ./carving { Cut }
import ./samples { carved_joint, joint_after, noon }

test "the scale never shows a weight that would be refused" (minutes: Minutes, seconds: i32) {
  var sample = joint_after(each(0..5))
  sample.start_timer(sample.stage() else panic("it's unfinished"), minutes, noon)
  now = noon + 1s * Int(seconds)
  sample.weigh(scale_reading(sample, now) else panic("it's unfinished"), now)
}

test "the joint loses weight while its timer runs, and stops at the bell" {
  var sample = joint_after(2)
  sample.start_timer(:roast, 100, noon)
  grams = [0m, 25m, 100m, 5h].filter_map(waited => scale_reading(sample, noon + waited)?.grams)
  expect grams == [4400, 4013, 3432, 3432]
}

test "the scale weighs what's left, however little that is" {
  (cut, grams) = each(
    (Cut.served(6, 950), 2100),
    (Cut.waste(950), 2100),
    (Cut.waste(3349), 1),
    (Cut.served(20, 3350), 0),
  )
  var sample = carved_joint([cut])
  sample.extend_timer(:hold, 120, noon)
  reading = scale_reading(sample, noon + 3h) else panic("it's unfinished")
  expect reading.grams == grams
  sample.weigh(reading, noon + 3h)
}
