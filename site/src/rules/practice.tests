import ./measures { Minutes }
import ./samples { joint_after, noon }

test "the scale never shows a weight that would be refused" (minutes: Minutes, seconds: i32) {
  var sample = joint_after(each(0..5))
  sample.start_timer(sample.stage() else panic("it's unfinished"), minutes, noon)
  now = noon + 1s * Int(seconds)
  sample.weigh(scale_reading(sample, now) else panic("it's unfinished"), now)
}

test "the joint loses weight while its timer runs, and stops at the bell" {
  var sample = joint_after(2)
  sample.start_timer(:roast, 100, noon)
  grams = [0m, 25m, 100m, 5h].filter_map(waited => scale_reading(sample, noon + waited)?.grams)
  expect grams == [4400, 4013, 3432, 3432]
}
