import ../rules/joint { Joint, Reading }
import ../rules/measures { Minutes }
import ../rules/samples { noon, tied }
import ../rules/timer { Pace, Timer }

type Count = Int where 0 <= it <= 1500
type Pause = ms(Count) | seconds(Count) | minutes(Count)
type Step = pause(Pause) | add(Minutes) | take_off | set_again(Minutes)

fn Pause.length(self) -> Duration {
  match self {
    :ms(count) => 1ms * count
    :seconds(count) => 1s * count
    :minutes(count) => 1m * count
  }
}

// The stopwatch counts up as time passes, where a Timer works back from the moments that it keeps.
data Stopwatch { shown: Duration = 0s, left: Duration, asked_for: Int, age: Duration = 0s }

fn Stopwatch.new(minutes: Minutes) -> Stopwatch {
  Stopwatch { left: 1m * minutes, asked_for: minutes }
}

fn Stopwatch.run(edit self, length: Duration, pace: Pace) {
  passed = length * if pace == :practice { 360 } else { 1 }
  @shown += if pace == :practice { min(passed, @left) } else { passed }
  @left = max(@left - passed, 0s)
  @age += length
}

test "a wait is written as a stopwatch would have it, whatever is done to the timer" (
  pace: Pace,
  first: Minutes,
  steps: List<Step>,
) {
  var sample = Joint(6000, pace), now = noon
  for stage in [Stage.weigh, Stage.trim] { sample.weigh(Reading { stage, grams: 5000 }, now) }
  sample.start_timer(:roast, first, now)

  // Each press starts a new stopwatch, and the one before runs on as if it had never been made.
  var watch = Stopwatch(first), earlier = List<Stopwatch>()

  for step in steps {
    match step {
      :pause(pause) => {
        now += pause.length()
        watch.run(pause.length(), pace)
        for edit other in earlier { other.run(pause.length(), pace) }
      }
      :add(minutes) => {
        sample.extend_timer(:roast, minutes, now)
        earlier.push(watch)
        watch.left += 1m * minutes
        watch.asked_for += minutes
        watch.age = 0s
      }
      :take_off => {
        sample.undo_extension(:roast, now)
        if watch.age < 1m and earlier.pop() is some(before) { watch = before }
      }
      :set_again(minutes) => {
        sample.take_back_timer(:roast, now)
        sample.start_timer(:roast, minutes, now)
        if (earlier.first() else watch).age < 1m { (watch, earlier) = (Stopwatch(minutes), []) }
      }
    }

    in_all = if watch.shown < 1m { "under a minute" } else { minutes_text(watch.shown / 1m) }
    ending = if watch.left > 0s { ", cut short by {duration_text(watch.left)}" } else { "" }
    expect roast_if_weighed(sample, now)
      == "{in_all} in all, on a timer of {minutes_text(watch.asked_for)}{ending}"
  }
}

test "a wait is under a minute if the clock is put back to before it began" {
  weighed = Weighing {
    grams: 3500,
    at: noon - 1m,
    timer: Timer(90, each(Pace.real, Pace.practice), noon),
  }

  expect wait_text(weighed)
    == tied("under a minute in all, on a timer of 1~hr 30~min, cut short by 1~hr 30~min")
}

fn roast_if_weighed(take sample: Joint, now: Moment) -> Text? {
  sample.weigh(Reading { stage: :roast, grams: 3500 }, now)
  wait_text(try sample.weighing(:roast))
}
