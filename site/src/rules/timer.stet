// A kitchen timer. It keeps the moment at which it's due, and never counts down by itself, so it
// stays right while the page is closed or the device is asleep.
import json { Json }
import ./measures { Minutes }

// On the practice clock, an hour passes in ten seconds.
pub table Pace | speed: Int {
  real         | 1
  practice     | 360
}

pub Pace is Json

// One press that added minutes, and how the timer stood before it.
pub data Extension { at: Moment, due_before: Moment, minutes_before: Int }

pub data Timer {
  pace: Pace,
  started: Moment,
  due: Moment,
  minutes: Int,  // The whole wait that was asked for, with any that were added later.
  extensions: List<Extension> = [],  // Those that still stand, in their order.
}

pub Extension is Json
pub Timer is Json

// This is by the device's clock at either pace, so that there's time to press.
const time_to_take_back = 1m

// How long some minutes take by the device's clock. It doesn't use `speed`, so that it checks it.
pub spec fn Pace.clock_time(self, minutes: Minutes) -> Duration {
  if self == :real { 1m * minutes } else { 10s * minutes / 60 }
}

// These two hold of the timer as it stands, and however many of its presses were undone.
pub spec fn Timer.runs_its_real_minutes(self) -> Bool {
  @pace == :real
    and @due >= @started + 1m * @minutes
    and every it in @extensions { it.due_before >= @started + 1m * it.minutes_before }
}

pub spec fn Timer.keeps(self, minutes: Int, bell: Moment) -> Bool {
  @minutes >= minutes
    and @due >= bell
    and every it in @extensions { it.minutes_before >= minutes and it.due_before >= bell }
}

pub spec fn Timer.before_latest_press(self) -> Timer {
  latest = @extensions.last() else return self
  Timer {
    ..self,
    due: latest.due_before,
    minutes: latest.minutes_before,
    extensions: @extensions[..@extensions.size - 1],
  }
}

pub fn Timer.new(minutes: Minutes, pace: Pace, now: Moment) -> Timer {
  claim result == Timer { pace, started: now, due: now + pace.clock_time(minutes), minutes }

  Timer { pace, started: now, due: now + 1m * minutes / pace.speed, minutes }
}

pub fn Timer.is_running(self, now: Moment) -> Bool { now < @due }

// These two are in the kitchen's time, which for a practice joint is faster than the wall clock's.
pub fn Timer.left(self, now: Moment) -> Duration { max(@due - now, 0s) * @pace.speed }

pub fn Timer.waited(self, now: Moment) -> Duration {
  match @pace {
    :real => max(now - @started, 0s)
    // The practice clock stops at each bell, so only the time that was counted down has passed.
    :practice => max(1m * @minutes - @left(now), 0s)
  }
}

// What a weighing now cuts the wait short by. More than its minutes can be left only if the clock
// has been put back.
pub fn Timer.shortfall(self, now: Moment) -> Duration { min(@left(now), 1m * @minutes) }

// How much of the wait is still to come, from 0 to 1.
pub fn Timer.share_left(self, now: Moment) -> F64 {
  min(@left(now).float_seconds() / (F64(@minutes) * 60.0), 1.0)
}

// After the bell, the extra minutes count from now, so that she gets all that she asked for.
pub fn Timer.extend(edit self, extra: Minutes, now: Moment) {
  spec counted_from = if now < old @due { old @due } else { now }
  claim @due == counted_from + @pace.clock_time(extra)

  @extensions.push(Extension { at: now, due_before: @due, minutes_before: @minutes })
  @due = max(@due, now) + 1m * extra / @pace.speed
  @minutes += extra
}

pub fn Timer.can_undo_extension(self, now: Moment) -> Bool {
  claim result == (@extensions.last() is some(latest) and 0s <= now - latest.at < 1m)

  @extensions.last() is some(latest) and 0s <= now - latest.at < time_to_take_back
}

pub fn Timer.undo_extension(edit self, now: Moment) {
  if @can_undo_extension(now) and @extensions.pop() is some(latest) {
    @due = latest.due_before
    @minutes = latest.minutes_before
  }
}

// A timer that was set wrongly can be taken back in its first minute. Any later, and that would be
// a way to cut a wait short without its showing. If the clock now reads earlier than the
// start, it has been put back, and any time may have passed.
pub fn Timer.can_take_back(self, now: Moment) -> Bool {
  claim result == (0s <= now - @started < 1m)

  0s <= now - @started < time_to_take_back
}
