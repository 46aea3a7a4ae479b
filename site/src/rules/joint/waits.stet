// The timer of the stage that's under way, and the mark that a short wait leaves.
part of joint

// A second press, or one from a page that's out of date, leaves the timer as it is.
pub fn Joint.start_timer(edit self, stage: Stage, minutes: Minutes, now: Moment) {
  claim if old @timer is none and @stage() == stage and stage.has_wait() {
    @timer == Timer { pace: @pace, started: now, due: now + @pace.clock_time(minutes), minutes }
  } else {
    identical(self, old self)
  }

  claim identical(self, Joint { ..old self, timer: @timer })

  if @stage() == stage and stage.has_wait() and @timer is none {
    @timer = Timer(minutes, @pace, now)
  }
}

// These three also do nothing if `stage` is over, since the timer is then another wait's.
pub fn Joint.extend_timer(edit self, stage: Stage, extra: Minutes, now: Moment) {
  // Adding minutes puts the bell off by all of them, and never moves the start of the wait.
  claim if @stage() == stage and old @timer is some(before) {
    @timer is some(after)
      and after.started == before.started
      and after.pace == before.pace
      and after.minutes == before.minutes + extra
      and after.due == max(before.due, now) + before.pace.clock_time(extra)
      and after.extensions.last()?.at == now
      and after.before_latest_press() == before
  } else {
    identical(self, old self)
  }

  claim identical(self, Joint { ..old self, timer: @timer })

  if @stage() == stage and edit @timer is some(wait) { wait.extend(extra, now) }
}

pub fn Joint.undo_extension(edit self, stage: Stage, now: Moment) {
  // `extend_timer` claims that this is the very timer that the press found.
  claim if @stage() == stage and old @timer is some(pressed) and pressed.can_undo_extension(now) {
    @timer == pressed.before_latest_press()
  } else {
    identical(self, old self)
  }

  claim identical(self, Joint { ..old self, timer: @timer })

  if @stage() == stage and edit @timer is some(wait) { wait.undo_extension(now) }
}

pub fn Joint.take_back_timer(edit self, stage: Stage, now: Moment) {
  spec is_allowed = old @stage() == stage and old @timer?.can_take_back(now) == true
  claim @timer == if is_allowed { none } else { old @timer }
  claim if old @timer is some(wait) and (now < wait.started or now - wait.started >= 1m) {
    identical(self, old self)
  }

  claim identical(self, Joint { ..old self, timer: @timer })

  if @stage() == stage and @timer is some(wait) and wait.can_take_back(now) { @timer = none }
}

pub data StillWaiting { left: Duration }

// Fails if a weighing now would come before the bell. A reading that would be refused anyway is
// refused here, so that she isn't asked about the timer for nothing.
pub fn Joint.check_wait_is_over(self, reading: Reading, now: Moment) {
  claim fails == (@timer is some(timed) and now < timed.due)

  wait = @timer else return
  if not wait.is_running(now) { return }
  if @stage() != reading.stage { fail Refusal.out_of_turn }
  if @objection_to(reading) is some(refusal) { fail refusal }
  fail StillWaiting { left: wait.left(now) }
}

pub fn Weighing.was_cut_short(self) -> Bool { @timer is some(wait) and wait.is_running(@at) }

pub fn Joint.is_provisional(self) -> Bool { @weighings.any(weighing => weighing.was_cut_short()) }

// Unless a real joint is marked provisional, each of its waits was timed, and lasted for all the
// minutes that she asked for. A new joint starts out so, and every method keeps it so.
spec fn Joint.hides_no_short_wait(self) -> Bool {
  if @pace == :practice or @is_provisional() { return true }
  if @timer is some(wait) and not wait.runs_its_real_minutes() { return false }

  every position in Int(Stage.roast)..@weighings.size {
    weighed = @weighings[position]
    weighed.timer is some(wait) and weighed.at >= wait.started + 1m * wait.minutes
  }
}
