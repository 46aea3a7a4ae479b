// Rings when any joint's timer runs out, and keeps the screen awake until then.
import widgets/toasts
import ./device { Device }
import ./kitchen
import ./rules/book { Entry }

// A timer that's given more minutes has a new bell, and so rings again.
data DueBell { entry_id: Int, due: Moment }

live run_out = kitchen.entries.filter_map(entry => bell_run_out(entry, kitchen.now))
var already_rung: List<DueBell> = []

task ring_when_due {
  restart on @run_out

  if @run_out.any(bell => not @already_rung.has(bell)) { Device.ring() }
  @already_rung = @run_out + kitchen.entries.flat_map(rung_before_a_press)
}

fn bell_run_out(entry: Entry, now: Moment) -> DueBell? {
  wait = try entry.joint.timer
  if wait.is_running(now) { none } else { DueBell { entry_id: entry.id, due: wait.due } }
}

// Taking minutes off can bring one of these back, and it mustn't ring twice. A bell that was put
// off in time has never rung, however long ago it was due.
fn rung_before_a_press(entry: Entry) -> List<DueBell> {
  wait = entry.joint.timer else return []
  late_presses = wait.extensions.filter(press => press.at >= press.due_before)
  late_presses.map(press => DueBell { entry_id: entry.id, due: press.due_before })
}

live is_waiting = kitchen.timers.any(it => it.is_running(kitchen.now))

// The browser lets go of the screen whenever the page is hidden, so it's asked at each return.
task stay_awake {
  restart on @is_waiting

  loop {
    if Window.is_visible() { Device.keep_awake(@is_waiting) }
    await Window.wait_for(["visibilitychange"])
  }
}

var is_silent = false

// There's no sound on a page that has just loaded, and a phone may suspend it at any time.
task check_sound {
  restart on kitchen.now, @is_waiting

  @is_silent = @is_waiting and not Device.can_ring()
}

task warn_of_silence {
  run while @is_silent

  _ = await toasts.show_with_button(
    "The bell can’t ring until you press the page.",
    "Let it ring",
    kind: :warning,
    duration: 0s,
  )
}

pub fn get_ready() { Device.allow_sound() }
