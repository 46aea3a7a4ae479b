// Rings when any joint's timer runs out, and keeps the screen awake until then.
import ./device { Device }
import ./kitchen

// A timer is known by when it's due, so one that's given more minutes rings again.
live run_out = kitchen.timers.filter(it => not it.is_running(kitchen.now)).map(it => it.due)
var already_rung: List<Moment> = []

task ring_when_due {
  restart on @run_out

  if @run_out.any(due => not @already_rung.has(due)) { Device.ring() }
  @already_rung = @run_out
}

live is_waiting = kitchen.timers.any(it => it.is_running(kitchen.now))

// The browser lets go of the screen whenever the page is hidden, so it's asked at each return.
task stay_awake {
  restart on @is_waiting

  loop {
    if Window.is_visible() { Device.keep_awake(@is_waiting) }
    await Window.wait_for(["visibilitychange"])
  }
}

pub fn get_ready() { Device.allow_sound() }
