// Rings when any joint's timer runs out, and keeps the screen awake until then.
import widgets/toasts
import ./device { Device }
import ./kitchen

// A timer is known by when it's due, so one that's given more minutes rings again.
live run_out = kitchen.timers.filter(it => not it.is_running(kitchen.now)).map(it => it.due)
var already_rung: List<Moment> = []

task ring_when_due {
  restart on @run_out

  if @run_out.any(due => not @already_rung.has(due)) { Device.ring() }

  // Taking minutes off can bring back a bell that has rung, and it mustn't ring twice.
  put_off = kitchen.timers.flat_map(it => it.extensions).map(it => it.due_before)
  @already_rung = @run_out + put_off.filter(due => due <= kitchen.now)
}

live is_waiting = kitchen.timers.any(it => it.is_running(kitchen.now))

// The browser lets go of the screen whenever the page is hidden, so it's asked at each return.
task stay_awake {
  restart on @is_waiting

  loop {
    if Window.is_visible() { Device.keep_awake(@is_waiting) }
    await Window.wait_for(["visibilitychange"])
  }
}

var is_silent = false

// There's no sound on a page that has just loaded, and a phone may suspend it at any time.
task check_sound {
  restart on kitchen.now, @is_waiting

  @is_silent = @is_waiting and not Device.can_ring()
}

task warn_of_silence {
  run while @is_silent

  _ = await toasts.show_with_button(
    "The bell can’t ring until you press the page.",
    "Let it ring",
    kind: :warning,
    duration: 0s,
  )
}

pub fn get_ready() { Device.allow_sound() }
