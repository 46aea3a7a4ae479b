// The speaker and the screen. They're behind a port so that a test can stand in for them.
import browser

pub port Device {
  // A browser allows sound only after a press, so every press calls this.
  allow_sound()
  can_ring() -> Bool
  ring()
  keep_awake(is_wanted: Bool)
}

pub data RealDevice {}

pub RealDevice is Device {
  fn allow_sound(self) { open_audio() }
  fn can_ring(self) -> Bool { is_audio_running() }
  fn ring(self) { play_strikes() }
  fn keep_awake(self, is_wanted: Bool) { lock_screen(is_wanted) }
}

const strikes = 14
const seconds_between_strikes = 0.16

var audio: AudioContext? = none
var screen_lock: WakeLockSentinel? = none

// A phone may suspend the sound while the page is hidden, so each press starts it again.
action open_audio() {
  restart if running

  if @audio is none and window.supports("AudioContext") { @audio = AudioContext() }
  if @audio is some(context) {
    await context.resume() catch _ { return }
  }
}

fn is_audio_running() -> Bool { @audio?.state == :running }

fn play_strikes() {
  context = @audio else return
  for strike in 0..strikes {
    start = context.current_time + F64(strike) * seconds_between_strikes
    tone = OscillatorNode(context, frequency: if strike % 2 == 0 { 1760.0 } else { 2093.0 })
    volume = GainNode(context)
    volume.gain.set_value_at_time(0.3, start)
    volume.gain.exponential_ramp_to_value_at_time(0.001, start + 0.7)
    tone.connect(volume)
    volume.connect(context.destination)
    tone.start(start)
    tone.stop(start + 0.7)
  }
}

// If the browser refuses the lock, a timer is still right when the screen wakes.
action lock_screen(is_wanted: Bool) {
  queue if running

  if @screen_lock.take() is some(lock) { await lock.release() }
  if is_wanted and window.supports("WakeLock") {
    @screen_lock = await navigator.wake_lock.request() catch _ { return }
  }
}
