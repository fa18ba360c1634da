// Tells the player the news, in words and in sound.
import browser
import storage
import widgets/toasts
import ./news { News }

live muted = storage.slot("muted", false)
pub live is_muted = @muted.value

// A count shows on the cliff itself, so these are only for screen readers.
pub var counts = List<Text>()

// Only a toast with a button goes when its action is stopped. style.css hides that button.
action warn(words: Text) {
  overlap if running

  _ = await toasts.show_with_button(words, "OK", kind: :warning, duration: 3s)
}

pub fn forget_news() {
  @counts.clear()
  warn.stop()
}

var audio: AudioContext? = none

// Some browsers only allow sound that's set up during a click or a key press, so call this in one.
pub fn warm_up() {
  if not @is_muted and @audio is none and window.supports("AudioContext") {
    @audio = AudioContext()
  }
}

pub fn toggle_sound() {
  @muted.set(not @is_muted)
  warm_up()
}

pub fn announce(item: News) {
  match item {
    :counted(words) => {
      @counts.push(words)
      note(:sine, 784.0, 784.0, 0.3)
      note(:sine, 1175.0, 1175.0, 0.6, delay: 0.11)
    }
    :flushed(words) => {
      // The nest is often far above, and off the screen.
      warn(words)

      // A chough calls "chee-ow", which falls in pitch.
      for i in 0..3 {
        note(:sawtooth, 2300.0, 1100.0, 0.24, delay: F64(i) * 0.28, volume: 0.05)
      }
    }
    :kicked => note(:sine, 150.0, 60.0, 0.16, volume: 0.3)
    :caught => note(:triangle, 220.0, 170.0, 0.09)
    :clipped => {
      note(:square, 1900.0, 1700.0, 0.03, volume: 0.05)
      note(:square, 2600.0, 2400.0, 0.05, delay: 0.06, volume: 0.05)
    }
  }
}

// Plays a tone that slides from one pitch to another as it fades. Times are in seconds.
fn note(
  wave: OscillatorType,
  from: F64,
  to: F64,
  length: F64,
  delay: F64 = 0.0,
  volume: F64 = 0.14,
) {
  if @is_muted { return }
  context = @audio else return
  start = context.current_time + delay
  tone = OscillatorNode(context, type: wave)
  tone.frequency.set_value_at_time(from, start)
  tone.frequency.exponential_ramp_to_value_at_time(to, start + length)
  gain = GainNode(context)
  gain.gain.set_value_at_time(volume, start)
  gain.gain.exponential_ramp_to_value_at_time(0.001, start + length)
  tone.connect(gain)
  gain.connect(context.destination)
  tone.start(start)
  tone.stop(start + length)
}
