// The box's noises, which are synthesized as they're needed. If the browser can't make them, the
// game goes on in silence.
import browser
import storage

const ms_per_chime = 100
const pentatonic_scale = [0, 2, 4, 7, 9]
const lowest_chime_hertz = 262.0

live muted = storage.slot("muted", false)
pub live is_muted = @muted.value

// A browser allows sound only after a click or a key press, so this is made for the first note.
var audio: AudioContext? = none

pub fn toggle() { @muted.set(not @is_muted) }

pub fn switch_on() { note(:square, 1500.0, 500.0, seconds: 0.04, loudness: 0.08) }

pub fn switch_off() {
  note(:square, 800.0, 250.0, seconds: 0.04, loudness: 0.07)
  note(:sine, 190.0, 70.0, seconds: 0.16, loudness: 0.4)
}

pub fn caught() { note(:sawtooth, 170.0, 100.0, seconds: 0.3, loudness: 0.12) }

pub fn lid_opens() {
  for hertz in [140.0, 210.0] {
    note(:triangle, hertz, hertz * 4.0, seconds: 0.9, loudness: 0.2)
  }
}

// A scale that climbs for as long as the points do.
pub action chime(duration_ms: Int) {
  restart if running

  for step in 0..duration_ms / ms_per_chime {
    semitones = 12 * (step / pentatonic_scale.size) + pentatonic_scale[step % pentatonic_scale.size]
    hertz = lowest_chime_hertz * (F64(semitones) / 12.0).exp2()
    note(:triangle, hertz, hertz, seconds: 0.2, loudness: 0.08)
    await sleep(Duration.from_ms(ms_per_chime))
  }
}

// A note that slides from one pitch to another as it dies away.
fn note(
  shape: OscillatorType,
  from_hertz: F64,
  to_hertz: F64,
  seconds: F64 = 0.2,
  loudness: F64 = 0.1,
) {
  if @is_muted { return }
  if @audio is none and window.supports("AudioContext") {
    @audio = AudioContext() catch _ { return }
  }

  context = @audio else return
  if context.state == :suspended { resume(context) }

  (start, end) = (context.current_time, context.current_time + seconds)
  tone = OscillatorNode(context, type: shape)
  tone.frequency.set_value_at_time(from_hertz, start)
  tone.frequency.exponential_ramp_to_value_at_time(to_hertz, end)
  volume = GainNode(context)
  volume.gain.set_value_at_time(loudness, start)
  volume.gain.exponential_ramp_to_value_at_time(0.001, end)
  tone.connect(volume)
  volume.connect(context.destination)
  tone.start(start)
  tone.stop(end)
}

// On a touch screen, the first press comes before sound is allowed. A request that's made too early
// goes unanswered, so it mustn't hold up the next.
action resume(context: AudioContext) {
  overlap if running

  await context.resume() catch _ {}
}
