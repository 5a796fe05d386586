// The sounds, which are all made of a few plain tones.
import browser
import storage
import ./rules/bounce { Hit }
import ./rules/flight { Event }

// A pentatonic scale, so that any notes that overlap sound well together.
const scale = [523.25, 587.33, 659.25, 783.99, 880.0, 1046.5]

live setting = storage.slot("is_muted", false)
pub live is_muted = @setting.value

var audio: AudioContext? = none

pub fn toggle() { @setting.set(not @is_muted) }

// A browser allows sound only after a click or a key press, so each throw calls this.
pub fn play_throw() {
  if @audio is none and window.supports("AudioContext") { @audio = AudioContext() }
  play(Tone { pitch: 220.0, slide: 2.0, seconds: 0.14, volume: 0.08 })
}

// Each prize of a round is a note higher than the one before.
pub fn play_event(event: Event, prizes_so_far: Int) {
  match event {
    :hit(hit) => play_hit(hit)
    :hit_wall(_, speed) => play_knock(speed)
    :skipped(_) => play(Tone { pitch: 420.0, slide: 2.4, seconds: 0.13 })
    :sank(_) => play(Tone { pitch: 170.0, slide: 3.0, seconds: 0.24, volume: 0.22 })
    :dripped(_) | :dropped_pebble(_) =>
      play(Tone { pitch: 760.0, slide: 2.2, seconds: 0.1, volume: 0.1 })
    :collected(prize) => {
      octave = if prize.world == :courtyard { 1.0 } else { 2.0 }
      play_bell(scale[prizes_so_far % scale.size] * octave, 0.14)
    }
  }
}

pub fn play_win() {
  for i, pitch in [scale[0], scale[2], scale[3], scale[5]] {
    play(Tone { pitch, seconds: 1.1, volume: 0.09, delay: 0.3 + 0.11 * F64(i) })
  }
}

// A real stone knocks, and a reflected one rings like glass.
fn play_hit(hit: Hit) {
  if hit.stone.kind == :gong {
    play_bell(scale[0] / 4.0, loudness(hit.speed))
  } else if hit.stone.world == :reflection {
    play_bell(scale[3] / 2.0, loudness(hit.speed) / 2.0)
  } else {
    play_knock(hit.speed)
  }
}

fn loudness(speed: F64) -> F64 { (speed / 2000.0).clamp(0.02, 0.25) }

fn play_knock(speed: F64) {
  play(Tone { pitch: 240.0, slide: 0.4, seconds: 0.09, volume: loudness(speed) })
}

fn play_bell(pitch: F64, volume: F64) {
  play(Tone { pitch, seconds: 1.2, volume })
  play(Tone { pitch: pitch * 2.76, seconds: 0.5, volume: volume / 4.0 })
}

// The pitch has been multiplied by `slide` when the tone dies away.
data Tone { pitch: F64, seconds: F64, slide: F64 = 1.0, volume: F64 = 0.15, delay: F64 = 0.0 }

fn play(tone: Tone) {
  if @is_muted { return }
  context = @audio else return
  start = context.current_time + tone.delay
  end = start + tone.seconds

  source = OscillatorNode(context)
  source.frequency.set_value_at_time(tone.pitch, start)
  source.frequency.exponential_ramp_to_value_at_time(tone.pitch * tone.slide, end)
  envelope = GainNode(context)
  envelope.gain.set_value_at_time(0.0, start)
  envelope.gain.linear_ramp_to_value_at_time(tone.volume, start + 0.005)
  envelope.gain.exponential_ramp_to_value_at_time(0.0005, end)

  source.connect(envelope)
  envelope.connect(context.destination)
  source.start(start)
  source.stop(end)
}
