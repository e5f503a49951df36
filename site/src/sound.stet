// The sheep's baas, the wolf's bleat and plucked notes, which are made on the spot with Web Audio.
import browser
import storage
import ./rules/cues { Cue }

const seconds_between_sheep_baas = 0.7

// A pentatonic scale, in semitones, on which any run of notes sounds like a tune.
const scale: List<F64> = [0.0, 2.0, 4.0, 7.0, 9.0]

live setting = storage.slot("sound", true)
pub live is_on = @setting.value

// A browser allows sound only after a click or a key press, so this is made for the first note.
var audio: AudioContext? = none
var last_sheep_baa = -seconds_between_sheep_baas

pub fn toggle() { @setting.set(not @is_on) }

pub fn play(cue: Cue) {
  if not @is_on or not window.supports("AudioContext") { return }
  context = @audio else AudioContext()
  @audio = context
  match cue {
    :snag => pluck(context, 190.0, 80.0, 0.2, 0.18)
    :snap => pluck(context, 900.0, 180.0, 0.1, 0.14)
    :stitch(left) => pluck(context, note(left / 3 % 10), note(left / 3 % 10), 0.05, 0.14)
    :penned(count) => pluck(context, note(count + 1), note(count + 1), 0.12, 0.6)
    :welcome => sheep_baa(context, 230.0, 0.5)
    :alarm => sheep_baa(context, 370.0, 0.3)
    :bleat => wolf_bleat(context)
  }
}

fn note(step: Int) -> F64 { 262.0 * (F64(step / 5) + scale[step % 5] / 12.0).exp2() }

// Gives a node to play into, whose sound dies away over `seconds`.
fn fading(context: AudioContext, volume: F64, seconds: F64) -> GainNode {
  fade = GainNode(context, gain: 0.0)
  fade.gain.set_value_at_time(0.0, context.current_time)
  fade.gain.linear_ramp_to_value_at_time(volume, context.current_time + seconds / 12.0)
  fade.gain.exponential_ramp_to_value_at_time(volume / 50.0, context.current_time + seconds)
  fade.connect(context.destination)
  fade
}

fn sound_for(context: AudioContext, oscillator: OscillatorNode, seconds: F64) {
  oscillator.start(context.current_time)
  oscillator.stop(context.current_time + seconds)
}

fn pluck(context: AudioContext, pitch: F64, last_pitch: F64, volume: F64, seconds: F64) {
  tone = OscillatorNode(context, type: :triangle)
  tone.frequency.set_value_at_time(pitch, context.current_time)
  tone.frequency.exponential_ramp_to_value_at_time(last_pitch, context.current_time + seconds)
  tone.connect(fading(context, volume, seconds))
  sound_for(context, tone, seconds)
}

fn sheep_baa(context: AudioContext, pitch: F64, seconds: F64) {
  if context.current_time - @last_sheep_baa < seconds_between_sheep_baas { return }
  @last_sheep_baa = context.current_time
  voice = OscillatorNode(context, type: :sawtooth, frequency: pitch + F64(Random.below(70)))
  say_baa(context, voice, 13.0, pitch / 14.0, seconds * 1.5)
}

// He starts too gruff, wobbles too slowly, and cracks upward into the start of a howl.
fn wolf_bleat(context: AudioContext) {
  voice = OscillatorNode(context, type: :sawtooth)
  voice.frequency.set_value_at_time(105.0, context.current_time)
  for (pitch, seconds) in [(130.0, 0.35), (290.0, 0.42), (440.0, 1.0)] {
    voice.frequency.exponential_ramp_to_value_at_time(pitch, context.current_time + seconds)
  }

  say_baa(context, voice, 6.0, 22.0, 1.5)
}

// A buzz with a wobble in its pitch, through a filter that gives it the vowel of "baa".
fn say_baa(
  context: AudioContext,
  voice: OscillatorNode,
  wobble_rate: F64,
  wobble_depth: F64,
  seconds: F64,
) {
  wobble = OscillatorNode(context, frequency: wobble_rate)
  depth = GainNode(context, gain: wobble_depth)
  vowel = BiquadFilterNode(context, type: :bandpass, frequency: 1100.0, q: 2.0)
  wobble.connect(depth)
  depth.connect(voice.frequency)
  voice.connect(vowel)
  vowel.connect(fading(context, 0.22, seconds))
  for oscillator in [voice, wobble] { sound_for(context, oscillator, seconds) }
}
