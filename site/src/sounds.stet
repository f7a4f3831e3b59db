// The sounds are all made here, from a few oscillators and a loop of noise.
import browser
import random
import storage

live muted = storage.slot("muted", false)
pub live is_on = not @muted.value

type Speaker { context: AudioContext, rumble: GainNode, scrape: GainNode }

var speaker: Speaker? = none

pub fn toggle() { @muted.set(not @muted.value) }

// A browser only allows sound after a click or a key press, so call this from one.
pub fn wake() {
  if @speaker is not none or not window.supports("AudioContext") { return }
  context = AudioContext()
  noise = AudioBufferSourceNode(context, buffer: white_noise(context), loop_value: true)
  noise.start()
  @speaker = Speaker {
    context,
    rumble: band_of(noise, context, 110.0),
    scrape: band_of(noise, context, 1900.0),
  }
}

pub fn set_background(is_tumbling: Bool, is_diving: Bool) {
  out = @speaker else return
  is_heard = @is_on and is_tumbling
  out.rumble.gain.set_target_at_time(
    if is_heard { 0.3 } else { 0.0 },
    out.context.current_time,
    0.2,
  )
  out.scrape.gain.set_target_at_time(
    if is_heard and is_diving { 0.08 } else { 0.0 },
    out.context.current_time,
    0.06,
  )
}

// `nearness` goes from 0 on the far side of the stone to 1 overhead.
pub fn knock(nearness: F64) {
  ring(70.0, 0.0, 0.04 + 0.4 * nearness, 0.5)
  ring(185.0, 0.0, 0.02 + 0.25 * nearness, 0.12)
}

pub fn chime(is_players: Bool) {
  notes: List<F64> = if is_players { [523.3, 659.3, 784.0, 1046.5] } else { [392.0, 311.1] }
  for i, frequency in notes { ring(frequency, 0.1 * F64(i), 0.14, 0.9) }
}

fn ring(frequency: F64, delay: F64, loudness: F64, length: F64) {
  context = @speaker?.context else return
  if not @is_on { return }
  start = context.current_time + delay
  tone = OscillatorNode(context, frequency: frequency, type: :triangle)
  volume = GainNode(context, gain: 0.0)
  volume.gain.set_value_at_time(loudness, start)
  volume.gain.exponential_ramp_to_value_at_time(0.001, start + length)
  tone.connect(volume)
  volume.connect(context.destination)
  tone.start(start)
  tone.stop(start + length)
}

fn white_noise(context: AudioContext) -> AudioBuffer {
  var rng = random.new(1)
  samples = List.filled_by(88_200, _ => F32(2.0 * rng.float() - 1.0))
  buffer = context.create_buffer(1, samples.size, 44_100)
  buffer.copy_to_channel(samples, 0)
  buffer
}

// Returns the volume control for the part of the noise that's near this frequency.
fn band_of(noise: AudioBufferSourceNode, context: AudioContext, frequency: F64) -> GainNode {
  filter = BiquadFilterNode(context, type: :bandpass, frequency: frequency)
  volume = GainNode(context, gain: 0.0)
  noise.connect(filter)
  filter.connect(volume)
  volume.connect(context.destination)
  volume
}
