// The game's sounds, which are all made on the spot.
import browser
import random
import storage
import ./rules/seats { Seats }
import ./rules/traders { Trader }

live saved_muting = storage.slot("is-muted", false)
pub live is_muted = @saved_muting.value

var audio: AudioContext? = none

pub fn toggle_muting() {
  @saved_muting.set(not @is_muted)
  wake()
}

// A browser allows sound only after a click or a key press, so the page calls this for those.
pub fn wake() {
  if @is_muted or @audio is not none { return }
  if window.supports("AudioContext") { @audio = AudioContext() }
}

// Each trader has a note of their own, in hertz, and together they make a minor chord.
table note(trader: Trader) -> F64 {
  :you    => 587.3
  :nadira => 440.0
  :basim  => 293.7
  :zuri   => 349.2
}

pub fn bid(trader: Trader) {
  pluck(note(trader), 0.0, 0.5, 0.14)
  pluck(note(trader) * 4.0, 0.06, 0.15, 0.025)
}

pub fn pass() { pluck(130.0, 0.0, 0.12, 0.1) }

pub fn tumble() {
  for bounce, delay in [0.0, 0.2, 0.37, 0.5, 0.6, 0.68, 0.74] {
    pluck(820.0 + F64(bounce * 5 % 3) * 170.0, delay, 0.035, 0.1)
  }
}

pub fn sale(seats: Seats, sold_to: Trader?) {
  gust(1.3)
  buyer = sold_to else return
  root = note(buyer)
  steps = if seats.is_person(buyer) { [1.0, 1.25, 1.5, 2.0][..] } else { [1.0, 0.75][..] }
  for at, step in steps { pluck(root * step, F64(at) * 0.1, 0.6, 0.11) }
}

fn pluck(frequency: F64, delay: F64, length: F64, loudness: F64) {
  if @is_muted { return }
  context = @audio else return
  start = context.current_time + delay
  tone = OscillatorNode(context, frequency: frequency, type: :triangle)
  volume = GainNode(context)
  volume.gain.set_value_at_time(loudness, start)
  volume.gain.exponential_ramp_to_value_at_time(0.001, start + length)
  tone.connect(volume)
  volume.connect(context.destination)
  tone.start(start)
  tone.stop(start + length)
}

// The wind is a hiss that swells and dies away.
pub fn gust(length: F64) {
  if @is_muted { return }
  context = @audio else return
  start = context.current_time
  hiss = AudioBufferSourceNode(context, buffer: noise(context, length))
  muffler = BiquadFilterNode(context, type: :bandpass, frequency: 500.0)
  volume = GainNode(context)
  volume.gain.set_value_at_time(0.0, start)
  volume.gain.linear_ramp_to_value_at_time(0.16, start + length * 0.45)
  volume.gain.linear_ramp_to_value_at_time(0.0, start + length)
  hiss.connect(muffler)
  muffler.connect(volume)
  volume.connect(context.destination)
  hiss.start(start)
}

fn noise(context: AudioContext, length: F64) -> AudioBuffer {
  rate = 22_050.0
  size = (rate * length).to_int_clamped(1, 100_000)
  var rng = random.new(1)
  buffer = context.create_buffer(1, size, rate)
  buffer.copy_to_channel(List.filled_by(size, _ => F32(2.0 * rng.float() - 1.0)), 0)
  buffer
}
