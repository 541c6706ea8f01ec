// The hum of the currents, the bell and the saw. They're silent until the player asks for them.
import browser

data Speaker { context: AudioContext, hum: OscillatorNode, hum_volume: GainNode }

pub var is_on = false

// A browser allows sound only after a click or a key press, so this is made when it's first wanted.
var speaker: Speaker? = none

pub fn toggle() {
  @is_on = not @is_on
  if @speaker is none and window.supports("AudioContext") { @speaker = new_speaker() }
}

fn new_speaker() -> Speaker {
  context = AudioContext()
  hum = OscillatorNode(context, type: :sawtooth)
  muffler = BiquadFilterNode(context, type: :lowpass, frequency: 420.0)
  hum_volume = GainNode(context, gain: 0.0)
  hum.connect(muffler)
  muffler.connect(hum_volume)
  hum_volume.connect(context.destination)
  hum.start()
  Speaker { context, hum, hum_volume }
}

fn speaker_if_on() -> Speaker? {
  if @is_on { @speaker } else { none }
}

// The hum dies away unless this is called at every frame, so a hidden tab goes quiet.
pub fn hum(amps: F64) {
  Speaker { context, hum, hum_volume } = speaker_if_on() else return
  now = context.current_time
  strength = min(amps / 400.0, 1.0).sqrt()
  hum.frequency.set_target_at_time(55.0 + 90.0 * strength, now, 0.03)
  hum_volume.gain.cancel_scheduled_values(now)
  hum_volume.gain.set_target_at_time(0.16 * strength, now, 0.03)
  hum_volume.gain.set_target_at_time(0.0, now + 0.15, 0.05)
}

// A bell's overtones aren't whole multiples of its note.
pub fn ding() {
  for (frequency, volume) in [(880.0, 0.2), (2430.0, 0.07), (4750.0, 0.03)] {
    strike(frequency, :sine, volume, 1.6)
  }
}

pub fn rasp() {
  for frequency in [173.0, 197.0, 1310.0] { strike(frequency, :sawtooth, 0.05, 0.3) }
}

fn strike(frequency: F64, wave: OscillatorType, loudness: F64, seconds: F64) {
  context = speaker_if_on()?.context else return
  now = context.current_time
  tone = OscillatorNode(context, frequency: frequency, type: wave)
  volume = GainNode(context)
  volume.gain.set_value_at_time(loudness, now)
  volume.gain.exponential_ramp_to_value_at_time(0.0005, now + seconds)
  tone.connect(volume)
  volume.connect(context.destination)
  tone.start(now)
  tone.stop(now + seconds)
}
