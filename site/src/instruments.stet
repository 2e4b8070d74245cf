// The game's sounds, which are all made from plain tones.
import browser

// A sound that goes on for as long as it's kept up.
pub data Drone { volume: GainNode }

// Tones that are slightly out of tune with each other beat together, which makes a throb or a buzz.
pub fn Drone.new(audio: AudioContext, pitches: [F64], brightness: F64) -> Drone {
  filter = BiquadFilterNode(audio, type: :lowpass, frequency: brightness)
  volume = GainNode(audio, gain: 0.0)
  for pitch in pitches {
    tone = OscillatorNode(audio, frequency: pitch, type: :sawtooth)
    tone.connect(filter)
    tone.start()
  }

  filter.connect(volume)
  volume.connect(audio.destination)
  Drone { volume }
}

// It dies away unless this is called again soon, so a pause or a hidden tab can't leave it on.
pub fn Drone.keep_up(self, level: F64, now: F64) {
  @volume.gain.cancel_scheduled_values(now)
  @volume.gain.set_target_at_time(level, now, 0.08)
  @volume.gain.set_target_at_time(0.0, now + 0.3, 0.1)
}

// A note that slides from one pitch to another as it fades.
data Note { shape: OscillatorType, from: F64, to: F64, seconds: F64, level: F64, delay: F64 = 0.0 }

fn play(audio: AudioContext, note: Note) {
  start = audio.current_time + note.delay
  end = start + note.seconds
  tone = OscillatorNode(audio, type: note.shape)
  tone.frequency.set_value_at_time(note.from, start)
  tone.frequency.exponential_ramp_to_value_at_time(note.to, end)
  volume = GainNode(audio, gain: 0.0)
  volume.gain.set_value_at_time(0.0, start)
  volume.gain.linear_ramp_to_value_at_time(note.level, start + 0.02)
  volume.gain.exponential_ramp_to_value_at_time(0.001, end)
  tone.connect(volume)
  volume.connect(audio.destination)
  tone.start(start)
  tone.stop(end)
}

pub fn footfall(audio: AudioContext) {
  play(audio, Note { shape: :sine, from: 85.0, to: 42.0, seconds: 0.22, level: 0.16 })
}

pub fn twang(audio: AudioContext) {
  play(audio, Note { shape: :triangle, from: 330.0, to: 196.0, seconds: 0.8, level: 0.2 })
}

pub fn squeal(audio: AudioContext) {
  play(audio, Note { shape: :sawtooth, from: 480.0, to: 820.0, seconds: 0.45, level: 0.05 })
}

pub fn crunch(audio: AudioContext) {
  for delay in [0.0, 0.16, 0.32] {
    play(audio, Note { shape: :square, from: 170.0, to: 70.0, seconds: 0.09, level: 0.05, delay })
  }
}

pub fn bark(audio: AudioContext) {
  for delay in [0.0, 0.24] {
    play(audio, Note {
      shape: :sawtooth,
      from: 520.0,
      to: 190.0,
      seconds: 0.16,
      level: 0.16,
      delay,
    })
  }
}

pub fn fanfare(audio: AudioContext) {
  for index, pitch in [262.0, 330.0, 392.0, 440.0, 523.0] {
    delay = F64(index) * 0.15
    play(audio, Note { shape: :triangle, from: pitch, to: pitch, seconds: 1.4, level: 0.12, delay })
  }
}
