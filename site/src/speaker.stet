// Makes the sounds, which are all little bells. It's a port so that a test can listen.
import browser
import ./rules/cues { Cue }

pub port Speaker {
  // Safari is said to stay silent unless this is called within a click or a key press.
  wake()
  play(cue: Cue)
}

pub data WebAudioSpeaker {}

pub WebAudioSpeaker is Speaker {
  fn wake(self) { wake_audio() }
  fn play(self, cue: Cue) { ring_bells(cue) }
}

// A browser allows sound only after a click or a key press, so this is made when it's first needed.
var audio: AudioContext? = none

fn open_audio() -> AudioContext? {
  if @audio is none and window.supports("AudioContext") { @audio = AudioContext() }
  @audio
}

// A browser may never answer a request that it won't allow, so one mustn't hold up the next.
action wake_audio() {
  overlap if running

  context = open_audio() else return

  // The game can be played in silence, and the next round asks again.
  await context.resume() catch _ { return }
}

fn ring_bells(cue: Cue) {
  context = open_audio() else return
  for bell in bells_for(cue) { ring(context, bell) }
}

// The pitch is in hertz, and the times are in seconds.
data Bell { pitch: F64, volume: F64, length: F64, delay: F64 = 0.0 }

fn bells_for(cue: Cue) -> List<Bell> {
  match cue {
    :landing => clink(0.7)
    :bump(strength) => clink(strength)
    :glint => arpeggio([2093.0, 2637.0, 3136.0, 4186.0], 0.025, 0.05)
    :pick => [Bell { pitch: 1175.0, volume: 0.05, length: 0.15 }]
    :full => arpeggio([784.0, 988.0, 1175.0, 1568.0], 0.07, 0.09)
    :miss => arpeggio([440.0, 349.0], 0.07, 0.16)
  }
}

// Two partials that aren't in harmony sound like glass.
fn clink(strength: F64) -> List<Bell> {
  pitch = 1900.0 + F64(Random.below(1300))
  [
    Bell { pitch, volume: 0.035 * strength, length: 0.09 },
    Bell { pitch: pitch * 2.4, volume: 0.015 * strength, length: 0.05 },
  ]
}

fn arpeggio(pitches: [F64], volume: F64, gap: F64) -> List<Bell> {
  List.filled_by(pitches.size, at => Bell {
    pitch: pitches[at],
    volume,
    length: 0.9,
    delay: gap * F64(at),
  })
}

fn ring(context: AudioContext, bell: Bell) {
  start = context.current_time + bell.delay
  tone = OscillatorNode(context, frequency: bell.pitch)
  envelope = GainNode(context, gain: 0.0)
  envelope.gain.set_value_at_time(0.0, start)
  envelope.gain.linear_ramp_to_value_at_time(bell.volume, start + 0.003)
  envelope.gain.exponential_ramp_to_value_at_time(0.0001, start + bell.length)
  tone.connect(envelope)
  envelope.connect(context.destination)
  tone.start(start)
  tone.stop(start + bell.length)
}
