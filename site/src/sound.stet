// The brass band, for those who ask to hear it. It keeps the bowl's time, so it drags while someone
// dangles, and it goes flat as the bowl leans.
import browser
import ./session

const beat_length = 210

// A note is in semitones above the tuba's low B flat, and there's one to a beat.
const rest = 0

const tune = [
  24, rest, 28, 29, 31, rest, 31, 33, 31, 28, 24, 28, 26, rest, 19, rest,
  23, rest, 26, 28, 29, rest, 33, 31, 29, 26, 23, 26, 24, 19, 24, rest,
]

// The root of the chord for each four beats.
const roots = [0, 0, 0, 7, 7, 5, 7, 0]

// A browser allows sound only after a click, so this isn't made until then.
var audio: AudioContext? = none
pub var is_on = false

pub fn toggle() {
  if @audio is none and window.supports("AudioContext") { @audio = AudioContext() }
  @is_on = not @is_on
}

live beat = session.current.bowl.town.now / beat_length % tune.size
live has_flopped = session.current.phase is :flopping

task play_march {
  run while @is_on and session.current.is_standing()
  restart on @beat

  flatness = session.current.bowl.tilt_in_degrees() / 9.0
  root = F64(roots[@beat / 4])
  if tune[@beat] != rest { Brass.blow(F64(tune[@beat]), flatness, 0.26) }
  if @beat % 2 == 0 {
    Brass.blow(root + (if @beat % 4 == 0 { 0.0 } else { 7.0 }), 0.0, 0.2)
  } else {
    for interval in [16.0, 19.0] { Brass.blow(root + interval, -flatness, 0.1) }
  }
}

task wilt {
  run while @is_on and @has_flopped

  for note in [7.0, 19.0, 24.0, 27.0] { Brass.blow(note, 14.0, 1.4) }
}

// Every note goes through here, so that a test can listen.
pub port Brass {
  // Plays one note, which slides down by `droop` semitones.
  blow(note: F64, droop: F64, seconds: F64)
}

pub data Loudspeaker {}

pub Loudspeaker is Brass {
  fn blow(self, note: F64, droop: F64, seconds: F64) {
    context = sound.audio else return
    (start, end) = (context.current_time, context.current_time + seconds)
    frequency = 58.27 * (note / 12.0).exp2()
    lips = OscillatorNode(context, frequency: frequency, type: :sawtooth)
    lips.detune.set_value_at_time(0, start)
    lips.detune.linear_ramp_to_value_at_time(-100.0 * droop, end)
    bell = BiquadFilterNode(context, frequency: 4.0 * frequency, type: :lowpass)
    breath = GainNode(context)
    breath.gain.set_value_at_time(0, start)
    breath.gain.linear_ramp_to_value_at_time(0.08, start + 0.025)
    breath.gain.linear_ramp_to_value_at_time(0, end)
    lips.connect(bell)
    bell.connect(breath)
    breath.connect(context.destination)
    lips.start(start)
    lips.stop(end)
  }
}
