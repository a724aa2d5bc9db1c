// The plate's voice, and the chime for a building that rises.
import browser
import storage
import ./hand
import ./plate/vibration
import ./play

// This puts the bare plate's notes between about 110 and 1,350 Hz.
const hertz_per_pitch = 12.0

// A bowed plate's overtones, as multiples of its note, with the loudness of each.
const overtones = [(1.0, 1.0), (1.004, 0.5), (2.0, 0.3), (3.01, 0.12), (4.2, 0.04)]

data Voice { context: AudioContext, tones: List<OscillatorNode>, volume: GainNode }

live setting = storage.slot("sound", true)
pub live is_on = @setting.value
pub live hertz = vibration.pitch_of(play.tools.bow, play.load) * hertz_per_pitch

// A browser allows sound only after a click or a key press, so this is made when it's first needed.
var voice: Voice? = none

pub fn toggle() { @setting.set(not @is_on) }

fn new_voice() -> Voice {
  context = AudioContext()
  volume = GainNode(context, gain: 0.0)
  volume.connect(context.destination)
  var tones = List<OscillatorNode>()
  for (multiple, loudness) in overtones {
    tone = OscillatorNode(context, frequency: @hertz * multiple)
    share = GainNode(context, gain: loudness)
    tone.connect(share)
    share.connect(volume)
    tone.start()
    tones.push(tone)
  }

  Voice { context, tones, volume }
}

fn find_voice() {
  if @voice is none and window.supports("AudioContext") { @voice = new_voice() }
}

task sing {
  restart on hand.is_bowing, @hertz, @is_on

  is_heard = hand.is_bowing and @is_on
  if is_heard { find_voice() }
  singer = @voice else return
  now = singer.context.current_time
  if is_heard {
    for i, tone in singer.tones {
      tone.frequency.set_target_at_time(@hertz * overtones[i].0, now, 0.02)
    }
  }

  // High notes seem louder, so they're played more softly. The plate rings on when the bow lifts.
  (loudness, lag) = if is_heard { (1.2 / @hertz.sqrt(), 0.08) } else { (0.0, 0.3) }
  singer.volume.gain.set_target_at_time(loudness, now, lag)

  // A touch only counts as permission once the finger lifts, so the sound may still be held back.
  await singer.context.resume() catch _ { return }
}

task chime {
  restart on play.just_raised

  if play.just_raised.is_empty() or not @is_on { return }

  // A release can raise a building before this visit's first stroke.
  find_voice()
  context = @voice?.context else return
  chord = [523.25, 659.25, 783.99, 1046.5, 1318.5, 1568.0]
  for i, frequency in chord[..if play.is_finished { 6 } else { 3 }] {
    strike(context, frequency, context.current_time + 0.25 + 0.2 * F64(i))
  }
}

fn strike(context: AudioContext, frequency: F64, time: F64) {
  (tone, volume) = (OscillatorNode(context, frequency: frequency), GainNode(context))
  volume.gain.set_value_at_time(0.09, time)
  volume.gain.exponential_ramp_to_value_at_time(0.0005, time + 2.5)
  tone.connect(volume)
  volume.connect(context.destination)
  tone.start(time)
  tone.stop(time + 2.5)
}
