// Slide-whistle effects for the gags. The game doesn't need them.
import browser
import ../rules/event { Event }
import ./setting

// A browser allows sound only after a click or a key press, so this is made for the first note.
var audio: AudioContext? = none

// A note that slides from one pitch to another, in hertz, and may be repeated.
data Whistle { from: F64, to: F64, seconds: F64, times: Int = 1 }

fn whistle_for(event: Event) -> Whistle {
  match event {
    :bow(_) | :deliver(_) | :enter(_, _) => Whistle {
      from: 520.0,
      to: 780.0,
      seconds: 0.14,
      times: 2,
    }
    :steal(_, _) | :tug(_, _, _) | :fetch(_, _, _) => Whistle {
      from: 300.0,
      to: 1400.0,
      seconds: 0.25,
    }
    :give(_, _, _) | :balance(_, _) => Whistle { from: 660.0, to: 700.0, seconds: 0.12, times: 3 }
    :toss(_, _, _) | :spring(_, _, _) => Whistle { from: 220.0, to: 1100.0, seconds: 0.6 }
    :stash(_, _, _) | :hide(_, _) => Whistle { from: 1000.0, to: 200.0, seconds: 0.6 }
    :wallop(_, _, _) => Whistle { from: 420.0, to: 70.0, seconds: 0.2 }
    :kiss(_, _) => Whistle { from: 900.0, to: 2000.0, seconds: 0.12 }
    :chase(_, _) => Whistle { from: 380.0, to: 260.0, seconds: 0.1, times: 8 }
    :chomp(_, _) => Whistle { from: 240.0, to: 60.0, seconds: 0.16, times: 3 }
  }
}

// This lets the player hear that Sound has come on.
pub fn chirp() { blow(Whistle { from: 520.0, to: 780.0, seconds: 0.14 }) }

pub fn accompany(event: Event) { blow(whistle_for(event)) }

// This is called by a click, which lets the rest of the show's sounds play.
pub fn ring_up_curtain() {
  blow(Whistle { from: 880.0, to: 880.0, seconds: 0.2, times: 3 })
}

fn blow(whistle: Whistle) {
  if not setting.is_sound_on { return }
  if @audio is none and window.supports("AudioContext") { @audio = AudioContext() }
  context = @audio else return
  for note in 0..whistle.times {
    start = context.current_time + F64(note) * whistle.seconds
    end = start + whistle.seconds
    tone = OscillatorNode(context, type: :triangle)
    tone.frequency.set_value_at_time(whistle.from, start)
    tone.frequency.exponential_ramp_to_value_at_time(whistle.to, end)
    volume = GainNode(context)
    volume.gain.set_value_at_time(0.2, start)
    volume.gain.linear_ramp_to_value_at_time(0.0, end)
    tone.connect(volume)
    volume.connect(context.destination)
    tone.start(start)
    tone.stop(end)
  }
}
