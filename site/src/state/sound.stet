// The game's sounds, which are made as they're needed.
import browser
import storage
import ../rules/band { Band }
import ../rules/board { Board, Pull }
import ../rules/plan { Plan }

live setting = storage.slot("pull-the-peg.sound", true)
pub live is_on = @setting.value

// A browser allows sound only after a press, so this is made for the first note.
var audio: AudioContext? = none

pub fn toggle() { @setting.set(not @is_on) }

// Sounds a move that has just been tried, given the board that it left.
pub fn accompany(plan: Plan, board: Board, is_won: Bool) {
  if not @is_on { return }
  match plan {
    :pull(pull) if not plan.is_refused() => accompany_pull(pull, board, is_won)
    :hook(_, band) => note(pitch_of(band), slide: 0.7)
    else => note(110.0, seconds: 0.2, slide: 1.3)
  }
}

fn accompany_pull(pull: Pull, board: Board, is_won: Bool) {
  note(700.0, seconds: 0.07, slide: 0.4)
  for snap in pull.snaps {
    if not snap.slips.is_empty() {
      note(pitch_of(snap.band), delay: 0.17, seconds: 0.7, slide: 1.6)
    }
  }

  if is_won {
    for i, pitch in [523.25, 659.25, 783.99, 1046.5] { note(pitch, delay: 0.45 + 0.13 * F64(i)) }
  } else if pull.flicks.any(flick => flick.to != flick.from and board.cups.has(flick.to)) {
    note(1046.5, delay: 0.45)
  }
}

// The nearer a band is to its limit, the higher it sounds.
fn pitch_of(band: Band) -> F64 { 90.0 + 170.0 * F64(band.length()) / F64(band.limit) }

// The note begins at `slide` times its pitch, and settles quickly.
fn note(pitch: F64, delay: F64 = 0.0, seconds: F64 = 0.45, slide: F64 = 1.0) {
  if @audio is none and window.supports("AudioContext") { @audio = AudioContext() }
  context = @audio else return
  start = context.current_time + delay
  tone = OscillatorNode(context, type: :triangle)
  tone.frequency.set_value_at_time(pitch * slide, start)
  tone.frequency.exponential_ramp_to_value_at_time(pitch, start + 0.07)
  volume = GainNode(context)
  volume.gain.set_value_at_time(0.14, start)
  volume.gain.exponential_ramp_to_value_at_time(0.001, start + seconds)
  tone.connect(volume)
  volume.connect(context.destination)
  tone.start(start)
  tone.stop(start + seconds)
}
