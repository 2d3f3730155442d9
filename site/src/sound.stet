// Wordless babble for the speakers, and a tune for each verdict.
import browser
import icons { Icon }
import ./game
import ./keeping
import ./play/stalling_line
import ./rules/hints { Hint }
import ./rules/timing
import ./saved

// A pitch is in semitones above middle C.
data Note { pitch: Int, seconds: F64 }

var audio: AudioContext? = none

// A browser only lets sound begin with a key, a mouse's press or the end of a touch.
pub fn wake() {
  if @audio is none and not saved.is_muted and window.supports("AudioContext") {
    @audio = AudioContext()
  }
}

// The player's voice climbs as the awkwardness grows.
task voice_player {
  run while game.phase == :stalling
  restart on stalling_line.text

  play(babble(stalling_line.text, -5 + timing.awkwardness(game.introduction.held) / 5), 0.08)
}

task voice_stranger {
  restart on game.hints.size

  hint = game.hints.last() else return
  play(babble(keyword(hint).repeat(2), 9), if hint.is_clear() { 0.1 } else { 0.04 })
}

// The stranger babbles the letters of one word, so that each hint has a tune of its own.
fn keyword(hint: Hint) -> Str {
  match hint {
    :clear(clue) | :half_heard(clue) => clue.name
    :answer(fact) => fact.name
  }
}

task mark_verdict {
  restart on game.phase

  match game.phase {
    :blurting => play(tune([12, 7], 0.1), 0.15)
    :right => play(tune([12, 16, 19, 24], 0.11), 0.15)
    :wrong => play(tune([-2, -3, -4, -5], 0.3), 0.22)
    else => {}
  }
}

fn babble(words: Str, voice: Int) -> List<Note> {
  words.first_bytes(14).bytes.map(letter => Note { pitch: voice + Int(letter) % 6, seconds: 0.08 })
}

// The last note lingers.
fn tune(pitches: [Int], beat: F64) -> List<Note> {
  var notes = pitches.map(pitch => Note { pitch, seconds: beat })
  notes[notes.size - 1].seconds *= 3.0
  notes
}

fn play(notes: [Note], loudness: F64) {
  if saved.is_muted or keeping.role == :following { return }
  context = @audio else return
  var start = context.current_time
  for note in notes {
    sound_note(context, note, start, loudness)
    start += note.seconds
  }
}

fn sound_note(context: AudioContext, note: Note, start: F64, loudness: F64) {
  end = start + note.seconds * 1.5
  tone =
    OscillatorNode(context, frequency: 261.63 * 2.0.pow(F64(note.pitch) / 12.0), type: :triangle)
  volume = GainNode(context)
  volume.gain.set_value_at_time(0.001, start)
  volume.gain.exponential_ramp_to_value_at_time(loudness, start + 0.015)
  volume.gain.exponential_ramp_to_value_at_time(0.001, end)
  tone.connect(volume)
  volume.connect(context.destination)
  tone.start(start)
  tone.stop(end)
}

pub view SoundButton(...button) {
  <button
    aria-label="Sound"
    aria-pressed={not saved.is_muted}
    on.click={saved.set_muted(not saved.is_muted)}
    ...
  >
    <Icon name={if saved.is_muted { icons.volume_x } else { icons.volume_2 }}/>
  </button>
}
