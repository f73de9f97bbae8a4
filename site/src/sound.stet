// The game's few sounds, which are all short notes.
import browser
import storage
import ./head_count { Ending }
import ./tour { News }

live muted = storage.slot("muted", false)
pub live is_muted = @muted.value

// A browser allows sound only after a click or a key press, so this is made for the first note.
var audio: AudioContext? = none

pub fn toggle() { @muted.set(not @muted.value) }

pub fn announce(news: News) {
  match news {
    :cut_off(_) => play([7, 1], beat: 0.11)
    :rejoined(_) => play([4, 7, 12], beat: 0.07)
    :sent_back(_) => play([-5])
  }
}

// Each head is a step higher up the scale than the one before.
pub fn count(heads: Int) {
  scale = [0, 2, 4, 5, 7, 9, 11]
  play([scale[heads % 7] + heads / 7 * 12 - 7])
}

pub fn conclude(ending: Ending) {
  if ending == :all_aboard {
    play([0, 4, 7, 12, 7, 12])
  } else {
    play([-5, -6, -7, -12], beat: 0.22)
  }
}

// The notes are in semitones above the C that's over middle C, and a beat is in seconds.
fn play(notes: [Int], beat: F64 = 0.1) {
  if @is_muted or not window.supports("AudioContext") or not is_sound_allowed() { return }
  if @audio is none { @audio = AudioContext() }
  context = @audio else return
  for i, note in notes {
    start = context.current_time + F64(i) * beat
    tone = OscillatorNode(context, frequency: 523.25 * (F64(note) / 12.0).exp2(), type: :triangle)
    volume = GainNode(context)
    volume.gain.set_value_at_time(0.16, start)
    volume.gain.exponential_ramp_to_value_at_time(0.001, start + 0.35)
    tone.connect(volume)
    volume.connect(context.destination)
    tone.start(start)
    tone.stop(start + 0.35)
  }
}

// Until the first finger is lifted, a browser would keep each note, and then play them all at once.
fn is_sound_allowed() -> Bool {
  not window.supports("UserActivation") or navigator.user_activation.has_been_active
}
