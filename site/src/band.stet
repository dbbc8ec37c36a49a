// An iron bell and a drum, which mark each step and play for the dance.
import browser
import icons { Icon }
import storage
import ./dance
import ./drawing
import ./game
import ./storage_keys

// A seven-stroke bell pattern over twelve pulses, as is played all along this coast.
const bell_pattern = "L.h.hh.h.h.h"
const pulses_a_turn = 3.0

live is_on = storage.slot(storage_keys.sound, false)

// A browser allows sound only after a click or a key press, so this is made for the first note.
var audio: AudioContext? = none

live pulse = dance.time.map(time => ((time + 1.0) * pulses_a_turn).floor().to_int() else 0)

task mark_step {
  run while drawing.sounding_turn is some(turn)

  (before, now) = (copy game.play.positions[turn - 1], copy game.play.positions[turn])
  drum()
  await sleep(160ms)
  if now.signs != before.signs { bell(587.0) }
  await sleep(240ms)
  if now.thieves.map(it => it.sack) != before.thieves.map(it => it.sack) { bell(880.0) }
}

task play_for_dance {
  run while dance.is_performed
  restart on @pulse

  count = @pulse else return
  if count % 3 == 0 { drum() }
  match bell_pattern[count % bell_pattern.size] {
    'L' => bell(587.0)
    'h' => bell(880.0)
    else => {}
  }
}

fn drum() { strike(170.0, 75.0, 0.22) }

// An overtone that's out of tune with the note is what makes it sound like iron.
fn bell(pitch: F64) {
  strike(pitch, pitch, 0.06)
  strike(pitch * 2.4, pitch * 2.4, 0.02)
}

fn strike(first_pitch: F64, last_pitch: F64, loudness: F64) {
  if @is_on.value { Speaker.play(first_pitch, last_pitch, loudness) }
}

// Every note goes through this, so that a test can hear it.
pub port Speaker {
  play(first_pitch: F64, last_pitch: F64, loudness: F64)
}

pub data BrowserSpeaker {}

pub BrowserSpeaker is Speaker {
  fn play(self, first_pitch: F64, last_pitch: F64, loudness: F64) {
    play_tone(first_pitch, last_pitch, loudness)
  }
}

fn play_tone(first_pitch: F64, last_pitch: F64, loudness: F64) {
  if @audio is none and window.supports("AudioContext") { @audio = AudioContext() }
  context = @audio else return
  (start, end) = (context.current_time, context.current_time + 0.3)
  (tone, volume) = (OscillatorNode(context), GainNode(context))
  tone.frequency.set_value_at_time(first_pitch, start)
  tone.frequency.exponential_ramp_to_value_at_time(last_pitch, end)
  volume.gain.set_value_at_time(loudness, start)
  volume.gain.exponential_ramp_to_value_at_time(0.001, end)
  tone.connect(volume)
  volume.connect(context.destination)
  tone.start(start)
  tone.stop(end)
}

pub view SoundSwitch() {
  <button
    class="tin"
    aria-label="Sound"
    aria-pressed={@is_on.value}
    on.click={@is_on.set(not @is_on.value)}
  >
    <Icon name={if @is_on.value { icons.volume_2 } else { icons.volume_x }}/>
  </button>
}
