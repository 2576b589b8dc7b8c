// The game's sounds, which are made of sliding tones.
import browser
import storage

pub type Sound = throw | squeak | whistle | call | splat | chime

// The pitches are in hertz.
data Tone { from: F64, to: F64, seconds: F64 }

fn slide(from: F64, to: F64, seconds: F64) -> Tone { Tone { from, to, seconds } }

table tones_of(sound: Sound) -> List<Tone> {
  :throw   => [slide(220.0, 660.0, 0.25)]
  :squeak  => [slide(900.0, 1700.0, 0.12), slide(1700.0, 1000.0, 0.2)]
  :whistle => [slide(1500.0, 2200.0, 0.14), slide(1400.0, 2500.0, 0.35)]
  :call    => [slide(784.0, 784.0, 0.25), slide(659.0, 640.0, 0.45)]
  :splat   => [slide(240.0, 50.0, 0.3)]
  :chime   => [slide(784.0, 784.0, 0.2), slide(1047.0, 1047.0, 0.7)]
}

live muted = storage.slot("muted", false)
pub live is_muted = @muted.value

// A browser allows sound only after a click or a key press, so this is made for the first sound.
var audio: AudioContext? = none

pub fn toggle_mute() { @muted.set(not @is_muted) }

// It's a port so that a test can hear what's played.
pub port Speaker {
  is_allowed() -> Bool
  play(sound: Sound)
}

pub fn play(sound: Sound) {
  // A sound that the browser doesn't allow yet would be kept, and played late with all the others.
  claim before Speaker.play(_) { Speaker.is_allowed returned true }

  if not @is_muted and Speaker.is_allowed() { Speaker.play(sound) }
}

pub data BrowserSpeaker {}

pub BrowserSpeaker is Speaker {
  fn is_allowed(self) -> Bool { window.navigator.user_activation.has_been_active }
  fn play(self, sound: Sound) { play_tones(sound) }
}

fn play_tones(sound: Sound) {
  if @audio is none and window.supports("AudioContext") { @audio = AudioContext() }
  context = @audio else return
  var start = context.current_time
  for tone in tones_of(sound) {
    play_tone(context, tone, start)
    start += tone.seconds
  }
}

fn play_tone(context: AudioContext, tone: Tone, start: F64) {
  end = start + tone.seconds
  source = OscillatorNode(context, type: :triangle)
  source.frequency.set_value_at_time(tone.from, start)
  source.frequency.exponential_ramp_to_value_at_time(tone.to, end)

  volume = GainNode(context)
  volume.gain.set_value_at_time(0.0, start)
  volume.gain.linear_ramp_to_value_at_time(0.1, start + 0.02)
  volume.gain.linear_ramp_to_value_at_time(0.0, end)

  source.connect(volume)
  volume.connect(context.destination)
  source.start(start)
  source.stop(end)
}
