// The browser's sound output. It's behind a port, so that a page test can hear what it's sent.
import browser
import ./mix { Timbre }
import ./synth

const fade_seconds = 0.08

pub port Headphones {
  // Returns false if the browser can't play sound. It has to succeed before anything is played.
  connect() -> Bool

  // Starts the loop if it isn't playing, and glides to these settings.
  play(timbre: Timbre, gain: F64, pan: F64, cents: Int)
  fade_out(timbre: Timbre)
}

data Voice { source: AudioBufferSourceNode, volume: GainNode, panner: StereoPannerNode }

var output: AudioContext? = none
var voices = Map<Timbre, Voice>()

pub data WebAudio {}

pub WebAudio is Headphones {
  fn connect(self) -> Bool {
    if headphones.output is none and window.supports("AudioContext") {
      headphones.output = AudioContext()
    }

    headphones.output is not none
  }

  fn play(self, timbre: Timbre, gain: F64, pan: F64, cents: Int) {
    context = headphones.output else panic("nothing is played until the headphones are connected")
    voice = headphones.voices.get(timbre) else start(context, timbre)
    now = context.current_time
    voice.volume.gain.set_target_at_time(gain, now, fade_seconds)
    voice.panner.pan.set_target_at_time(pan, now, fade_seconds)
    voice.source.detune.set_target_at_time(cents, now, fade_seconds)
    headphones.voices[timbre] = voice
  }

  fn fade_out(self, timbre: Timbre) {
    voice =
      headphones.voices.swap_remove(timbre) else panic("only a loop that's playing is faded out")
    now = voice.source.context.current_time
    voice.volume.gain.set_target_at_time(0, now, fade_seconds)
    voice.source.stop(now + 6.0 * fade_seconds)
  }
}

fn start(context: AudioContext, timbre: Timbre) -> Voice {
  samples = synth.samples(timbre.character, timbre.pitch)
  buffer = AudioBuffer(length: samples.size, sample_rate: synth.sample_rate)
  buffer.copy_to_channel(samples, 0)
  source = AudioBufferSourceNode(context, buffer: buffer, loop_value: true)
  volume = GainNode(context, gain: 0)
  panner = StereoPannerNode(context)
  source.connect(volume)
  volume.connect(panner)
  panner.connect(context.destination)
  source.start()
  Voice { source, volume, panner }
}
