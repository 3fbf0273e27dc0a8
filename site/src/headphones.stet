// The browser's sound output. It's behind a port, so that a page test can hear what it's sent.
import browser
import ./mix { Timbre }
import ./synth

const fade_seconds = 0.08

pub port Headphones {
  // Returns false if the browser can't play sound. It has to succeed before anything is played.
  connect() -> Bool

  // Starts the loop if it isn't playing, and glides to these settings.
  play(timbre: Timbre, gain: F64, pan: F64, cents: Int)
  fade_out(timbre: Timbre)
}

// `loops` keeps those that have been made for the sound, by their cents, so that turning is quick.
data Voice {
  reader: WaveShaperNode,
  volume: GainNode,
  panner: StereoPannerNode,
  cents: Int,
  loops: Map<Int, List<F32>>,
}

// Every voice reads its loop at this one position, which sweeps from -1 to 1 over and over. Loops
// that each kept their own time would swell or cancel each other, by the chance of when they began.
var playhead: AudioBufferSourceNode? = none
var voices = Map<Timbre, Voice>()

pub data WebAudio {}

pub WebAudio is Headphones {
  fn connect(self) -> Bool {
    if headphones.playhead is none and window.supports("AudioContext") {
      headphones.playhead = start_playhead(AudioContext())
    }

    headphones.playhead is not none
  }

  fn play(self, timbre: Timbre, gain: F64, pan: F64, cents: Int) {
    voice = match headphones.voices.get(timbre) {
      none => start(timbre, pan, cents, Map())
      some(last) if last.cents == cents => last
      some(last) => {
        release(last)
        start(timbre, pan, cents, last.loops)
      }
    }

    now = voice.volume.context.current_time
    voice.volume.gain.set_target_at_time(gain, now, fade_seconds)
    voice.panner.pan.set_target_at_time(pan, now, fade_seconds)
    headphones.voices[timbre] = voice
  }

  fn fade_out(self, timbre: Timbre) {
    voice =
      headphones.voices.swap_remove(timbre) else panic("only a loop that's playing is faded out")
    release(voice)
  }
}

fn start_playhead(context: AudioContext) -> AudioBufferSourceNode {
  length = (context.sample_rate * F64(synth.loop_seconds)).to_int() else panic("a rate is a number")
  sweep = AudioBuffer(length: length, sample_rate: context.sample_rate)
  sweep.copy_to_channel(List.filled_by(length, at => F32(F64(2 * at) / F64(length) - 1.0)), 0)
  source = AudioBufferSourceNode(context, buffer: sweep, loop_value: true)
  source.start()
  source
}

fn start(timbre: Timbre, pan: F64, cents: Int, take loops: Map<Int, List<F32>>) -> Voice {
  position = @playhead else panic("nothing is played until the headphones are connected")
  if not loops.has(cents) {
    // The sweep's two ends are the same moment of the loop.
    var samples = synth.samples(timbre, cents)
    samples.push(samples[0])
    loops[cents] = samples
  }

  // A WaveShaperNode looks its input up in a table. With the loop as the table and the playhead as
  // the input, it plays the loop in step with every other. A buffer source for each wouldn't do,
  // even if they were started by the audio's clock, since on a busy machine Chromium lets one fall
  // behind.
  reader = WaveShaperNode(position.context)
  reader.curve = loops[cents]
  volume = GainNode(position.context, gain: 0)
  panner = StereoPannerNode(position.context, pan: pan)
  position.connect(reader)
  reader.connect(volume)
  volume.connect(panner)
  panner.connect(position.context.destination)
  Voice { reader, volume, panner, cents, loops }
}

action release(voice: Voice) {
  overlap if running

  voice.volume.gain.set_target_at_time(0, voice.volume.context.current_time, fade_seconds)
  await sleep(500ms)
  @playhead?.disconnect(voice.reader)
  voice.panner.disconnect()
}
