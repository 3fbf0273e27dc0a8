// Plays what's heard at the cursor, once the person has asked for sound.
import browser
import ./editor
import ./mix { Cue, Mixer, Timbre }
import ./status
import ./synth
import ./walk

const fade_seconds = 0.08

// Stereo can't tell front from back, so as in many audio games, a sound behind is a little flat.
const cents_behind = -100

data Voice { source: AudioBufferSourceNode, volume: GainNode, panner: StereoPannerNode }

pub var is_on = false
var output: AudioContext? = none
var voices = Map<Timbre, Voice>()

live mixer: Mixer? = if @is_on { Mixer(editor.shown.plan) } else { none }
live cues: List<Cue> = @mixer?.cues(editor.heard, editor.cursor, walk.facing else :north) else []

pub fn toggle() {
  if not window.supports("AudioContext") { return status.say("This browser can't play sound.") }

  // A browser allows sound only after a click or a key press, so this can't be made any earlier.
  if @output is none { @output = AudioContext() }

  @is_on = not @is_on
  status.say(
    if @is_on { "Listening at the cursor. Headphones work best." } else { "Stopped listening." }
  )
}

task follow {
  restart on @cues

  context = @output else return
  wanted = @cues.map(cue => cue.timbre)
  for timbre, voice in @voices {
    if not wanted.has(timbre) { voice.fade_out(context.current_time) }
  }

  @voices.retain((timbre, _) => wanted.has(timbre))
  for cue in @cues {
    voice = @voices.get(cue.timbre) else start(context, cue.timbre)
    voice.glide_to(cue, context.current_time)
    @voices[cue.timbre] = voice
  }
}

fn start(context: AudioContext, timbre: Timbre) -> Voice {
  samples = synth.samples(timbre.character, timbre.pitch)
  buffer = AudioBuffer(length: samples.size, sample_rate: synth.sample_rate)
  buffer.copy_to_channel(samples, 0)
  source = AudioBufferSourceNode(context, buffer: buffer, loop_value: true)
  volume = GainNode(context, gain: 0)
  panner = StereoPannerNode(context)
  source.connect(volume)
  volume.connect(panner)
  panner.connect(context.destination)
  source.start()
  Voice { source, volume, panner }
}

fn Voice.glide_to(self, cue: Cue, now: F64) {
  @volume.gain.set_target_at_time(cue.gain, now, fade_seconds)
  @panner.pan.set_target_at_time(cue.pan, now, fade_seconds)
  @source.detune.set_target_at_time(if cue.is_behind { cents_behind } else { 0 }, now, fade_seconds)
}

fn Voice.fade_out(self, now: F64) {
  @volume.gain.set_target_at_time(0, now, fade_seconds)
  @source.stop(now + 6.0 * fade_seconds)
}
