// Plays what's heard at the cursor, once the person has asked for sound.
import ./cursor
import ./headphones { Headphones }
import ./mix { Cue, Mixer, Timbre }
import ./scene
import ./status
import ./walk

// Stereo can't tell front from back, so as in many audio games, a sound behind is a little flat.
const cents_behind = -100

pub var is_on = false
var playing = List<Timbre>()

live mixer: Mixer? = if @is_on { Mixer(scene.shown.plan) } else { none }
live cues: List<Cue> = @mixer?.cues(scene.heard, cursor.at, walk.facing else :north) else []

pub fn toggle() {
  // A browser allows sound only after a click or a key press, so this can't be done any earlier.
  if not Headphones.connect() { return status.say("This browser can't play sound.") }

  @is_on = not @is_on
  status.say(
    if @is_on { "Listening at the cursor. Headphones work best." } else { "Stopped listening." }
  )
}

task follow {
  restart on @cues

  wanted = @cues.map(cue => cue.timbre)
  for timbre in @playing {
    if not wanted.has(timbre) { Headphones.fade_out(timbre) }
  }

  @playing = wanted
  for cue in @cues { glide_to(cue) }
}

fn glide_to(cue: Cue) {
  Headphones.play(cue.timbre, cue.gain, cue.pan, if cue.is_behind { cents_behind } else { 0 })
}
