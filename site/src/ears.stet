// What's heard at the cursor, as a dial and as a list.
import ./cursor
import ./hearing { Heard }
import ./narration
import ./phrases
import ./scene
import ./sound_icon { SoundChip }
import ./walk

pub view Ears() {
  <section class="panel ears" aria-label="Heard here">
    <Dial/>
    <div class="listing">
      <header>
        <h2>"Heard here"</h2>
      </header>
      if not scene.shown.plan.can_stand_at(cursor.at) {
        <p class="muted">"A player can't stand here."</p>
      } else if scene.heard.is_empty() {
        <p class="muted">"Silence."</p>
      }
      <ul>
        for heard in scene.heard { <Row heard={heard}/> }
      </ul>
    </div>
  </section>
}

view Row(heard: Heard) {
  plan = scene.soundscape.plan

  <li>
    <SoundChip character={plan.sounds[heard.sound].character}/>
    <span>
      <strong>{phrases.sound_name(plan, heard.sound)}</strong>
      " {phrases.decibels(heard.level)} dB "
      <small>
        "{narration.direction(plan, heard, walk.facing)}{narration.interference(plan, heard)}"
      </small>
    </span>
  </li>
}

// Each sound is a wedge that points its way, and is longer the louder it is.
view Dial() {
  <svg class="dial" viewBox="-50 -50 100 100" aria-hidden="true">
    <circle class="face" r="50"/>
    for radius in [16, 27, 38] { <circle class="ring" r={radius}/> }
    for heard in scene.heard {
      length = 20 + min(heard.level - hearing.threshold, 300) / 12
      <g
        class="wedge {scene.shown.plan.sounds[heard.sound].character.name}"
        class.faint={heard.drowned_by is not none}
      >
        if heard.bearing is some(bearing) {
          turn = 45 * Int(bearing.seen_facing(walk.facing else :north))
          <path d="M0 0L-.36-.93A1 1 0 0 1 .36-.93z" transform="rotate({turn}) scale({length})"/>
        } else {
          <circle r="12"/>
        }
      </g>
    }
    <circle class="face" r="7"/>
    <polygon points="0,-4.5 3.6,3.6 0,1.6 -3.6,3.6"/>
    <text y="-40.5">
      if walk.facing is none { "NORTH" } else { "AHEAD" }
    </text>
  </svg>
}
