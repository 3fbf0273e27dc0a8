// The plan as a control: the drawing, with the cursor over it.
import widgets/shortcuts
import ./choice
import ./commands
import ./cursor
import ./drawing { Drawing }
import ./hand
import ./help { Legend }
import ./level
import ./phrases
import ./pointer
import ./scene
import ./shapes
import ./walk

pub view Board() {
  var listener = shortcuts.Listener()
  live singled_out = scene.shown.plan.sound_at(cursor.at)

  <div
    id="plan"
    role="application"
    aria-label="Level plan"
    aria-description="Arrow keys move the cursor. Question mark lists the other keys."
    tabindex="0"
    autofocus
    on.pointerdown={pointer.down(event)}
    on.pointermove={pointer.move(event)}
    on.pointerup={pointer.up()}
    on.pointercancel={pointer.cancel()}
    on.keydown={
      if @listener.press(event, commands.on_the_plan()) is some(chosen) { commands.run(chosen) }
    }
  >
    <Drawing survey={scene.shown} scene={scene.soundscape} singled_out={@singled_out}>
      <Rays/>
      if hand.held is some(begun) {
        <path
          class="reach"
          class.refused={scene.preview is none}
          d={shapes.outline(begun.area(level.current, cursor.at))}
        />
      }
      <Cursor/>
    </Drawing>
  </div>
  <Legend singled_out={@singled_out.map(sound => phrases.sound_name(scene.shown.plan, sound))}/>
}

// The way that each sound takes to the cursor.
view Rays() {
  for heard in scene.heard {
    <polyline
      class="ray {scene.shown.plan.sounds[heard.sound].character.name}"
      class.faint={heard.drowned_by is not none}
      points={shapes.line_through(scene.soundscape.fields[heard.sound].path_from(cursor.at))}
    />
  }
}

view Cursor() {
  <g class="cursor" transform={shapes.centered_on(cursor.at)}>
    <path d="M-6-2.5V-6h3.5M2.5-6H6v3.5M6 2.5V6H2.5M-2.5 6H-6V2.5"/>
    if walk.facing is some(facing) {
      <polygon
        class.on-stop={choice.stop_here is not none}
        points="0,-4.5 3.6,3.6 0,1.6 -3.6,3.6"
        transform="rotate({90 * Int(facing)})"
      />
    } else {
      <circle r="1.6"/>
    }
  </g>
}
