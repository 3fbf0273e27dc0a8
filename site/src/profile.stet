// The route from end to end, with a bar for the loudest sound to steer by at each step.
import ./hearing
import ./scene

pub view Profile() {
  <svg
    class="profile"
    viewBox="0 -360 {scene.shown.heard.size} 360"
    preserveAspectRatio="none"
    aria-hidden="true"
  >
    for step, heard in scene.shown.heard key step {
      if hearing.guides(scene.shown.plan, heard).first() is some(loudest) {
        height = 60 + min(loudest.level - hearing.threshold, 300)
        <rect
          class={scene.shown.plan.sounds[loudest.sound].character.name}
          x={step}
          y={-height}
          width="0.75"
          height={height}
        />
      } else {
        <rect class="silence" x={step} y="-25" width="0.75" height="25"/>
      }
    }
    if scene.step is some(step) { <path d="M{step} 0v-360h.75v360z"/> }
  </svg>
}
