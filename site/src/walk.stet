// Takes the cursor along the route, as the player.
import ./account
import ./choice
import ./cursor
import ./grid { Heading }
import ./hand
import ./moving
import ./scene
import ./status

const step_time = 650ms

var is_started = false

// Anything else that takes the cursor off the route also stops the walk.
pub live is_playing = @is_started and scene.step is not none
pub live facing: Heading? = scene.step.map(step => scene.shown.route.steps[step].facing)

task play {
  run while @is_started

  loop {
    await sleep(step_time)
    step = scene.step else break
    if step == last_step() { break }
    show(step + 1)
  }

  @is_started = false
}

pub fn pause() { @is_started = false }

pub fn play_or_pause() {
  if @is_playing { return pause() }
  step = step_under_cursor() else 0
  go_to(if step == last_step() { 0 } else { step })
  @is_started = scene.step is not none
}

pub fn step_by(count: Int) {
  step = step_under_cursor() else return go_to(0)
  if step + count < 0 { return status.say("This is the start of the route.") }
  if step + count > last_step() { return status.say("This is the end of the route.") }
  go_to(step + count)
}

pub fn go_to(step: Int) {
  pause()
  hand.let_go()
  if last_step() < 0 {
    return status.say("There's no route yet. Press T in a room to add a stop.")
  }

  // The step may have been picked from a preview, whose route was longer.
  show(min(step, last_step()))
}

fn show(step: Int) {
  moving.put_cursor(scene.shown.route.steps[step].at, step: step)
  status.say(account.one_step(scene.shown, step))
}

fn last_step() -> Int { scene.shown.route.steps.size - 1 }

fn step_under_cursor() -> Int? {
  if scene.step is some(step) { return step }
  route = scene.shown.route
  if choice.stop_here is some(stop) and route.arrivals.get(stop) is some(step) { return step }
  route.steps.find_where(step => step.at == cursor.at)
}
