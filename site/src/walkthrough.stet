// The account of the route, and the buttons that walk it.
import icons { Icon }
import ./account
import ./commands
import ./cursor
import ./entries { Entry }
import ./phrases
import ./runs { Run }
import ./scene
import ./walk

pub view Walkthrough() {
  live passages = account.passages(scene.shown)

  if @passages.is_empty() {
    <p class="empty">"There's no route yet. Press T in a room to add a stop."</p>
  }
  <ol id="walkthrough">
    for index, run in @passages key index { <li><Passage run={run}/></li> }
  </ol>
}

view Passage(run: Run) {
  live is_current = scene.step is some(step) and run.first <= step <= run.last

  // In a narrow window the list is below the drawing, which scrolling would take out of sight.
  task follow {
    run while @is_current

    await next_draw()
    if Window.matches_media("(min-width: 66rem)") { Window.scroll_into_view("step-{run.first}") }
  }

  fn visit() {
    walk.go_to(run.first)
    cursor.focus_plan()
  }

  <button
    id="step-{run.first}"
    class="plain entry"
    aria-current={if @is_current { "step" } else { "false" }}
    on.click={visit()}
  >
    <span>
      <strong>"{phrases.steps(run)}."</strong> " {account.movement(scene.shown, run)}"
      for index, line in account.hearing_in(scene.shown, run) key index {
        " " <small>{line}</small>
      }
      for warning in account.warnings_at(scene.shown, run.first) {
        " "
        <mark class={scene.shown.warnings[warning].kind()}>
          {Entry(scene.shown, :warning(warning)).title}
        </mark>
      }
      for index, line in account.changes_after(scene.shown, run) key index {
        " " <small class="then">{line}</small>
      }
    </span>
  </button>
}

pub view WalkButtons() {
  <button
    class="primary small play"
    data-tip="Walk the route"
    data-tip-keys="Space"
    on.click={commands.run_on_plan(:play)}
  >
    if walk.is_playing {
      <Icon name={icons.pause}/>"Pause"
    } else {
      <Icon name={icons.footprints}/>"Walk"
    }
  </button>
  <button
    class="small icon"
    aria-label="Previous step"
    data-tip="Previous step"
    data-tip-keys="P"
    on.click={commands.run(:step(-1))}
  >
    <Icon name={icons.step_back}/>
  </button>
  <button
    class="small icon"
    aria-label="Next step"
    data-tip="Next step"
    data-tip-keys="N"
    on.click={commands.run(:step(1))}
  >
    <Icon name={icons.step_forward}/>
  </button>
}
