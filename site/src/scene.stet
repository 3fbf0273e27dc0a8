// The level as it's drawn, told and played, which depends on the gesture in hand and on the step.
import ./changes
import ./cursor
import ./gesture { Gesture }
import ./grid { Cell }
import ./hand
import ./hearing { Soundscape }
import ./level
import ./plan { Plan }
import ./survey { Survey }

pub live checked = Survey(level.current)

// The page shows the level as it would be if the gesture were finished now.
pub live preview = preview_of(level.current, hand.held, cursor.at)
pub live shown = @preview else @checked

// An edit that takes the route off the cursor's square takes the step away, and Undo gives it back.
pub live step: Int? = if cursor.walked_to is some(index)
    and @shown.route.steps.get(index)?.at == cursor.at {
  index
} else {
  none
}

// What's drawn and heard is the level as it stands at the player's step, or else at the start.
live standing = if @step is some(index) { @shown.level_at(index) } else { @shown.plan }
live is_as_at_start = @standing == @shown.plan
pub live soundscape = if @is_as_at_start { @shown.soundscape } else { Soundscape(@standing) }
pub live heard = @soundscape.listen(cursor.at)

fn preview_of(basis: Plan, begun: Gesture?, at: Cell) -> Survey? {
  change = (try begun).change(at)
  outcome = changes.apply(basis, change) catch _ { return none }
  Survey(outcome.plan)
}

// `alter` changes the level, and returns what to say of that. If it took the step away, and the
// level there wasn't as at the start, this says so too.
pub fn with_step_news(alter: fn() -> Text) -> Text {
  was_as_at_start = copy @is_as_at_start
  told = alter()
  if was_as_at_start or @step is not none { told } else { "{told} Back to the level at the start." }
}
