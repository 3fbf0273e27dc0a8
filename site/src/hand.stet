// The gesture that has been begun, and isn't yet finished or canceled.
import ./gesture { Gesture }
import ./level
import ./plan { Plan }

// A gesture lapses if the plan that it began on is changed, as another tab can do.
var begun: (Gesture, Plan)? = none

pub live held: Gesture? = if @begun is some((what, basis)) and basis == level.current {
  what
} else {
  none
}

// Otherwise the gesture would be in hand again if the plan were changed back.
task forget_lapsed_gesture {
  run while @begun is not none and @held is none

  let_go()
}

pub fn hold(what: Gesture) { @begun = (what, level.current) }
pub fn let_go() { @begun = none }
