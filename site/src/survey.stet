// Everything that's worked out from a plan.
import ./hearing { Heard, Soundscape, is_true_hearing }
import ./journey
import ./plan { Plan, is_valid }
import ./route { Route, is_true_route }
import ./stages
import ./warnings { Warning, are_true_warnings, have_true_causes }

// `soundscape` is that of the start. `heard` has what's heard at each of the route's steps, as the
// level then stands.
pub type Survey {
  pub readonly plan: Plan,
  pub readonly soundscape: Soundscape,
  pub readonly route: Route,
  pub readonly heard: List<List<Heard>>,
  pub readonly warnings: List<Warning>,
}
  // Each part follows its rules, and is worked out from this plan and the parts before it.
  claim @soundscape.plan == @plan
  claim if is_valid(@plan) { is_true_route(@plan, @route) }
  claim @route.arrivals.size <= @plan.stops.size
  claim @heard.size == @route.steps.size
  claim every i in 0..@heard.size {
    is_true_hearing(stages.after(@plan, @route.stops_passed(i)), @route.steps[i].at, @heard[i])
  }
  claim are_true_warnings(@plan, @route, @heard, @warnings)
  claim have_true_causes(@plan, @route, @warnings)

pub fn Survey.new(plan: Plan) -> Survey {
  claim result.plan == plan

  soundscape = Soundscape(plan)
  way = route.find(plan)
  heard = journey.heard_along(way, soundscape)
  Survey { plan, soundscape, route: way, heard, warnings: warnings.find(plan, way, heard) }
}

// The level with its doors and sounds as they are at a step.
pub fn Survey.level_at(self, step: Int) -> Plan { stages.after(@plan, @route.stops_passed(step)) }

// Counts the steps that have something to steer by.
pub fn Survey.guided_steps(self) -> Int {
  @heard.count(here => not hearing.guides(@plan, here).is_empty())
}

// With no warnings, the page says that there's a clear landmark at every step. That's never false
// comfort: the player gets to every stop, is never without a sound to steer by, and makes out every
// clue.
pub proof fn no_warnings_means_no_faults(survey: Survey) {
  spec plan = survey.plan

  require is_valid(plan) and plan.stops.size > 0 and survey.warnings.is_empty()

  claim every stop in plan.stops {
    any step in survey.route.steps { step.at == stop.at }
  }

  claim every i in 0..survey.route.steps.size {
    any sound in 0..plan.sounds.size {
      plan.sounds[sound].role != :background
        and hearing.stands_out(survey.level_at(i), sound, survey.route.steps[i].at)
    }
  }

  claim every sound in 0..plan.sounds.size {
    if plan.sounds[sound].role == :clue {
      any i in 0..survey.route.steps.size {
        hearing.stands_out(survey.level_at(i), sound, survey.route.steps[i].at)
      }
    }
  }

  prove not survey.warnings.has(:no_way(survey.route.arrivals.size, survey.route.is_locked_out))
  prove survey.route.arrivals.size == plan.stops.size
  prove every i in 0..survey.heard.size {
    every one in survey.heard[i] {
      if one.drowned_by is none {
        hearing.stands_out(survey.level_at(i), one.sound, survey.route.steps[i].at)
      }
    }
  } by {
    hearing.what_is_made_out_stands_out(
      survey.level_at(i),
      survey.route.steps[i].at,
      survey.heard[i],
    )
  }

  prove every i in 0..survey.heard.size { not warnings.is_silent(plan, survey.heard, i) }
  prove every clue in 0..plan.sounds.size {
    if plan.sounds[clue].role == :clue {
      any i in 0..survey.heard.size {
        hearing.stands_out(survey.level_at(i), clue, survey.route.steps[i].at)
      }
    }
  } by {
    warnings.an_unreported_clue_is_made_out(plan, survey.route, survey.heard, survey.warnings, clue)
  }
}

// Every step's sounds, directions and levels are those that the rules give for any level that's
// built with the same rooms, and with its doors and sounds as they are by then.
pub proof fn a_step_is_heard_as_if_built_so(survey: Survey, step: Size, built: Soundscape) {
  require step < survey.route.steps.size and built.plan.rooms == survey.plan.rooms
  require built.plan.doors == survey.level_at(step).doors
  require built.plan.sounds == survey.level_at(step).sounds

  spec at = survey.route.steps[step].at
  claim is_true_hearing(built.plan, at, survey.heard[step])

  hearing.stops_are_not_heard(survey.level_at(step), built, at, survey.heard[step])
}

// The first step is where the player starts, which may be a locked doorway.
pub proof fn no_step_enters_a_locked_door(survey: Survey, step: Size) {
  require is_valid(survey.plan) and 0 < step < survey.route.steps.size

  claim every door in survey.level_at(step).doors {
    door.at != survey.route.steps[step].at or door.state != :locked
  }

  route.each_step_is_on_its_leg(survey.route.arrivals, step)
}
