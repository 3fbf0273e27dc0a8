// The rules for a stop's changes, which `after` is proved to follow, and what they come to.
part of stages

// A stop sets each door and sound that it has a change for, and leaves the rest as they were.
pub proof fn a_stop_makes_just_its_changes(plan: Plan, stop: Size) {
  require is_valid(plan) and stop < plan.stops.size

  spec was = after(plan, stop)
  spec now = after(plan, stop + 1)
  spec changes = plan.stops[stop].changes
  claim every change in changes {
    match change {
      :door(index, state) => now.doors[index].state == state
      :sound(index, is_on) => now.sounds[index].is_on == is_on
    }
  }

  claim every index in 0..plan.doors.size {
    now.doors[index] == was.doors[index] or changes.has(:door(index, now.doors[index].state))
  }

  claim every index in 0..plan.sounds.size {
    now.sounds[index] == was.sounds[index] or changes.has(:sound(index, now.sounds[index].is_on))
  }
}

// A stop that just closes or locks doors makes nothing louder, on any square.
pub proof fn a_stop_that_shuts_doors_makes_nothing_louder(
  plan: Plan,
  stop: Size,
  was: Soundscape,
  now: Soundscape,
  listener: Cell,
) {
  require is_valid(plan) and stop < plan.stops.size
  require every change in plan.stops[stop].changes { change is :door(_, :closed | :locked) }
  require was.plan == after(plan, stop) and now.plan == after(plan, stop + 1)

  claim is_no_louder(was.listen(listener), now.listen(listener))

  a_stop_makes_just_its_changes(plan, stop)
  hearing.closing_doors_makes_nothing_louder(was, now, listener)
}

// Closing or locking doors at the start makes nothing louder, then or after any of the stops.
pub proof fn shutting_doors_at_the_start_makes_nothing_louder(
  plan: Plan,
  edited: Plan,
  passed: Size,
  was: Soundscape,
  now: Soundscape,
  listener: Cell,
) {
  require edited == Plan { ..plan, doors: edited.doors }
    and acoustics.only_closes(plan.doors, edited.doors)
  require passed <= plan.stops.size
  require was.plan == after(plan, passed) and now.plan == after(edited, passed)

  claim is_no_louder(was.listen(listener), now.listen(listener))

  hearing.closing_doors_makes_nothing_louder(was, now, listener)
}
