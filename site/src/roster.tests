import random
import ./changes { Change }
import ./generated { any_level }
import ./grid { Area }
import ./helpers { stop_at, straight_walk }
import ./plan { Stop }

fn any_change(level: Plan, edit rng: random.Rng) -> Change {
  (things, places) = (level.things(), level.standing_places())
  (thing, cell) = (things[rng.below(things.size)], places[rng.below(places.size)])
  (room, dx, dy) = (rng.below(level.rooms.size), rng.below(3) - 1, rng.below(3) - 1)
  corner = level.rooms[room].floor.northwest()
  var order = List.filled_by(level.stops.size, index => index)
  rng.shuffle(edit order)
  match rng.below(7) {
    0 => :remove(thing)
    1 => :remove(:room(room))
    2 => :move(thing, dx, dy)
    3 => :move(:room(room), dx, dy)
    4 => :resize_room(room, Area.between(corner, corner))
    5 => :add_sound(:ticking, cell)
    else => :reorder_stops(order)
  }
}

// Marks the thing, makes the change and looks for the mark. A door's is to be the only one locked,
// and a stop's to have a change for every sound, which shows only while a sound is left.
fn find_by_marking(thing: Thing, change: Change, level: Plan) -> Thing? {
  var marked = level
  for edit door in marked.doors { door.state = :open }
  for edit stop in marked.stops { stop.changes = [] }
  match thing {
    :room(index) => marked.rooms[index].name = "Marked"
    :door(index) => marked.doors[index].state = :locked
    :sound(index) => marked.sounds[index].name = "Marked"
    :stop(index) => for sound in 0..level.sounds.size {
      marked.stops[index].changes.push(:sound(sound, true))
    }
  }

  after = changes.apply(marked, change).plan
  thing.numbered(try match thing {
    :room(_) => after.rooms.find_where(room => room.name == "Marked")
    :door(_) => after.doors.find_where(door => door.state == :locked)
    :sound(_) => after.sounds.find_where(sound => sound.name == "Marked")
    :stop(_) => after.stops.find_where(stop => stop.changes.size > 0)
  })
}

fn holder(roster: Roster, tag: Tag) -> Thing? {
  roster.plan.things().first_where(thing => roster.tag(thing) == tag)
}

test "through any edit, a thing keeps its tag, and no other gets it" (seed: u16) {
  var rng = random.new(seed)
  before = Roster(any_level(seed))
  change = any_change(before.plan, edit rng)
  after = before.edited(changes.apply(before.plan, change) catch _ { return })
  expect Set.of(after.plan.things().map(thing => after.tag(thing))).size == after.tags.size
  has_old_sound = after.plan.sounds.size > Int(change is :add_sound(_, _))
  for thing in before.plan.things() {
    if thing is :stop(_) and not has_old_sound { continue }
    expect holder(after, before.tag(thing)) == find_by_marking(thing, change, before.plan)
  }
}

test "a stop is recognized after another tab has altered, reordered, removed or added stops" {
  (one, two, other) = (stop_at(1, 3), stop_at(2, 3), stop_at(3, 3))
  before = Roster(Plan { ..straight_walk([]), stops: [one, two] })
  cases: List<(List<Stop>, Thing?)> = [
    ([one, other], :stop(1)),
    ([two, one], :stop(0)),
    ([two], :stop(0)),
    ([other, one, two], :stop(2)),
    ([one], none),
  ]
  for (stops, wanted) in cases {
    expect holder(before.recognized(Plan { ..before.plan, stops }), before.tag(:stop(1))) == wanted
  }
}

test "a stop that's added after an undo doesn't get the tag of the one that was undone" {
  start = Roster(straight_walk([]))
  change = Change.add_stop(start.plan.stops[0].at)
  outcome = changes.apply(start.plan, change)
  first = start.edited(outcome)
  expect holder(first.restored(start).edited(outcome), first.tag(:stop(2))) is none
}
