// Which thing the commands take, where several share the cursor's square.
//
// Going to a thing by its key or its entry chooses it. `note` has all that makes or ends a choice,
// and `chosen` has all that sets one aside.
import ./cursor
import ./grid { Cell }
import ./hand
import ./level
import ./plan { Thing }
import ./roster { Tag }

// The thing, the square where it was chosen, and the level's next tag then.
data Choice { tag: Tag, at: Cell, next_tag: Tag }

var made: Choice? = none

live pile = level.current.things_at(cursor.at)

// A choice is set aside while its thing is gone, while something newer is on its square, and while
// a gesture has taken the cursor elsewhere. It isn't ended, so Undo gives it back.
live chosen: Thing? = if @made is some(last)
    and last.at == cursor.at
    and @pile.all(thing => level.tags.tag(thing) < last.next_tag) {
  @pile.first_where(thing => level.tags.tag(thing) == last.tag)
} else {
  none
}

// What commands take: the chosen thing, or else the top one under the cursor.
pub live subject: Thing? = if @chosen is none { @pile.first() } else { @chosen }

// The chosen stop, or else the first that's on this square.
pub live stop_here: Int? = if @chosen is some(:stop(index)) {
  index
} else {
  level.current.stops.find_where(stop => stop.at == cursor.at)
}

// `leaving` and `pressing` are noted before the cursor moves, and `went_to` after. `putting_down`
// is noted while the gesture is still in hand.
pub type Event = went_to(Thing) | leaving | pressing(Cell) | clicked | picking_up | putting_down

pub fn note(event: Event) {
  match event {
    :went_to(thing) => choose(thing)

    // The choice waits while a gesture moves the cursor.
    :leaving | :pressing(_) if hand.held is not none => {}

    // A press on the chosen thing may be the start of dragging it.
    :pressing(cell) if cell == cursor.at and @chosen is some(thing) => choose(thing)
    :leaving | :pressing(_) | :clicked => @made = none

    // Otherwise a gesture that came to its square would bring back a choice that had been left.
    :picking_up => if @chosen is none { @made = none }

    // A chosen thing stays chosen where it's put.
    :putting_down => {
      if hand.held is some(:carry(thing, _)) and @made?.tag == level.tags.tag(thing) {
        choose(thing)
      }
    }
  }
}

fn choose(thing: Thing) {
  @made = Choice { tag: level.tags.tag(thing), at: cursor.at, next_tag: level.tags.next_tag }
}
