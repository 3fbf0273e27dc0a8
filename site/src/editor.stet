// The cursor, and the level as it's shown.
import ./bookmark { Bookmark }
import ./changes
import ./entries { Entry }
import ./gesture { Gesture }
import ./grid { Cell, Heading }
import ./hearing { Soundscape }
import ./level
import ./marks { Mark, Section }
import ./narration
import ./phrases
import ./plan { Plan, Thing }
import ./roster { Tag }
import ./status
import ./survey { Survey }

pub var cursor = Cell { x: 15, y: 4 }

// Several warnings can start on one square, so the cursor alone can't say which comes next.
var last_visited = Bookmark {}
var last_section = Section.warnings

live neighbors = bookmark.identities(@checked, level.tags, @last_section)

task keep_place {
  restart on @neighbors

  @last_visited.refresh(@neighbors)
}

// The thing that was gone to by name, the square where it's chosen, and the level's next tag then.
data Choice { tag: Tag, at: Cell, next_tag: Tag }

var choice: Choice? = none

live pile = level.current.things_at(@cursor)

// Anything that has since been added to the square, as when a sound is placed, overrides the
// choice.
live chosen: Thing? = if @choice is some(made)
    and made.at == @cursor
    and @pile.all(thing => level.tags.tag(thing) < made.next_tag) {
  @pile.first_where(thing => level.tags.tag(thing) == made.tag)
} else {
  none
}

// What commands take: the chosen thing, or else the top one under the cursor.
pub live subject: Thing? = if @chosen is none { @pile.first() } else { @chosen }

// The stop that was gone to by name, or else the first that's on this square.
pub live stop_here: Int? = if @chosen is some(:stop(index)) {
  index
} else {
  level.current.stops.find_where(stop => stop.at == @cursor)
}

// A gesture lapses if the plan that it began on is changed, as another tab can do.
var held: (Gesture, Plan)? = none

pub live in_hand: Gesture? = if @held is some((begun, basis)) and basis == level.current {
  begun
} else {
  none
}

// Otherwise the gesture would be in hand again if the plan were changed back.
task forget_lapsed_gesture {
  run while @held is not none and @in_hand is none

  let_go()
}

pub live checked = Survey(level.current)

// The page shows the level as it would be if the gesture were finished now.
pub live preview = preview_of(level.current, @in_hand, @cursor)
pub live shown = @preview else @checked

// A route can cross a square twice, so the cursor alone can't say which step the player is at.
var walked: Int? = none

pub live step: Int? = if @walked is some(index) and @shown.route.steps.get(index)?.at == @cursor {
  index
} else {
  none
}

// What's drawn and heard is the level as it stands at the player's step, or else at the start.
live standing = if @step is some(index) { @shown.level_at(index) } else { @shown.plan }
pub live is_as_at_start = @standing == @shown.plan
pub live scene = if @is_as_at_start { @shown.soundscape } else { Soundscape(@standing) }
pub live heard = @scene.listen(@cursor)

fn preview_of(basis: Plan, begun: Gesture?, at: Cell) -> Survey? {
  change = (try begun).change(at)
  outcome = changes.apply(basis, change) catch _ { return none }
  Survey(outcome.plan)
}

pub fn begin(begun: Gesture, at: Cell) {
  if @chosen is none { forget_choice() }
  @held = (begun, level.current)
  put_cursor(at)
  hint = "Use the arrow keys, then Enter, or Escape to cancel."
  status.say("{narration.heading(at)} {begun.progress(level.current, at)} {hint}")
}

pub fn let_go() { @held = none }

// Ends a gesture that's about to be made. A chosen thing stays chosen where it's put.
pub fn put_down() {
  if @in_hand is some(:carry(thing, _)) and @choice?.tag == level.tags.tag(thing) { choose(thing) }
  let_go()
}

fn choose(thing: Thing) {
  @choice = Choice { tag: level.tags.tag(thing), at: @cursor, next_tag: level.tags.next_tag }
}

pub fn forget_choice() { @choice = none }

pub fn focus_plan() { Window.focus("plan") }

fn put_cursor(cell: Cell) {
  @cursor = cell
  @walked = none
  if @in_hand is none { forget_choice() }
}

pub fn stand_at(index: Int) {
  put_cursor(@shown.route.steps[index].at)
  @walked = index
}

pub fn go_to(cell: Cell) {
  put_cursor(cell)
  status.say(match @in_hand {
    some(begun) => "{narration.heading(cell)} {begun.progress(level.current, cell)}"
    none => narration.square(@shown.soundscape, cell)
  })
}

// A press on the chosen thing's square may be the start of dragging it.
pub fn press_on(cell: Cell) {
  kept: Thing? = if cell == @cursor and @in_hand is none { @chosen } else { none }
  go_to(cell)
  if kept is some(thing) { choose(thing) }
}

pub fn move(heading: Heading) { go_toward(heading, @cursor.next(heading)) }

pub fn skip(heading: Heading) {
  go_toward(heading, level.current.next_difference(@cursor, heading))
}

fn go_toward(heading: Heading, target: Cell?) {
  match target {
    some(cell) => go_to(cell)
    none => status.say("{narration.heading(@cursor)} This is the {heading.name} edge of the plan.")
  }
}

pub fn visit(mark: Mark) {
  entry = Entry(@shown, mark)

  // Whatever is in hand goes along, and its progress matters more than the entry.
  if @in_hand is not none { return go_to(entry.at) }
  put_cursor(entry.at)
  match mark {
    :thing(thing) => choose(thing)
    :warning(index) => @walked = @shown.warnings[index].stretch()?.first
  }

  (section, position) = mark.place()
  @last_section = section
  @last_visited = Bookmark { trail: @neighbors[..=position] }
  status.say("{entry.title}. {entry.detail}")
}

pub fn visit_next(section: Section) {
  if section == :warnings and not @shown.plan.has_route() {
    return status.say("{phrases.nothing_checked} Press T in a room to add a stop.")
  }

  listed = marks.in_section(@shown, section)
  if listed.is_empty() { return status.say("There are no {section.name}.") }
  visit(listed[if section == @last_section { @last_visited.next_in(@neighbors) } else { 0 }])
}

pub fn say_what_is_heard() {
  status.say("{narration.heading(@cursor)} {narration.all_heard(@scene.plan, @heard, none)}")
}
