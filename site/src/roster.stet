// Tells a level's things apart, since a Thing is only a place in a list, which edits renumber.
import ./changes { Outcome }
import ./plan { Plan, Thing }

// A thing keeps its tag through every edit, and no other thing ever has it. Tags aren't saved.
pub type Tag = Int

// A thing that's added later gets a tag of `next_tag` or more.
pub type Roster {
  pub readonly plan: Plan,
  pub readonly next_tag: Tag = 0,
  tags: Map<Thing, Tag> = Map(),
}

pub fn Roster.new(plan: Plan) -> Roster { Roster { plan }.replaced(plan) }

pub fn Roster.tag(self, thing: Thing) -> Tag { @tags[thing] }

// The outcome has to be that of a change to this roster's plan.
pub fn Roster.edited(self, outcome: Outcome) -> Roster {
  @moved_to(outcome.plan, thing => outcome.lineup.follow(thing))
}

pub fn Roster.replaced(self, next: Plan) -> Roster { @moved_to(next, _ => none) }

pub fn Roster.restored(self, version: Roster) -> Roster {
  Roster { ..version, next_tag: @next_tag }
}

// Another tab doesn't say what it changed, so things are known by what they're like.
pub fn Roster.recognized(self, next: Plan) -> Roster {
  @moved_to(next, thing => {
    thing.numbered(try match thing {
      :room(index) => place_in(next.rooms, @plan.rooms, index)
      :door(index) => place_in(next.doors, @plan.doors, index)
      :sound(index) => place_in(next.sounds, @plan.sounds, index)
      :stop(index) => place_in(next.stops, @plan.stops, index)
    })
  })
}

fn place_in<T: Equal>(after: [T], before: [T], index: Int) -> Int? {
  is_altered = before.any(one => after.count(it => it == one) != before.count(it => it == one))
  if is_altered and after.size == before.size { return index }
  twins = List.filled_by(after.size, place => place).filter(place => after[place] == before[index])
  twins.get(before[..index].count(one => one == before[index]))
}

// `follow` finds a thing in the next plan, if it's there.
fn Roster.moved_to(self, next: Plan, follow: fn(Thing) -> Thing?) -> Roster {
  var roster = Roster { plan: next, next_tag: @next_tag }
  for thing, tag in @tags {
    if follow(thing) is some(now) { roster.tags[now] = tag }
  }

  for thing in next.things() {
    if roster.tags.has(thing) { continue }
    roster.tags[thing] = roster.next_tag
    roster.next_tag += 1
  }

  roster
}
