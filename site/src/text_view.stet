// The drawing in words: one entry for each object and each warning.
import icons { Icon }
import extra/sortable { Sortable }
import ./building
import ./cursor
import ./entries { Entry }
import ./hand
import ./level
import ./marks { Mark, Section }
import ./phrases
import ./plan { Stop }
import ./roster { Tag }
import ./scene
import ./sound_icon { SoundChip }
import ./visiting
import ./walk

pub view TextView() {
  for section in Section.all {
    listed = marks.in_section(scene.shown, section)
    <section id="text-{section.name}">
      <h2>{section.title} " " <small>{listed.size}</small></h2>
      if listed.is_empty() {
        <p class="muted">{when_empty(section, scene.shown.plan.has_route())}</p>
      } else if section == :stops and hand.held is none {
        <Stops listed={listed}/>
      } else {
        <ul>
          for index, mark in listed key index { <li><EntryButton mark={mark}/></li> }
        </ul>
      }
    </section>
  }
}

table when_empty(section: Section, has_route: Bool) -> Str {
  :warnings | false => phrases.nothing_checked
  :warnings | true  => "None. There's a clear landmark at every step of the route."
  :sounds   | _     => "Inside a room or on a door, press a key from 1 to 8."
  :stops    | _     => "Press T where the player starts, and at each place that they should go."
  :doors    | _     => "Press D on a wall between two rooms."
  :rooms    | _     => "Press R at one corner of a room, move to the opposite corner, and press Enter."
}

// A stop's number changes when the route is reordered, so a row is known by its tag.
data StopRow { index: Int, id: Tag, name: Text }

fn stop_row(stops: [Stop], index: Int) -> StopRow {
  stop = stops[index]
  is_shared = stops.count(other => other.at == stop.at) > 1
  StopRow {
    index,
    id: level.tags.tag(:stop(index)),
    name: "{if is_shared { "stop {index + 1}" } else { "the stop" }} at {phrases.position(stop.at)}",
  }
}

view Stops(listed: [Mark]) {
  live rows = List.filled_by(listed.size, index => stop_row(scene.shown.plan.stops, index))

  fn reorder(move: sortable.Move<Tag>) {
    walk.pause()
    var moved = copy @rows
    move.apply(edit moved, stop => stop.id)
    building.make(:reorder_stops(moved.map(stop => stop.index)))
  }

  <Sortable
    items={@rows}
    id={stop => stop.id}
    name={stop => stop.name}
    label="Stops"
    by_handle_only={true}
    on.move={reorder(value)}
  >
    view row(stop) { <EntryButton mark={listed[stop.index]}/> }
  </Sortable>
}

view EntryButton(mark: Mark) {
  live entry = Entry(scene.shown, mark)

  fn visit() {
    walk.pause()
    visiting.visit(mark)
    cursor.focus_plan()
  }

  <button
    class="plain entry"
    aria-current={if @entry.at == cursor.at { "location" } else { "false" }}
    on.click={visit()}
  >
    <span aria-hidden="true"><Token mark={mark}/></span>
    <span><strong>{@entry.title}</strong> " " <small>{@entry.detail}</small></span>
  </button>
}

view Token(mark: Mark) {
  plan = scene.shown.plan

  match mark {
    :warning(index) => <span class="token flag {scene.shown.warnings[index].kind()}">
      <Icon name={icons.triangle_alert}/>
    </span>
    :thing(:sound(index)) => <SoundChip character={plan.sounds[index].character}/>
    :thing(:stop(index)) => <span class="token">{index + 1}</span>
    :thing(:room(_)) => <span class="token"><Icon name={icons.square}/></span>
    :thing(:door(index)) => <span class="token">
      match plan.doors[index].state {
        :open => <Icon name={icons.door_open}/>
        :closed => <Icon name={icons.door_closed}/>
        :locked => <Icon name={icons.lock}/>
      }
    </span>
  }
}
