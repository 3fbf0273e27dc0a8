// The picture of a level. Screen readers skip it, since the text view says all that it shows.
import ./badges { Point }
import ./entries { Entry }
import ./grid { Cell }
import ./hearing { Soundscape }
import ./marks { Mark, Section }
import ./phrases
import ./plan { Door, Plan, Room }
import ./shading
import ./shapes { centered_on, line_through, outline }
import ./sound { Sound }
import ./sound_icon { SoundIcon }
import ./survey { Survey }

// The doors, the sounds and the shading are those of `scene`, which may be from along the route.
// The children are drawn above the route and below the sounds. The stops are on top, so that their
// numbers can always be read.
pub view Drawing(survey: Survey, scene: Soundscape, singled_out: Int?, children: view()) {
  live patches = shading.patches(scene, singled_out)
  live places = badges.places(survey.plan)

  <svg class="drawing" viewBox="0 0 {shapes.width} {shapes.height}" aria-hidden="true">
    <Paper/>
    if survey.plan.rooms.is_empty() {
      <text class="hint" x={shapes.width / 2} y={shapes.height / 2}>
        "Press R and use the arrow keys, or drag, to draw the first room."
      </text>
    }
    <Layer survey={survey} plan={scene.plan} section={:rooms}/>
    for patch in @patches {
      <path
        class="patch {patch.shade.character.name}"
        style.--strength={patch.shade.strength}
        d={shapes.squares(patch.cells)}
      />
    }
    for index, room in survey.plan.rooms key index { <RoomName room={room}/> }
    for section in [Section.doors, Section.warnings] {
      <Layer survey={survey} plan={scene.plan} section={section}/>
    }
    for index, place in @places key index { <Leg survey={survey} index={index} badge={place}/> }
    for door in scene.plan.doors key door.at {
      if door.state == :locked { <Padlock plan={scene.plan} at={door.at}/> }
    }
    children()
    <Layer survey={survey} plan={scene.plan} section={:sounds}/>
    <Rulers/>
    <Layer survey={survey} plan={scene.plan} section={:stops} places={@places}/>
  </svg>
}

view Paper() {
  <defs>
    <pattern id="dots" width="10" height="10" patternUnits="userSpaceOnUse">
      <circle cx="5" cy="5" r="0.35" fill="#3b4763"/>
    </pattern>
    <pattern
      id="hush"
      width="2.5"
      height="2.5"
      patternUnits="userSpaceOnUse"
      patternTransform="rotate(45)"
    >
      <rect width="2.5" height="2.5" fill="#070a12"/>
      <rect width="0.5" height="2.5" fill="#2b344b"/>
    </pattern>
  </defs>
  <rect x="10" y="10" width={10 * grid.columns} height={10 * grid.rows} fill="url(#dots)"/>
}

view Rulers() {
  for x in 2..=grid.columns by 2 {
    <text class="ruler" x={shapes.middle(x)} y="4">{x}</text>
  }
  for y in 2..=grid.rows by 2 {
    <text class="ruler" x="4" y={shapes.middle(y)}>{y}</text>
  }
}

// `places` has the point for each stop's badge.
view Layer(survey: Survey, plan: Plan, section: Section, places: [Point] = []) {
  for index, mark in marks.in_section(survey, section) key index {
    <g class="mark" data-name={Entry(survey, mark).title}>
      <Shape survey={survey} plan={plan} mark={mark} places={places}/>
    </g>
  }
}

view Shape(survey: Survey, plan: Plan, mark: Mark, places: [Point]) {
  match mark {
    :thing(:room(index)) => {
      <path class="wall" d={outline(plan.rooms[index].floor, margin: 10)}/>
      <path class="floor" d={outline(plan.rooms[index].floor)} fill="url(#hush)"/>
    }
    :thing(:door(index)) => {
      <DoorShape plan={plan} door={plan.doors[index]} number={index + 1}/>
    }
    :thing(:sound(index)) => <SoundShape
      sound={plan.sounds[index]}
      name={phrases.sound_name(plan, index)}
    />
    :thing(:stop(index)) => <StopShape
      at={plan.stops[index].at}
      badge={places[index]}
      number={index + 1}
    />
    :warning(index) => <WarningShape survey={survey} index={index}/>
  }
}

view RoomName(room: Room) {
  <text class="room-name" x={10 * room.floor.west + 2} y={10 * room.floor.south + 6}>
    {shortened(phrases.room_name(room), 3 * room.floor.width() - 1)}
  </text>
}

fn shortened(name: Str, most: Int) -> Text {
  if name.char_count() <= most { name } else { "{name.first_bytes(most - 1)}…" }
}

view DoorShape(plan: Plan, door: Door, number: Int) {
  leads_north = has_room_to_north(plan, door.at)

  <g
    class="door {door.state.name}"
    transform="{centered_on(door.at)} rotate({if leads_north { 90 } else { 0 }})"
  >
    <path d="M-4-5h8M-4 5h8"/>
    if door.is_open() {
      <path class="swing" d="M0 5A10 10 0 0 0 9.4-1.6L0-5"/>
    } else {
      <rect x="-1.5" y="-5" width="3" height="10"/>
    }
  </g>
  <text
    class="door-number"
    transform={centered_on(door.at)}
    x={if leads_north { 11 } else { 0 }}
    y={if leads_north { 0 } else { 10 }}
  >
    "D{number}"
  </text>
}

fn has_room_to_north(plan: Plan, door: Cell) -> Bool {
  plan.rooms_touching(door).any(room => room.floor.south < door.y)
}

// It's drawn apart from its door, so as to be above the route and the warnings.
view Padlock(plan: Plan, at: Cell) {
  // A sound or a stop in the doorway would hide it, so it then goes along the wall.
  aside = if plan.things_at(at).size == 1 {
    "0 0"
  } else if has_room_to_north(plan, at) {
    if at.x == grid.columns { "-10 0" } else { "18.5 0" }
  } else {
    if at.y == grid.rows { "0 -16.5" } else { "0 16.5" }
  }

  <g class="padlock" transform="{centered_on(at)} translate({aside})">
    <path d="M-1.7-.8v-1.2a1.7 1.7 0 0 1 3.4 0v1.2"/>
    <rect x="-3" y="-.8" width="6" height="4.6" rx=".8"/>
    <circle cy="1.4" r=".8"/>
  </g>
}

view SoundShape(sound: Sound, name: Str) {
  <g
    class="sound {sound.character.name} {sound.role.name}"
    class.off={not sound.is_on}
    transform={centered_on(sound.at)}
  >
    if sound.role == :clue {
      <rect x="-4.6" y="-4.6" width="9.2" height="9.2" rx="1.2" transform="rotate(45)"/>
    } else {
      <circle r="4.6"/>
    }
    <foreignObject x="-12" y="-12" width="24" height="24" transform="scale(0.23)">
      <div class="glyph"><SoundIcon character={sound.character}/></div>
    </foreignObject>
    if not sound.is_on { <path class="slash" d="M-5 5L5-5"/> }
    <text class.at-west={sound.at.x <= 2} class.at-east={sound.at.x >= grid.columns - 1} y="-9">
      {shortened(name, 18)}
    </text>
  </g>
}

// The part of the route that leaves a stop, and a line to the stop's badge if that's been moved.
view Leg(survey: Survey, index: Int, badge: Point) {
  arrivals = survey.route.arrivals
  home = badges.middle_of(survey.plan.stops[index].at)

  if arrivals.get(index + 1) is some(next) {
    <polyline
      class="route"
      data-from={index + 1}
      points={line_through(squares_walked(survey, arrivals[index], next))}
    />
  }
  if badge != home {
    <path class="leader" d="M{home.x} {home.y}L{badge.x} {badge.y}"/>
  }
}

view StopShape(at: Cell, badge: Point, number: Int) {
  home = badges.middle_of(at)

  <g class="stop" transform="{centered_on(at)} translate({badge.x - home.x} {badge.y - home.y})">
    <circle r="3.4"/>
    <text class.long={number > 9}>{number}</text>
  </g>
}

view WarningShape(survey: Survey, index: Int) {
  start = entries.start_of(survey, survey.warnings[index])

  // Flags that share a square stand in rows of eight, which lead away from the nearest edges.
  earlier = survey.warnings[..index].count(other => entries.start_of(survey, other) == start)
  across = earlier % 8 * if start.x > grid.columns / 2 { -8 } else { 8 }
  down = earlier / 8 * if start.y > grid.rows / 2 { -8 } else { 8 }

  <g class={survey.warnings[index].kind()}>
    if survey.warnings[index].stretch() is some(run) {
      // The start is given twice, so that a stretch of one step still shows as a dot.
      <polyline
        class="stretch"
        points={line_through([start] + squares_walked(survey, run.first, run.last))}
      />
    }
    <g class="flag" transform="{centered_on(start)} translate({across - 7} {down + 8})">
      <rect x="-3.4" y="-3.4" width="6.8" height="6.8" rx="1.6"/>
      <text>{entries.letter(index)}</text>
    </g>
  </g>
}

fn squares_walked(survey: Survey, first: Int, last: Int) -> List<Cell> {
  survey.route.steps[first..=last].map(step => step.at)
}
