// A slow model of where a level's sounds duck the others.
import ./acoustics { Field }
import ./grid { Cell }
import ./plan { Plan }

// The squares that a ducking sound, which is on, could ever reach.
pub fn ducked_squares(level: Plan) -> Set<Cell> {
  var opened = level, squares = Set<Cell>()
  for edit door in opened.doors { door.state = :open }
  for sound in level.sounds {
    if not sound.ducks_others or not sound.is_on { continue }
    field = Field(opened, sound)
    for place in level.standing_places() {
      if field.arrival(place).level >= 300 { squares.add(place) }
    }
  }

  squares
}

// Whether that sound by itself would duck the others on the square.
pub fn plainly_ducks(level: Plan, sound: Int, cell: Cell) -> Bool {
  ducked_squares(Plan { ..level, sounds: [level.sounds[sound]] }).has(cell)
}
