// The colors on the floor, which show what a player would steer by on each square.
import ./grid { Cell }
import ./hearing { Soundscape }
import ./sound { Character }

// `strength` starts at 0, at the threshold of hearing, and goes up by one for each 2 dB.
pub data Shade { character: Character, strength: Int }
pub data Patch { key shade: Shade, cells: List<Cell> }

const strongest = 14

// Shades each square by its loudest landmark or clue, and leaves out those that have none. If a
// sound is singled out, it shades all the squares which that sound reaches instead.
pub fn patches(soundscape: Soundscape, singled_out: Int?) -> List<Patch> {
  plan = soundscape.plan
  var squares = Map<Shade, List<Cell>>()
  for cell in plan.standing_places() {
    heard = soundscape.listen(cell)
    shown = if singled_out is none {
      hearing.guides(plan, heard)
    } else {
      heard.filter(one => singled_out == one.sound)
    }

    loudest = shown.first() else continue
    strength = min((loudest.level - hearing.threshold) / 20, strongest)
    shade = Shade { character: plan.sounds[loudest.sound].character, strength }
    squares.get_or_insert(shade, []).push(cell)
  }

  squares.map((shade, cells) => Patch { shade, cells })
}
