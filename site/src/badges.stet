// Where the stops' numbers go on the drawing, so that nothing hides one.
import ./grid { Cell }
import ./plan { Plan }
import ./shapes

// In the drawing's units. A badge is just under this wide, and at this distance it covers no more
// of a sound than its rim.
const spacing = 7

pub data Point { x: Int, y: Int }

pub fn middle_of(cell: Cell) -> Point {
  Point { x: shapes.middle(cell.x), y: shapes.middle(cell.y) }
}

// A badge is on its stop's square, unless a sound or an earlier stop has that.
pub fn places(level: Plan) -> List<Point> {
  (homes, sounds) =
    (level.stops.map(stop => middle_of(stop.at)), level.sounds.map(sound => middle_of(sound.at)))
  var placed = List<Point>()
  for home in homes {
    var taken = homes.filter(other => other != home)
    taken.extend(placed)
    taken.extend(sounds)
    placed.push(place_near(home, sounds.has(home), taken))
  }

  placed
}

fn place_near(home: Point, has_sound: Bool, taken: [Point]) -> Point {
  usual = if has_sound { Point { x: home.x + 6, y: home.y + 6 } } else { home }
  if is_free(usual, taken) { return usual }
  var spots = List<Point>()
  for y in lines_through(usual.y, shapes.height) {
    for x in lines_through(usual.x, shapes.width) { spots.push(Point { x, y }) }
  }

  // Flags stand to the south and a sound's name to the north, so that side is used last.
  spots.sort_by(spot => {
    is_in_the_way = if has_sound { spot.y < usual.y } else { spot.y > usual.y }
    (squared_distance(spot, usual) + 400 * Int(is_in_the_way), -spot.x)
  })

  spots.first_where(spot => is_free(spot, taken))
    else panic("the drawing has room for many more badges than there can be stops")
}

// Lines that are one badge apart, on which a badge lies wholly inside the drawing.
fn lines_through(line: Int, extent: Size) -> List<Int> {
  List
    .filled_by(extent, one => one)
    .filter(one => (one - line) % spacing == 0 and 4 <= one <= extent - 4)
}

fn is_free(spot: Point, taken: [Point]) -> Bool {
  taken.all(other => squared_distance(spot, other) >= spacing.pow(2))
}

fn squared_distance(a: Point, b: Point) -> Int { (a.x - b.x).pow(2) + (a.y - b.y).pow(2) }
