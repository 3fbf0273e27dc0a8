import ./helpers { at, maze, three_rooms }
import ./sound { Band, Character, Loudness, Sound }

fn tone(cell: Cell, loudness: Loudness, band: Band = 0) -> Sound {
  Sound { ..Sound(:humming, cell), loudness, pitch: Pitch { low: band, high: band } }
}

fn heard_at(listener: Cell, sounds: List<Sound>) -> List<Heard> {
  Soundscape(Plan { ..three_rooms(), sounds }).listen(listener)
}

test "a sound is heard down to exactly 30 dB, and never inside a wall" {
  expect heard_at(at(4, 5), [tone(at(1, 1), 35)]).map(heard => heard.level) == [300]
  expect heard_at(at(5, 5), [tone(at(1, 1), 35)]).is_empty()
  expect heard_at(at(6, 1), [tone(at(5, 1), 90)]).is_empty()
}

test "a sound just west of the wall is heard from the doorway to the south" {
  expect heard_at(at(7, 1), [tone(at(5, 1), 60)]).map(heard => heard.bearing) == [:southwest]
}

test "10 dB more drowns a sound of the same pitch, and it takes 20 dB at another" {
  // The quiet sound is at 40 dB on the loud one's square.
  quiet = tone(at(1, 1), 41)
  expect heard_at(at(2, 1), [quiet, tone(at(2, 1), 49)])[1].drowned_by is none
  expect heard_at(at(2, 1), [quiet, tone(at(2, 1), 50)])[1].drowned_by == 1
  expect heard_at(at(2, 1), [quiet, tone(at(2, 1), 59, band: 1)])[1].drowned_by is none
  expect heard_at(at(2, 1), [quiet, tone(at(2, 1), 60, band: 1)])[1].drowned_by == 1
}

test "closing a door brings no new sound, and makes none louder" (
  seed: u16,
  door: u8,
  character: Character,
) {
  var level = maze(seed)
  places = level.standing_places()
  level.sounds = [Sound(character, places[seed % places.size])]
  before = Soundscape(level)
  level.doors[door % level.doors.size].is_open = false
  after = Soundscape(level)
  for place in places {
    expect after.listen(place).all(now => before.listen(place).any(was => was.level >= now.level))
  }
}
