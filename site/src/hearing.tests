import ./generated { any_level }
import ./helpers { at, maze, three_rooms, with_duckers }
import ./plain_ducking { ducked_squares }
import ./sound { Band, Character, Loudness, Sound }

fn tone(cell: Cell, loudness: Loudness, band: Band = 0) -> Sound {
  Sound { ..Sound(:humming, cell), loudness, pitch: Pitch { low: band, high: band } }
}

fn heard_at(listener: Cell, sounds: List<Sound>) -> List<Heard> {
  Soundscape(Plan { ..three_rooms(), sounds }).listen(listener)
}

test "a sound is heard down to exactly 30 dB, and never inside a wall" {
  expect heard_at(at(4, 5), [tone(at(1, 1), 35)]).map(heard => heard.level) == [300]
  expect heard_at(at(5, 5), [tone(at(1, 1), 35)]).is_empty()
  expect heard_at(at(6, 1), [tone(at(5, 1), 90)]).is_empty()
}

test "a sound just west of the wall is heard from the doorway to the south" {
  expect heard_at(at(7, 1), [tone(at(5, 1), 60)]).map(heard => heard.bearing) == [:southwest]
}

test "10 dB more drowns a sound of the same pitch, and it takes 20 dB at another" {
  // The quiet sound is at 40 dB on the loud one's square.
  quiet = tone(at(1, 1), 41)
  expect heard_at(at(2, 1), [quiet, tone(at(2, 1), 49)])[1].drowned_by is none
  expect heard_at(at(2, 1), [quiet, tone(at(2, 1), 50)])[1].drowned_by == 1
  expect heard_at(at(2, 1), [quiet, tone(at(2, 1), 59, band: 1)])[1].drowned_by is none
  expect heard_at(at(2, 1), [quiet, tone(at(2, 1), 60, band: 1)])[1].drowned_by == 1
}

test "a sound that's off isn't heard even on its own square, and drowns nothing" {
  sounds = [tone(at(1, 1), 41), Sound { ..tone(at(2, 1), 90), is_on: false }]
  expect heard_at(at(2, 1), sounds).map(heard => (heard.sound, heard.drowned_by)) == [(0, none)]
}

test "closing a door brings no new sound, and makes none louder" (
  seed: u16,
  door: u8,
  character: Character,
) {
  var level = maze(seed)
  places = level.standing_places()
  level.sounds = [Sound(character, places[seed % places.size])]
  before = Soundscape(level)
  level.doors[door % level.doors.size].state = :closed
  after = Soundscape(level)
  for place in places {
    expect after.listen(place).all(now => before.listen(place).any(was => was.level >= now.level))
  }
}

fn bands_of(sound: Sound) -> List<Int> {
  [0, 1, 2, 3, 4, 5, 6, 7].filter(band => sound.pitch.low <= band <= sound.pitch.high)
}

// A slow model, which starts from each sound's level and compares every pair of them.
fn plainly_heard(level: Plan, fields: [Field], listener: Cell, is_ducking: Bool) -> List<Heard> {
  ducked = level.sounds.map(sound => is_ducking and not sound.ducks_others)
  levels = List.filled_by(fields.size, index => {
    if not level.sounds[index].is_on { return 0 }
    fields[index].arrival(listener).level - 100 * Int(ducked[index])
  })

  var heard = List<Heard>()
  for index, sound in level.sounds {
    if levels[index] < 300 { continue }
    var drowned_by: Int? = none
    for other, rival in level.sounds {
      overlaps = bands_of(sound).any(band => bands_of(rival).has(band))
      lead = levels[other] - levels[index]
      is_loudest = if drowned_by is some(best) { levels[other] > levels[best] } else { true }
      if (lead >= 200 or (overlaps and lead >= 100)) and is_loudest { drowned_by = other }
    }

    doorway = fields[index].arrival(listener).doorway
    bearing = bearing_between(listener, doorway else sound.at)
    heard.push(Heard {
      sound: index,
      level: levels[index],
      bearing,
      doorway,
      is_ducked: ducked[index],
      drowned_by,
    })
  }

  heard.sorted_by(one => (-one.level, one.sound))
}

test "on every square, a sound is drowned by the loudest of those that could drown it" (seed: u16) {
  level = any_level(seed)
  soundscape = Soundscape(level)
  fields = level.sounds.map(sound => Field(level, sound))
  ducked = ducked_squares(level)
  for place in level.standing_places() {
    expect soundscape.listen(place) == plainly_heard(level, fields, place, ducked.has(place))
  }
}

fn ducker(cell: Cell, loudness: Loudness) -> Sound {
  Sound { ..tone(cell, loudness), ducks_others: true }
}

fn levels_at(listener: Cell, sounds: List<Sound>) -> List<Int> {
  heard_at(listener, sounds).map(heard => heard.level)
}

test "a sound ducks as far as it's at 30 dB, though it's drowned, and not while it's off" {
  sounds = [tone(at(5, 5), 70), ducker(at(1, 1), 35)]
  expect heard_at(at(4, 5), sounds).map(heard => (heard.level, heard.is_ducked, heard.drowned_by))
    == [(590, true, none), (300, false, 0)]
  expect levels_at(at(5, 5), sounds) == [700]
  expect levels_at(at(4, 5), [sounds[0], Sound { ..sounds[1], is_on: false }]) == [690]
}

test "a ducked sound is heard down to exactly 30 dB" {
  expect levels_at(at(2, 1), [ducker(at(2, 1), 35), tone(at(1, 1), 41)]) == [350, 300]
  expect levels_at(at(2, 1), [ducker(at(2, 1), 35), tone(at(1, 1), 40)]) == [350]
}

test "two ducking sounds leave each other alone, and together take 10 dB" {
  sounds = [ducker(at(1, 1), 60), ducker(at(3, 1), 55), tone(at(2, 1), 50)]
  expect levels_at(at(2, 1), sounds) == [590, 540, 400]
}

test "a door that shuts a ducking sound away leaves the others ducked, but a wall doesn't" {
  var level = Plan { ..three_rooms(), sounds: [tone(at(4, 3), 60), ducker(at(8, 3), 40)] }
  expect Soundscape(level).listen(at(4, 3)).map(heard => heard.level) == [500, 340]
  level.doors[0].state = each(:closed, :locked)
  expect Soundscape(level).listen(at(4, 3)).map(heard => (heard.level, heard.is_ducked))
    == [(500, true)]
  level.doors = []
  expect Soundscape(level).listen(at(4, 3)).map(heard => (heard.level, heard.is_ducked))
    == [(600, false)]
}

test "wherever a ducking sound is heard, the others are just 10 dB softer, from the same way" (
  seed: u16,
) {
  level = any_level(seed)
  (ducking, plain) = (Soundscape(level), Soundscape(with_duckers(level, [])))
  for place in level.standing_places() {
    otherwise = plain.listen(place)
    if not otherwise.any(one => level.sounds[one.sound].ducks_others) { continue }
    wanted = otherwise.map(one => {
      loss = if level.sounds[one.sound].ducks_others { 0 } else { 100 }
      (one.sound, one.level - loss, one.bearing, one.doorway)
    })

    expect ducking.listen(place)
        .map(one => (one.sound, Int(one.level), one.bearing, one.doorway))
        .sorted_by(row => row.0)
      == wanted.filter(row => row.1 >= 300).sorted_by(row => row.0)
  }
}
