import random
import ./generated { any_level }
import ./grid { Cell }
import ./helpers { at, low, maze, room, stop_at, stops_on, straight_walk }
import ./plain_stages { plainly_heard_along }
import ./plan { Door }
import ./sound { Character, Pitch, Role, Sound }
import ./survey { Survey }
import ./survey_helpers { steps }

// The route goes straight through three rooms, so step 5 is in column 5.
fn warnings_with(sounds: List<Sound>) -> List<Warning> { Survey(straight_walk(sounds)).warnings }

test "the steps out of a landmark's reach are silent" {
  expect warnings_with([]) == [:silence(steps(1, 17), :out_of_reach)]
  expect warnings_with([low("Clock", 9, 36, :ticking)])
    == [:silence(steps(1, 4), :out_of_reach), :silence(steps(14, 17), :out_of_reach)]
  expect warnings_with([low("Clock", 9, 40, :ticking)]).is_empty()
}

test "background is nothing to steer by, and nor is a landmark that it drowns" {
  engine = low("Engine", 8, 70, :rumbling, role: :background)
  expect warnings_with([engine, low("Clock", 9, 40, :ticking)])
    == [:silence(steps(1, 17), :background)]
}

test "a clue is drowned until the player is near enough to it" {
  // In column 9, the engine is at 50 dB and the bell is at 40 dB.
  sounds = [low("Engine", 1, 60, :rumbling), low("Bell", 17, 50, :chiming, role: :clue)]
  expect warnings_with(sounds) == [:drowned(steps(1, 9), 1, [0])]
}

test "a stop that can't be reached is reported, and so is a clue that's never heard" {
  var level =
    straight_walk([low("Clock", 1, 60, :ticking), low("Bell", 17, 90, :chiming, role: :clue)])
  level.doors.truncate(1)
  expect Survey(level).warnings == [:missed(1, :out_of_reach), :no_way(1, false)]
  expect Survey(Plan { ..level, stops: [] }).warnings.is_empty()
}

test "two clocks are look-alikes where both are made out, and for three steps after" {
  // The first carries as far as column 9, and the second from column 8 on.
  first = low("Clock", 1, 40, :ticking)
  expect warnings_with([first, low("Other", 17, 41, :ticking)]) == [:alike(steps(8, 12), 0, 1)]
  expect warnings_with([first, low("Other", 17, 41, :chiming)]).is_empty()
}

test "two clocks are look-alikes when one takes over from the other" {
  sounds = [low("Clock", 1, 40, :ticking), low("Other", 17, 39, :ticking)]
  expect warnings_with(sounds) == [:alike(steps(10, 12), 0, 1)]
  expect warnings_with(sounds.reversed()) == [:alike(steps(10, 12), 0, 1)]
}

// At 46 dB, from 125 Hz to 250 Hz, as the kitchen's door is.
fn fridge() -> Sound {
  Sound { ..Sound(:humming, at(5, 5)), name: "Fridge", role: :background }
}

// The route goes along row 3 to a humming door, so step 5 is in column 5.
fn kitchen_with(other: Sound, door_role: Role = :landmark) -> Survey {
  Survey(Plan {
    ..Plan(),
    rooms: [room("Kitchen", at(1, 1), at(9, 5)), room("Cellar", at(11, 1), at(15, 5))],
    doors: [Door { at: at(10, 3), state: :closed }],
    sounds: [Sound { ..Sound(:humming, at(10, 3)), name: "Humming door", role: door_role }, other],
    stops: [stop_at(1, 3), stop_at(10, 3)],
  })
}

test "background that's just like a landmark or a clue is its look-alike" {
  door_role = each(Role.landmark, Role.clue)
  expect kitchen_with(fridge(), door_role: door_role).warnings == [:alike(steps(1, 10), 0, 1)]
}

test "two background sounds are never look-alikes" {
  expect kitchen_with(fridge(), door_role: :background).warnings
    == [:silence(steps(1, 10), :out_of_reach)]
}

test "soft background is a look-alike where it's made out, and for three steps after" {
  // It's made out in columns 2 to 6.
  expect kitchen_with(Sound { ..fridge(), loudness: 35 }).warnings == [:alike(steps(2, 9), 0, 1)]
}

test "background that's always drowned, or is at another pitch, is no look-alike" {
  expect kitchen_with(Sound { ..fridge(), loudness: 35, at: at(9, 5) }).warnings.is_empty()
  expect kitchen_with(Sound { ..fridge(), pitch: Pitch { low: 3, high: 4 } }).warnings.is_empty()
}

test "a look-alike in the background is still nothing to steer by" {
  // It drowns the door as far as column 5.
  found = kitchen_with(Sound { ..fridge(), loudness: 56, at: at(1, 5) })
  expect found.warnings == [:silence(steps(1, 5), :background), :alike(steps(6, 10), 0, 1)]
  expect found.guided_steps() == 5 and found.heard.size == 10
}

// Eight landmarks of just two characters, so that many are alike, and a route of three legs.
fn crowded_maze(seed: u16) -> Plan {
  var rng = random.new(seed), level = maze(seed), places = level.standing_places()
  rng.shuffle(edit places)
  level.stops = stops_on(places[..4])
  for place in places[4..12] {
    character: Character = if rng.below(2) == 0 { :ticking } else { :humming }
    level.sounds.push(Sound { ..Sound(character, place), loudness: 40 + rng.below(30) })
  }

  level
}

fn look_alikes_in(level: Plan) -> List<Warning> {
  Survey(level).warnings.filter(warning => warning is :alike(_, _, _))
}

test "roles change no look-alike warning, unless both of its sounds are background" (
  seed: u16,
  roles: [Role; 8],
) {
  var level = crowded_maze(seed)
  as_landmarks = look_alikes_in(level)
  for index, role in roles { level.sounds[index].role = role }
  expect look_alikes_in(level) == as_landmarks.filter(warning => {
    warning is :alike(_, one, other) and (roles[one] != :background or roles[other] != :background)
  })
}

// Each longest stretch of steps that pass the test, found by looking for its two ends.
fn stretches(count: Int, passes: fn(Int) -> Bool) -> List<Run> {
  var found = List<Run>()
  for first in 0..count {
    if not passes(first) or (first > 0 and passes(first - 1)) { continue }
    var last = first
    while last + 1 < count and passes(last + 1) { last += 1 }
    found.push(Run { first, last })
  }

  found
}

// The model below leaves every silent stretch and missed clue out of reach. causes.tests checks
// their causes against another.
fn unblamed(warning: Warning) -> Warning {
  match warning {
    :silence(run, _) => :silence(run, :out_of_reach)
    :missed(clue, _) => :missed(clue, :out_of_reach)
    else => warning
  }
}

// A slow model of README.md's rules, which lists the warnings in no special order.
fn plain_warnings(level: Plan) -> List<Warning> {
  way = route.find(level)
  if level.stops.is_empty() { return [] }
  heard = plainly_heard_along(level, way)
  clear = heard.map(here => here.filter(one => one.drowned_by is none).map(one => one.sound))
  var found = stretches(heard.size, step => {
    clear[step].all(sound => level.sounds[sound].role == :background)
  }).map(run => Warning.silence(run, :out_of_reach))

  for clue, sound in level.sounds {
    if sound.role != :clue { continue }
    times = heard.map(here => here.filter(one => one.sound == clue))
    if times.all(time => time.is_empty()) { found.push(:missed(clue, :out_of_reach)) }
    for run in stretches(heard.size, step => times[step].size > 0 and not clear[step].has(clue)) {
      under = times[run.first..=run.last].filter_map(time => time[0].drowned_by)
      found.push(:drowned(run, clue, Set.of(under).keys()))
    }
  }

  for other, b in level.sounds {
    for one, a in level.sounds[..other] {
      if not plainly_alike(a, b) or (a.role == :background and b.role == :background) { continue }
      found += stretches(heard.size, step => {
        lately = clear[max(0, step - 3)..=step].flat_map(sounds => sounds)
        (clear[step].has(one) and lately.has(other)) or (clear[step].has(other) and lately.has(one))
      }).map(run => Warning.alike(run, one, other))
    }
  }

  if level.stops.size > way.arrivals.size {
    found.push(:no_way(way.arrivals.size, way.is_locked_out))
  }

  found
}

fn plainly_alike(a: Sound, b: Sound) -> Bool {
  (these, those) = (bands_in(a.pitch), bands_in(b.pitch))
  shared = these.count(band => those.has(band))
  a.character == b.character and (2 * shared >= these.size or 2 * shared >= those.size)
}

fn bands_in(pitch: Pitch) -> List<Int> {
  [0, 1, 2, 3, 4, 5, 6, 7].filter(band => pitch.low <= band <= pitch.high)
}

test "the warnings are just those of a slow model, in the order that they're met" (seed: u16) {
  level = any_level(seed)
  (found, wanted) = (Survey(level).warnings.map(unblamed), plain_warnings(level))
  expect found.size == wanted.size
  for warning in wanted { expect found.has(warning) }

  // Those with no stretch come last.
  starts = found.map(warning => warning.stretch()?.first else Int.max_value())
  expect starts == starts.sorted()
}

test "a clue that the player never makes out always gets a warning" (seed: u16) {
  found = Survey(any_level(seed))
  for clue, sound in found.plan.sounds {
    is_made_out =
      found.heard.any(here => here.any(one => one.sound == clue and one.drowned_by is none))
    if sound.role != :clue or is_made_out or found.plan.stops.is_empty() { continue }
    expect found.warnings.any(warning => {
      warning is :missed(lost, _) | :drowned(_, lost, _) and lost == clue
    })
  }
}

test "a clue that's drowned by one sound and then another has one warning, which names both" {
  // The bell is never above 40 dB, and each engine is at 58 dB or more in its half of the route.
  sounds = [
    low("West engine", 1, 68, :rumbling),
    low("Bell", 9, 40, :chiming, role: :clue),
    low("East engine", 17, 68, :whooshing),
  ]
  expect warnings_with(sounds) == [:drowned(steps(1, 17), 1, [0, 2])]
}

test "a clue that's heard at just the first or the last step isn't missed" {
  // The bell is at just 30 dB in the doorway, which is five steps away.
  bell = low("Bell", 1, 35, :chiming, role: :clue)
  stops: List<Cell> = each([at(6, 3), at(17, 3)], [at(17, 3), at(6, 3)])
  level = Plan { ..straight_walk([bell]), stops: stops_on(stops) }
  expect Survey(level).warnings is [:silence(_, _)]
  expect Survey(Plan { ..level, sounds: [Sound { ..bell, at: at(1, 2) }] }).warnings
    == [:silence(steps(1, 12), :out_of_reach), :missed(0, :out_of_reach)]
}
