import ./generated { any_level }
import ./helpers { at, room, stop_at, stops_on, three_rooms }

expect Plan().flaw() is none
expect three_rooms().flaw() is none

fn flaw_with_room(from: Cell, to: Cell) -> Flaw? {
  var level = three_rooms()
  level.rooms.push(room("New", from, to))
  level.flaw()
}

test "rooms may share a wall, but not a floor or an edge" {
  expect flaw_with_room(at(1, 7), at(9, 9)) is none
  expect flaw_with_room(at(1, 6), at(9, 9)) == :rooms_touch
  expect flaw_with_room(at(18, 6), at(20, 9)) == :rooms_touch
  expect flaw_with_room(at(2, 2), at(3, 3)) == :rooms_touch
}

test "a door fits only in the squares of a shared wall" {
  fits = Area.between(at(1, 1), at(32, 18)).cells().filter(cell => {
    Plan { ..three_rooms(), doors: [Door { at: cell }] }.flaw() is none
  })

  expect fits.size == 10 and fits.all(cell => cell.x is 6 | 12 and cell.y <= 5)
}

test "sounds and stops stand on a floor or in a doorway, and only stops can share a square" {
  hum = Sound(:humming, at(6, 3))
  expect Plan { ..three_rooms(), sounds: [hum], stops: [stop_at(6, 3), stop_at(1, 1)] }.flaw()
    is none
  expect Plan { ..three_rooms(), sounds: [hum, hum] }.flaw() == :two_sounds
  expect Plan { ..three_rooms(), sounds: [Sound(:humming, at(6, 2))] }.flaw() == :stray_sound
  expect Plan { ..three_rooms(), stops: [stop_at(20, 9)] }.flaw() == :stray_stop
  expect Plan { ..three_rooms(), stops: [stop_at(1, 1), stop_at(2, 1), stop_at(1, 1)] }.flaw()
    is none
}

test "the limits are the ones that the message gives" {
  stops = stops_on(three_rooms().rooms[0].floor.cells())
  expect Plan { ..three_rooms(), stops: stops[..16] }.flaw() is none
  expect Plan { ..three_rooms(), stops: stops[..17] }.flaw() == :too_much
  expect Flaw.too_much.message.ends_with(
    "{most_rooms} rooms, {most_doors} doors, {most_sounds} sounds and {most_stops} stops."
  )
}

test "a door that was saved before there were locks reads as it did, and none is open and locked" {
  read = json.decode<List<Door>>(
    `[{"at":{"x":6,"y":3}},{"at":{"x":6,"y":3},"is_open":true},{"at":{"x":6,"y":3},"is_open":false}]`
  )
  expect read.map(door => door.state) == [:open, :open, :closed]
  expect json.try_decode<Door>(`{"at":{"x":6,"y":3},"is_open":true,"is_locked":true}`) is none
}

fn flaw_with_changes(changes: List<StopChange>) -> Flaw? {
  sounds = [Sound(:humming, at(6, 3))]
  Plan { ..three_rooms(), sounds, stops: [stop_at(1, 1), stop_at(2, 1, changes: changes)] }.flaw()
}

test "a stop has at most one change for each door or sound that's there" {
  expect flaw_with_changes([:sound(0, true), :door(1, :open), :door(0, :locked)]) is none
  expect flaw_with_changes([:door(each(-1, 2), :open)]) == :stray_change
  expect flaw_with_changes([:sound(each(-1, 1), true)]) == :stray_change
  expect flaw_with_changes([:door(1, :open), :sound(0, true), :door(1, :locked)]) == :two_changes
}

test "a stop that was saved before there were changes has none" {
  expect json.decode<Stop>(`{"x":3,"y":9}`) == stop_at(3, 9)
}

test "any level reads back as it was written" (seed: u16) {
  expect json.decode<Plan>(json.encode(any_level(seed))) == any_level(seed)
}
