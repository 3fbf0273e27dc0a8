// Everything that the keys do.
import widgets/shortcuts { Command, Keys }
import ./building
import ./cursor
import ./filing
import ./grid { Heading }
import ./hand
import ./marks { Section }
import ./moving
import ./sound { Character }
import ./speaker
import ./status
import ./visiting
import ./walk

pub type Action =
  | move(Heading)
  | skip(Heading)
  | visit_next(Section)
  | hear
  | listen
  | step(Int)
  | play
  | room
  | grab
  | resize
  | enter
  | cancel
  | door
  | add_sound(Character)
  | add_stop
  | turn_up(Int)
  | remove
  | undo
  | redo
  | start_empty
  | load_sample
  | download_level
  | download_report
  | open(Dialog)

pub type Dialog = help | palette | file | replaced

pub var open_dialog: Dialog? = none

pub fn close_dialog() { @open_dialog = none }

fn command(keys: Keys, label: Str, id: Action) -> Command<Action> { Command { id, label, keys } }

// These keys work only while the plan has the focus, which leaves them to screen readers and to
// other controls everywhere else.
pub fn on_the_plan() -> List<Command<Action>> {
  changing() + placing_sounds() + checking() + moving() + second_keys()
}

pub fn listed() -> List<Command<Action>> {
  checking() + changing() + placing_sounds() + moving() + for_files() + anywhere()
}

pub fn anywhere() -> List<Command<Action>> {
  [
    command("mod+z", "Undo", :undo),
    command("mod+shift+z", "Redo", :redo),
    command("mod+k", "Find a command", :open(:palette)),
    command("?", "Help", :open(:help)),
  ]
}

// Some keyboards have no Delete key, and many need Shift for a plus.
fn second_keys() -> List<Command<Action>> {
  [
    command("backspace", "Remove", :remove),
    command("shift+plus", "Louder", :turn_up(1)),
    command("=", "Louder", :turn_up(1)),
  ]
}

pub fn changing() -> List<Command<Action>> {
  [
    command("r", "Draw a room", :room),
    command("s", "Resize this room", :resize),
    command("g", "Grab what's here, to move it", :grab),
    command("enter", "Edit what's here, or finish", :enter),
    command("escape", "Cancel", :cancel),
    command("d", "Add a door, or open or close it", :door),
    command("t", "Add a stop to the route", :add_stop),
    command("plus", "Make this sound louder", :turn_up(1)),
    command("-", "Make this sound softer", :turn_up(-1)),
    command("delete", "Remove what's here", :remove),
  ]
}

pub fn placing_sounds() -> List<Command<Action>> {
  Character.all.map(character => {
    command(
      "{Int(character) + 1}",
      "Place {character.source} ({character.name})",
      :add_sound(character),
    )
  })
}

pub fn moving() -> List<Command<Action>> {
  [
    command("up", "Move north", :move(:north)),
    command("right", "Move east", :move(:east)),
    command("down", "Move south", :move(:south)),
    command("left", "Move west", :move(:west)),
    command("shift+up", "Skip north to the next thing", :skip(:north)),
    command("shift+right", "Skip east", :skip(:east)),
    command("shift+down", "Skip south", :skip(:south)),
    command("shift+left", "Skip west", :skip(:west)),
    command("o", "Go to the next sound", :visit_next(:sounds)),
    command("shift+d", "Go to the next door", :visit_next(:doors)),
    command("shift+r", "Go to the next room", :visit_next(:rooms)),
    command("shift+t", "Go to the next stop", :visit_next(:stops)),
  ]
}

pub fn checking() -> List<Command<Action>> {
  [
    command("w", "Go to the next warning", :visit_next(:warnings)),
    command("space", "Walk the route, or pause", :play),
    command("n", "Next step of the route", :step(1)),
    command("p", "Previous step", :step(-1)),
    command("l", "Listen, or stop listening", :listen),
    command("h", "Say all that's heard here", :hear),
  ]
}

pub fn for_files() -> List<Command<Action>> {
  [
    command("", "New empty level", :start_empty),
    command("", "Load the sample level", :load_sample),
    command("", "Open a level file", :open(:file)),
    command("", "Bring back a replaced level", :open(:replaced)),
    command("", "Download the level", :download_level),
    command("", "Download a text report", :download_report),
  ]
}

pub fn run(chosen: Action) {
  if chosen is not :play | :listen { walk.pause() }
  if hand.held is none { perform(chosen) } else { perform_during_gesture(chosen) }
}

// For a button or a menu. It waits for a closing menu or dialog to give up the focus.
pub action run_on_plan(chosen: Action) {
  queue if running

  await next_draw()
  cursor.focus_plan()
  run(chosen)
}

fn perform_during_gesture(chosen: Action) {
  match chosen {
    :move(_) | :skip(_) | :hear | :listen | :open(_) => perform(chosen)
    :enter | :room | :grab | :resize => building.finish()
    :cancel | :undo => building.cancel()
    else => status.say("First press Enter to finish, or Escape to cancel.")
  }
}

fn perform(chosen: Action) {
  match chosen {
    :room => building.begin_room()
    :grab => building.grab()
    :resize => building.begin_resize()
    :enter => Window.focus("first-field")
    :cancel => moving.go_to(cursor.at)
    :move(heading) => moving.move(heading)
    :skip(heading) => moving.skip(heading)
    :visit_next(section) => visiting.visit_next(section)
    :hear => moving.say_what_is_heard()
    :step(count) => walk.step_by(count)
    :play => walk.play_or_pause()
    :listen => speaker.toggle()
    :door => building.add_or_toggle_door()
    :add_sound(character) => building.make(:add_sound(character, cursor.at))
    :add_stop => building.make(:add_stop(cursor.at))
    :turn_up(decibels) => building.turn_up(decibels)
    :remove => building.remove()
    :undo => building.undo()
    :redo => building.redo()
    :start_empty => filing.start_empty()
    :load_sample => filing.load_sample()
    :download_level => filing.download_level()
    :download_report => filing.download_report()
    :open(dialog) => @open_dialog = dialog
  }
}
