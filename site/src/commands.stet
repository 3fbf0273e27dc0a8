// Everything that the keys do.
import widgets/shortcuts { Command, Keys }
import ./editor
import ./grid { Heading }
import ./marks { Section }

pub type Action = move(Heading) | skip(Heading) | visit_next(Section) | hear

fn command(keys: Keys, label: Str, id: Action) -> Command<Action> { Command { id, label, keys } }

// These keys work only while the plan has the focus, which leaves them to screen readers and to
// other controls everywhere else.
pub fn on_the_plan() -> List<Command<Action>> { checking() + moving() }

pub fn moving() -> List<Command<Action>> {
  [
    command("up", "Move north", :move(:north)),
    command("right", "Move east", :move(:east)),
    command("down", "Move south", :move(:south)),
    command("left", "Move west", :move(:west)),
    command("shift+up", "Skip north to the next thing", :skip(:north)),
    command("shift+right", "Skip east", :skip(:east)),
    command("shift+down", "Skip south", :skip(:south)),
    command("shift+left", "Skip west", :skip(:west)),
    command("o", "Go to the next sound", :visit_next(:sounds)),
    command("shift+d", "Go to the next door", :visit_next(:doors)),
    command("shift+r", "Go to the next room", :visit_next(:rooms)),
    command("shift+t", "Go to the next stop", :visit_next(:stops)),
  ]
}

pub fn checking() -> List<Command<Action>> {
  [
    command("w", "Go to the next warning", :visit_next(:warnings)),
    command("h", "Say all that's heard here", :hear),
  ]
}

pub fn run(chosen: Action) {
  match chosen {
    :move(heading) => editor.move(heading)
    :skip(heading) => editor.skip(heading)
    :visit_next(section) => editor.visit_next(section)
    :hear => editor.say_what_is_heard()
  }
}
