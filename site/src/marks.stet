// The one list of objects and warnings that both the drawing and the text view are made from.
import ./plan { Thing }
import ./survey { Survey }

pub type Mark = thing(Thing) | warning(Int)

// The text view's sections, which are also the drawing's layers.
pub table Section | title: Str {
  warnings        | "Warnings"
  sounds          | "Sounds"
  stops           | "Route"
  doors           | "Doors"
  rooms           | "Rooms"
}

pub fn in_section(survey: Survey, section: Section) -> List<Mark> {
  List.filled_by(section.size_in(survey), index => section.mark(index))
}

// The section that has the mark, and its position there.
pub fn Mark.place(self) -> (Section, Int) {
  claim result.0.mark(result.1) == self

  match self {
    :warning(index) => (:warnings, index)
    :thing(:sound(index)) => (:sounds, index)
    :thing(:stop(index)) => (:stops, index)
    :thing(:door(index)) => (:doors, index)
    :thing(:room(index)) => (:rooms, index)
  }
}

fn Section.size_in(self, survey: Survey) -> Size {
  match self {
    :warnings => survey.warnings.size
    :sounds => survey.plan.sounds.size
    :stops => survey.plan.stops.size
    :doors => survey.plan.doors.size
    :rooms => survey.plan.rooms.size
  }
}

fn Section.mark(self, index: Int) -> Mark {
  match self {
    :warnings => :warning(index)
    :sounds => :thing(:sound(index))
    :stops => :thing(:stop(index))
    :doors => :thing(:door(index))
    :rooms => :thing(:room(index))
  }
}

pub spec fn exists(survey: Survey, mark: Mark) -> Bool {
  match mark {
    :warning(index) => 0 <= index < survey.warnings.size
    :thing(:sound(index)) => 0 <= index < survey.plan.sounds.size
    :thing(:stop(index)) => 0 <= index < survey.plan.stops.size
    :thing(:door(index)) => 0 <= index < survey.plan.doors.size
    :thing(:room(index)) => 0 <= index < survey.plan.rooms.size
  }
}

// The sections have every object and warning, and nothing else.
pub proof fn everything_is_listed(survey: Survey, mark: Mark) {
  claim exists(survey, mark) == any section: Section { in_section(survey, section).has(mark) }

  (home, index) = mark.place()
  prove if exists(survey, mark) { in_section(survey, home)[index] == mark }
}

// Nothing is in two places.
pub proof fn nothing_is_listed_twice(
  survey: Survey,
  one: Section,
  i: Size,
  other: Section,
  j: Size,
) {
  require i < in_section(survey, one).size and j < in_section(survey, other).size

  claim if in_section(survey, one)[i] == in_section(survey, other)[j] { one == other and i == j }
}
