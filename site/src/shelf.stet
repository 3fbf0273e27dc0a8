// The levels that have been replaced, which are kept so that they can be brought back.
import json { Json }
import ./plan { Plan }
import ./sample

pub const most_kept = 20

// The newest comes first.
pub data Shelf is Json { levels: List<Plan> = [] }

pub fn Shelf.keep(edit self, level: Plan) {
  // The File menu can make these two again, so they mustn't push out anyone's work.
  if level == Plan() or level == sample.clockmakers_house() { return }
  @levels.retain(other => other != level)
  @levels.insert(0, level)
  @levels.truncate(most_kept)
}
