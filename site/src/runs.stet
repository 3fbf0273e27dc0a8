// Turns a yes or no for each step into stretches of steps.

// The positions from `first` to `last`, with both included.
pub data Run { first: Int, last: Int }

pub fn Run.size(self) -> Int { @last - @first + 1 }

pub fn runs_of(flags: [Bool]) -> List<Run> {
  // Every flagged step is in a run, and no other is.
  claim every i in 0..flags.size {
    flags[i] == any run in result { run.first <= i <= run.last }
  }

  claim every run in result { 0 <= run.first <= run.last < flags.size }

  // The runs are in order with a gap between them, so a stretch is never split or repeated.
  claim every j in 0..result.size, i in 0..j { result[i].last + 1 < result[j].first }

  var runs = List<Run>(), first = 0
  for index, flag in flags {
    if flag { continue }
    if first < index { runs.push(Run { first, last: index - 1 }) }
    first = index + 1
  }

  if first < flags.size { runs.push(Run { first, last: flags.size - 1 }) }
  runs
}
