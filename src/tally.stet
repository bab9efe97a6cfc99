// Judges finished courses from scratch, one at a time. It has the answers of the plain versions in
// audit.stet, and shares no table with the search, so that a mistake in one shows up as a
// disagreement with the other.
import ./audit { Sharing }
import ./plan { Checkpoint }
import ./sequences { Packing }

type Entry {
  sharing: Sharing = Sharing { passes: 0, overlap: 0 },
  // The last runner who ran the sequence, and the passes that there were before theirs.
  runner: Int = -1,
  rival_passes: Int = 0,
}

// Counts the sequences in one stage's courses.
pub type Tally {
  packing: Packing,
  entries: Map<u64, Entry> = Map(),
  runners: Int = 0,
  found: List<u64> = [],
}

pub fn Tally.new(packing: Packing) -> Tally { Tally { packing } }

pub fn Tally.add(edit self, course: [Checkpoint]) {
  runner = @runners
  @packing.find_in_course(course, edit @found)
  for sequence in @found {
    edit entry = @entries.get_or_insert(sequence, Entry {})
    if entry.runner != runner {
      (entry.runner, entry.rival_passes) = (runner, entry.sharing.passes)
    }

    entry.sharing.passes += 1
    entry.sharing.overlap += entry.rival_passes
  }

  @runners += 1
}

// They're in the order that they first appeared.
pub fn Tally.sequences(self) -> List<(u64, Sharing)> {
  @entries.map((sequence, entry) => (sequence, entry.sharing))
}

// Whether these teams all run the same legs as team 0, counting repeats. `each_course` finds each
// of a team's courses.
pub inline fn run_same_legs(
  first: Size,
  end: Size,
  each_course: fn(Size, fn([Checkpoint])),
) -> Bool {
  var numbers = Map<u64, Int>(), expected = List<Int>()
  each_course(0, course => {
    for at in 1..course.size {
      number = numbers.get_or_insert(leg(course[at - 1], course[at]), expected.size)
      expected.grow_to(number + 1, 0)
      expected[number] += 1
    }
  })

  // Any other leg is counted in one more place at the end.
  other = expected.size
  expected.push(0)
  var times = copy expected
  for team in first..end {
    times.fill(0)
    each_course(team, course => {
      for at in 1..course.size {
        times[numbers.get(leg(course[at - 1], course[at])) else other] += 1
      }
    })

    if times != expected { return false }
  }

  true
}

inline fn leg(from: Checkpoint, to: Checkpoint) -> u64 { (u64(from) << 32) | u64(to) }
