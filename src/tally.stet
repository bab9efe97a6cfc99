// Judges finished courses from scratch, one at a time. It shares no table with the search, so that
// a mistake in one shows up as a disagreement with the other.
part proofs/tally

import ./audit {
  Course, Leg, Sharing, all_passes, identical_pairs, passes, passes_before, rival_pairs,
}
import ./plan { Checkpoint }
import ./sequences { Packing }

type Entry {
  sharing: Sharing = Sharing { passes: 0, overlap: 0 },
  // The last runner who ran the sequence, and the passes that there were before theirs.
  runner: Int = -1,
  rival_passes: Int = 0,
}

// Counts the sequences in one stage's courses.
pub type Tally {
  pub readonly packing: Packing,
  pub readonly courses: ProofOnly<List<Course>> = proof_only([]),
  entries: Map<u64, Entry> = Map(),
  runners: Int = 0,
  found: List<u64> = [],
}
  claim every course in @courses { @packing.fits(course) }
  claim every word, entry in @entries { @packing.is_packed(word) and entry.runner < @runners }
  claim @runners >= 0
  claim every word: u64 {
    if @packing.is_packed(word) {
      is_sharing_of(entry_of(@entries, word).sharing, @courses, @packing.unpacked(word))
    }
  }

spec fn entry_of(entries: Map<u64, Entry>, word: u64) -> Entry { entries.get(word) else Entry {} }

pub spec fn is_sharing_of(sharing: Sharing, courses: [Course], sequence: [Checkpoint]) -> Bool {
  sharing.passes == all_passes(courses, sequence)
    and sharing.overlap == rival_pairs(courses, sequence)
}

// Each sequence that's run is listed just once, with its passes and its pairs of rivals.
pub spec fn is_count_of(listed: [(u64, Sharing)], courses: [Course], packing: Packing) -> Bool {
  (every entry in listed { is_sharing_of(entry.1, courses, packing.unpacked(entry.0)) })
    and every sequence: List<Checkpoint> {
      if sequence.size == packing.length and all_passes(courses, sequence) > 0 {
        listed.count(entry => packing.unpacked(entry.0) == sequence) == 1
      }
    }
}

pub fn Tally.new(packing: Packing) -> Tally {
  claim result.packing == packing and result.courses.is_empty()

  Tally { packing }
}

pub fn Tally.add(edit self, course: [Checkpoint]) {
  proved require @packing.fits(course)
  claim @packing == old @packing and @courses == old @courses + [course]

  @packing.find_in_course(course, edit @found)
  add_runner(edit @entries, @runners, @found)
  prove every word: u64 {
    if @packing.is_packed(word) {
      @found.count_of(word) == passes(course, @packing.unpacked(word))
    }
  } by {
    counts_passes(@packing, course, @found, word, @found.size)
  }

  @runners += 1
  @courses = proof_only(@courses + [course])
}

inline fn add_runner(edit entries: Map<u64, Entry>, runner: Int, words: [u64]) {
  proved require runner >= 0 and every _, entry in entries { entry.runner < runner }
  claim has_added(entries, old entries, runner, words)

  for n, word in words {
    invariant has_added(entries, old entries, runner, words[..n])

    edit entry = entries.get_or_insert(word, Entry {})
    if entry.runner != runner {
      (entry.runner, entry.rival_passes) = (runner, entry.sharing.passes)
    }

    entry.sharing.passes += 1
    entry.sharing.overlap += entry.rival_passes
  }
}

// They're in the order that they first appeared.
pub fn Tally.sequences(self) -> List<(u64, Sharing)> {
  claim is_count_of(result, @courses, @packing)

  listed = @entries.map((word, entry) => (word, entry.sharing))
  prove every sequence: List<Checkpoint> {
    if sequence.size == @packing.length and all_passes(@courses, sequence) > 0 {
      listed.count(entry => @packing.unpacked(entry.0) == sequence) == 1
    }
  } by {
    lists_once(self, listed, sequence)
  }

  listed
}

// Counts the pairs of rivals on identical courses, on one stage.
pub type CourseCount {
  pub readonly courses: ProofOnly<List<Course>> = proof_only([]),
  runners: Map<Course, Int> = Map(),
  pub readonly pairs: Int = 0,
}
  claim every course: Course { (@runners.get(course) else 0) == @courses.count_of(course) }
  claim @pairs == identical_pairs(@courses)

pub fn CourseCount.new() -> CourseCount {
  claim result.courses.is_empty()

  CourseCount {}
}

pub fn CourseCount.add(edit self, course: [Checkpoint]) {
  claim @courses == old @courses + [course]

  edit rivals = @runners.get_or_insert(course, 0)
  @pairs += rivals
  rivals += 1
  @courses = proof_only(@courses + [course])
}

type Times { wanted: Int = 0, run: Int = 0 }

// One team's legs, to compare other teams' with.
pub type LegCount { pub readonly legs: ProofOnly<List<Leg>>, times: Map<Leg, Times> }
  claim every leg: Leg { times_of(@times, leg).wanted == @legs.count_of(leg) }

spec fn times_of(times: Map<Leg, Times>, leg: Leg) -> Times { times.get(leg) else Times {} }

pub fn LegCount.new(legs: [Leg]) -> LegCount {
  claim result.legs == legs

  var times = Map<Leg, Times>()
  for n, leg in legs {
    invariant every other: Leg { times_of(times, other).wanted == legs[..n].count_of(other) }

    times.get_or_insert(leg, Times {}).wanted += 1
  }

  LegCount { legs: proof_only(legs), times }
}

// Whether these are the same legs, in any order but counting repeats.
pub fn LegCount.matches(edit self, legs: [Leg]) -> Bool {
  claim result == is_permutation(legs, @legs) and @legs == old @legs

  for _, edit times in @times { times.run = 0 }
  for n, leg in legs {
    invariant every other: Leg {
      times_of(@times, other).wanted == @legs.count_of(other)
        and times_of(@times, other).run == legs[..n].count_of(other)
    }

    edit times = @times.get(leg) else return false
    times.run += 1
  }

  prove every leg, times in @times {
    times.run == legs.count_of(leg) and times.wanted == @legs.count_of(leg)
  }

  @times.all((_, times) => times.run == times.wanted)
}
