// Why counting packed words counts the sequences that they stand for.
part of tally

// Each of a runner's passes has been paired with every pass that there was before their course.
spec fn has_added(
  entries: Map<u64, Entry>,
  earlier: Map<u64, Entry>,
  runner: Int,
  words: [u64],
) -> Bool {
  every word: u64 {
    (entry, before) = (entry_of(entries, word), entry_of(earlier, word))
    entries.has(word) == (earlier.has(word) or words.has(word))
      and entry.sharing.passes == before.sharing.passes + words.count_of(word)
      and entry.sharing.overlap
        == before.sharing.overlap + before.sharing.passes * words.count_of(word)
      and if words.has(word) {
        entry.runner == runner and entry.rival_passes == before.sharing.passes
      } else {
        entry == before
      }
  }
}

proof fn counts_passes(packing: Packing, course: [Checkpoint], words: [u64], word: u64, end: Int) {
  require packing.are_sequences_of(course, words), packing.is_packed(word), 0 <= end <= words.size
  claim words[..end].count_of(word) == passes_before(course, packing.unpacked(word), end)

  if end > 0 {
    counts_passes(packing, course, words, word, end - 1)
    if packing.unpacked(words[end - 1]) == packing.unpacked(word) {
      sequences.unpacks_one_way(packing, words[end - 1], word)
    }
  }
}

proof fn passed_sequence_fits(packing: Packing, courses: [Course], sequence: [Checkpoint]) {
  require every course in courses { packing.fits(course) }
  require all_passes(courses, sequence) > 0
  claim packing.fits(sequence)
}

proof fn lists_once(tally: Tally, listed: [(u64, Sharing)], sequence: [Checkpoint]) {
  require listed.size == tally.entries.size
  require every n, entry in tally.entries.entry_list() { listed[n].0 == entry.key }
  require sequence.size == tally.packing.length, all_passes(tally.courses, sequence) > 0
  claim listed.count(entry => tally.packing.unpacked(entry.0) == sequence) == 1

  packing = tally.packing
  passed_sequence_fits(packing, tally.courses, sequence)
  sequences.unpacks_packed(packing, sequence)
  word = packing.packed(sequence)
  prove tally.entries.has(word)
  prove every entry in listed {
    if packing.unpacked(entry.0) == sequence { entry.0 == word }
  } by {
    sequences.unpacks_one_way(packing, entry.0, word)
  }

  prove listed.count(entry => entry.0 == word) == 1
  count_same(listed, entry => packing.unpacked(entry.0) == sequence, entry => entry.0 == word)
}
