// The numbers that teams wear. They're held as ranges, so that a long one takes no more room than a
// short one.

pub const max_bib = 0xffff_ffff

pub type Bib = Int where 1 <= it <= max_bib

// It includes both ends.
pub data Range { first: Bib, last: Bib } where first <= last

// A range, and how many lower bibs there are.
type Block { range: Range, start: Int }

// Some bibs, in rising order. Those in a row are one block.
pub type Bibs { blocks: List<Block> = [], pub readonly size: Size = 0 }
  claim @size == bibs_in(@blocks).size
  claim every n, block in @blocks { block.start == bibs_in(@blocks[..n]).size }
  claim every j in 0..@blocks.size {
    every i in 0..j { @blocks[i].range.last < @blocks[j].range.first }
  }

pub fn parse_bib(word: Str) -> Bib? { Bib.of(try word.parse_digits(10)) }

// Each range has to be above the one before it.
pub fn Bibs.new(ranges: [Range]) -> Bibs {
  var bibs = Bibs {}
  for range in ranges { bibs.add(range) }
  bibs
}

pub fn Bibs.add(edit self, range: Range) {
  require (@blocks.last()?.range.last else 0) < range.first

  if edit @blocks.last() is some(block) and block.range.last + 1 == range.first {
    block.range.last = range.last
  } else {
    @blocks.push(Block { range, start: @size })
  }

  @size += range.last - range.first + 1
}

// Returns the bib that has `position` lower ones.
pub fn Bibs.at(self, position: Int) -> Bib {
  require 0 <= position < @size
  claim result == @bib_at(position)

  n = @blocks.partition_point(each => each.start <= position) - 1
  prove bibs_in(@blocks) == bibs_in(@blocks[..n + 1]) + bibs_in(@blocks[n + 1..])

  // Block n's bibs come straight after those of the blocks below it.
  prove bibs_in(@blocks[..n + 1])
    == bibs_in(@blocks[..n]) + range_list(@blocks[n].range.first, @blocks[n].range.last + 1)
  @blocks[n].range.first + position - @blocks[n].start
}

pub spec fn Bibs.bib_at(self, position: Int) -> Int { bibs_in(@blocks).get(position) else 0 }

pub spec fn Bibs.includes(self, bib: Int) -> Bool { bibs_in(@blocks).has(bib) }

spec fn bibs_in(blocks: [Block]) -> [Int] {
  blocks.flat_map(block => range_list(block.range.first, block.range.last + 1))
}

proof fn is_in_a_block(blocks: [Block], bib: Int) {
  claim bibs_in(blocks).has(bib)
    == any block in blocks { block.range.first <= bib <= block.range.last }

  if blocks.last() is some(block) {
    is_in_a_block(blocks[..blocks.size - 1], bib)
    listed = range_list(block.range.first, block.range.last + 1)
    prove if block.range.first <= bib <= block.range.last { listed[bib - block.range.first] == bib }
  }
}

pub fn Bibs.has(self, bib: Int) -> Bool {
  claim result == @includes(bib)

  proof is_in_a_block(@blocks, bib)
  nearest = @blocks.get(@blocks.partition_point(each => each.range.last < bib)) else return false
  nearest.range.first <= bib
}

// Returns them as in "101-103 105", or "none".
pub fn Bibs.spelled(self) -> Text {
  words = @blocks.map(block => {
    Range { first, last } = block.range
    if first == last { "{first}" } else { "{first}-{last}" }
  })

  if words.is_empty() { "none" } else { words.join(" ") }
}
