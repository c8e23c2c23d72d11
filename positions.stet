// A set of positions in a leaf, with a bit for each.

import masks

pub type Positions { words: [u64; 4] = [0; 4] }

internal fn Positions.new() -> Positions {
  claim result.below(256).size == 0 and every at in 0..256 { not result.has(at) }

  Positions {}
}

// The positions whose numbers are no greater than the limit.
internal simd fn at_most(numbers: [u8; 256], limit: u8) -> Positions {
  claim every at in 0..256 { result.has(at) == (numbers[at] <= limit) }

  var found = Positions {}
  for word in 0..4 {
    found.words[word] = masks.bitmask_x64(bit => numbers[64 * word + bit] <= limit)
  }

  found
}

internal fn Positions.add(edit self, at: u8) {
  claim every other in 0..256 { @has(other) == (other == at or (old self).has(other)) }
  claim @below(256).size == (old self).below(256).size + Int(not (old self).has(at)) by {
    with_one_more(old self, self, at, 256)
  }

  @words[at / 64] = with_bit(@words[at / 64], at % 64)
}

inline fn with_bit(word: u64, bit: masks.Lane64) -> u64 {
  claim every k in 0..64 { has_bit(result, k) == (k == bit or has_bit(word, k)) }

  word | (u64(1) << bit)
}

// Those from `start` up to `end`, without `end`.
internal fn Positions.within(self, start: Int, end: Int) -> Positions {
  claim every at in 0..256 { result.has(at) == (start <= at < end and @has(at)) }

  var kept = self
  for word in 0..4 {
    kept.words[word] = bits_within(@words[word], start - 64 * word, end - 64 * word)
  }

  kept
}

inline fn bits_within(word: u64, start: Int, end: Int) -> u64 {
  claim every k in 0..64 {
    has_bit(result, k) == (start <= k < end and has_bit(word, k))
  }

  word & low_bits(end) & ~low_bits(start)
}

fn low_bits(count: Int) -> u64 {
  if count >= 64 { u64.max_value() } else { (u64(1) << max(count, 0)) - 1 }
}

internal fn Positions.size(self) -> Int {
  claim never panics
  claim result == @below(256).size

  proof {
    whole_word(self, 0)
    whole_word(self, 1)
    whole_word(self, 2)
    whole_word(self, 3)
  }

  @words.sum(bits => bits.count_ones())
}

// Takes out the least position, if there is one.
internal inline fn Positions.pop_least(edit self) -> Int? {
  claim never panics
  claim if result is some(at) {
    (old self).below(256) == [at] + @below(256)
  } else {
    (old self).below(256).size == 0
  }

  for word in 0..4 {
    bits = @words[word]
    if bits == 0 { continue }
    @words[word] = masks.clear_first_set_bit(bits)
    least = 64 * word + masks.first_set_bit(bits)
    proof without_least(old self, self, least, 256)
    return least
  }

  none
}

// Tells how many of a set's positions are less than any given one, without a loop.
pub type Ranks { pub readonly positions: Positions, before: [Int; 4] }
  claim every word in 0..4 { @before[word] == @positions.below(64 * word).size }

internal inline fn Positions.ranks(self) -> Ranks {
  claim never panics
  claim result.positions == self

  var before = [0; 4]
  for word in 1..4 {
    proof whole_word(self, word - 1)
    before[word] = before[word - 1] + @words[word - 1].count_ones()
  }

  Ranks { positions: self, before }
}

internal inline fn Ranks.of(self, at: u8) -> Int {
  claim never panics
  claim result == @positions.below(at).size

  proof part_of_word(@positions, at / 64, at % 64)
  @before[at / 64] + (@positions.words[at / 64] & low_bits(at % 64)).count_ones()
}

pub spec fn Positions.has(self, at: Int) -> Bool {
  opaque

  0 <= at < 256 and has_bit(@words[at / 64], at % 64)
}

// The positions that are less than `end`, in order.
pub spec fn Positions.below(self, end: Int) -> [Int] {
  opaque

  decreases max(end, 0)
  claim result.size <= max(end, 0)
  claim every at in result { 0 <= at < end and @has(at) }

  if end <= 0 { return [] }
  if @has(end - 1) { @below(end - 1) + [end - 1] } else { @below(end - 1) }
}

// A position's place in the list is the number of those that are less.
pub proof fn ranks_are_places(positions: Positions, end: Int) {
  decreases max(end, 0)
  claim every rank, at in positions.below(end) { positions.below(at).size == rank }
  claim every at in 0..end + 1 { positions.below(at).is_prefix_of(positions.below(end)) }
  claim every at in 0..end {
    if positions.has(at) { positions.below(end).get(positions.below(at).size) == at }
  }

  if end > 0 { ranks_are_places(positions, end - 1) }
}

proof fn without_least(all: Positions, rest: Positions, least: Int, end: Int) {
  require end <= 256, all.has(least), every at in 0..least { not all.has(at) }
  require every at in 0..256 { rest.has(at) == (at != least and all.has(at)) }
  decreases max(end, 0)
  claim if least < end {
    all.below(end) == [least] + rest.below(end)
  } else {
    all.below(end).size == 0 == rest.below(end).size
  }

  if end > 0 { without_least(all, rest, least, end - 1) }
}

proof fn one_more_bit(word: u64, bit: masks.Lane64) {
  claim (word & low_bits(bit + 1)).count_ones()
      == (word & low_bits(bit)).count_ones() + Int(has_bit(word, bit)) by {
    cases bit
  }
}

proof fn part_of_word(positions: Positions, word: Int, count: Int) {
  require 0 <= word < 4, 0 <= count <= 64
  decreases count
  claim positions.below(64 * word + count).size
    == positions.below(64 * word).size + (positions.words[word] & low_bits(count)).count_ones()

  if count > 0 {
    part_of_word(positions, word, count - 1)
    one_more_bit(positions.words[word], count - 1)
  }
}

proof fn whole_word(positions: Positions, word: Int) {
  require 0 <= word < 4
  claim positions.below(64 * word + 64).size
    == positions.below(64 * word).size + positions.words[word].count_ones()

  part_of_word(positions, word, 64)
}

proof fn with_one_more(was: Positions, now: Positions, added: u8, end: Int) {
  require end <= 256, every at in 0..256 { now.has(at) == (at == added or was.has(at)) }
  decreases max(end, 0)
  claim now.below(end).size == was.below(end).size + Int(added < end and not was.has(added))

  if end > 0 { with_one_more(was, now, added, end - 1) }
}
