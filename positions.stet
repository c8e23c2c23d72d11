// A set of positions in a leaf, with a bit for each.

import masks

pub type Positions { words: [u64; 4] = [0; 4] }

pub fn Positions.new() -> Positions { Positions {} }

// The positions whose numbers are no greater than the limit.
pub simd fn at_most(numbers: [u8; 256], limit: u8) -> Positions {
  var found = Positions {}
  for word in 0..4 {
    found.words[word] = masks.bitmask_x64(bit => numbers[64 * word + bit] <= limit)
  }

  found
}

pub fn Positions.add(edit self, at: u8) { @words[at / 64] |= u64(1) << (at % 64) }

// Those from `start` up to `end`, without `end`.
pub fn Positions.within(self, start: Int, end: Int) -> Positions {
  var kept = self
  for word in 0..4 {
    kept.words[word] &= low_bits(end - 64 * word) & ~low_bits(start - 64 * word)
  }

  kept
}

fn low_bits(count: Int) -> u64 {
  if count >= 64 { u64.max_value() } else { (u64(1) << max(count, 0)) - 1 }
}

pub fn Positions.size(self) -> Int { @words.sum(bits => bits.count_ones()) }

// Visits them in ascending order.
pub fn Positions.each(self, visit: fn(Int)) {
  for word in 0..4 {
    var bits = @words[word]
    while bits != 0 {
      visit(64 * word + masks.first_set_bit(bits))
      bits = masks.clear_first_set_bit(bits)
    }
  }
}

// Tells how many of a set's positions are less than any given one, without a loop.
pub type Ranks { words: [u64; 4], before: [Int; 4] }

pub inline fn Positions.ranks(self) -> Ranks {
  var before = [0; 4]
  for word in 1..4 {
    before[word] = before[word - 1] + @words[word - 1].count_ones()
  }

  Ranks { words: @words, before }
}

pub inline fn Ranks.of(self, at: u8) -> Int {
  @before[at / 64] + (@words[at / 64] & ((u64(1) << (at % 64)) - 1)).count_ones()
}
