// A set of numbers that says where each comes in their order. It takes two bits for each number
// that could be in it, so it stays in the cache where a table of positions wouldn't.

// Has a bit for each of 32 numbers, and the rank of the first of them that's in the set.
data Word { bits: u32, first_rank: u32 }

pub type RankedSet { words: List<Word> = [] }

pub fn RankedSet.empty() -> RankedSet { RankedSet {} }

// Takes a bit for each number from 0 up.
pub fn RankedSet.of_bits(bits: [u64]) -> RankedSet {
  var next_rank: u32 = 1
  words = List.filled_by(2 * bits.size, at => {
    word = Word { bits: u32.wrap(bits[at / 2] >> (32 * (at % 2))), first_rank: next_rank }
    next_rank += u32(word.bits.count_ones())
    word
  })

  RankedSet { words }
}

// Replaces each number with its rank, counting from 1, or with 0 if it isn't in the set.
pub simd fn RankedSet.rank_each(self, edit numbers: [u32]) {
  words = @words[..]
  for edit number in numbers {
    Word { bits, first_rank } = words[number / 32]
    bit = u32(1) << Int(number % 32)
    rank = first_rank + u32((bits & (bit - 1)).count_ones())
    number = if bits & bit == 0 { 0 } else { rank }
  }
}

test "a rank counts the members up to a number" (bits: List<u64>) {
  var ranks = List.filled_by(64 * bits.size, number => u32(number)), members = 0
  RankedSet.of_bits(bits).rank_each(edit ranks)
  for number, rank in ranks {
    is_member = (bits[number / 64] >> (number % 64)) & 1 == 1
    members += Int(is_member)
    expect rank == if is_member { members } else { 0 }
  }
}
