// A set of numbers that says where each comes in their order. It takes two bits for each number
// that could be in it, so it stays in the cache where a table of positions wouldn't.

// Has a bit for each of 32 numbers, and the rank of the first of them that's in the set.
data Word { bits: u32, first_rank: u32 }

pub type RankedSet { words: List<Word> = [] }
  claim are_ranked(@words)

// A word's ranks all come after those of the words before it.
spec fn are_ranked(words: [Word]) -> Bool {
  every later, word in words {
    word.first_rank > 0
      and every earlier in 0..later { rank_after(words[earlier]) <= word.first_rank }
  }
}

spec fn rank_after(word: Word) -> Int { word.first_rank + count_ones(word.bits, 32) }

// A number's rank, counting from 1, or 0 if it isn't in the set.
pub spec fn RankedSet.rank(self, number: Int) -> Int {
  word = @words.get(number / 32) else return 0
  if number >= 0 and has_bit(word.bits, number % 32) {
    word.first_rank + count_ones(word.bits, number % 32)
  } else {
    0
  }
}

pub proof fn ranks_differ(set: RankedSet, a: Int, b: Int) {
  require set.rank(a) == set.rank(b), set.rank(a) != 0
  claim a == b

  (first, second) = (set.words[a / 32].bits, set.words[b / 32].bits)
  counts_rise(first, a % 32, 32)
  counts_rise(second, b % 32, 32)
  if a < b { counts_rise(first, a % 32, b % 32) }
  if b < a { counts_rise(first, b % 32, a % 32) }
}

proof fn counts_rise(bits: u32, place: Int, end: Int) {
  require 0 <= place < end <= 32, has_bit(bits, place)
  decreases end
  claim count_ones(bits, place) < count_ones(bits, end)

  if place + 1 < end { counts_rise(bits, place, end - 1) }
}

pub fn RankedSet.empty() -> RankedSet { RankedSet {} }

// Takes a bit for each number from 0 up.
pub fn RankedSet.of_bits(bits: [u64]) -> RankedSet {
  var next_rank: u32 = 1, words = List<Word>()
  words.reserve_exact(2 * bits.size)
  for at in 0..2 * bits.size {
    invariant next_rank > 0
      and are_ranked(words)
      and every word in words { rank_after(word) <= next_rank }

    word = Word { bits: u32.wrap(bits[at / 2] >> (32 * (at % 2))), first_rank: next_rank }
    words.push(word)
    next_rank += u32(word.bits.count_ones())
  }

  RankedSet { words }
}

// Replaces each number with its rank.
pub simd fn RankedSet.rank_each(self, edit numbers: [u32]) {
  claim every at, rank in numbers { rank == @rank((old numbers)[at]) }

  words = @words[..]
  for edit number in numbers { number = rank_in(words[number / 32], Int(number % 32)) }
}

inline fn rank_in(word: Word, place: Int) -> u32 {
  proved require 0 <= place < 32
  claim result
    == if has_bit(word.bits, place) { word.first_rank + count_ones(word.bits, place) } else { 0 }

  bit = u32(1) << place
  proof counts_low_bits(word.bits, place, 32)
  rank = word.first_rank + u32((word.bits & (bit - 1)).count_ones())
  if word.bits & bit == 0 { 0 } else { rank }
}

proof fn counts_low_bits(bits: u32, place: Int, end: Int) {
  require 0 <= place < 32, 0 <= end <= 32
  decreases end
  claim count_ones(bits & u32((1 << place) - 1), end) == count_ones(bits, min(place, end))

  if end > 0 { counts_low_bits(bits, place, end - 1) }
}

test "a rank counts the members up to a number" (bits: List<u64>) {
  var ranks = List.filled_by(64 * bits.size, number => u32(number)), members = 0
  RankedSet.of_bits(bits).rank_each(edit ranks)
  for number, rank in ranks {
    is_member = (bits[number / 64] >> (number % 64)) & 1 == 1
    members += Int(is_member)
    expect rank == if is_member { members } else { 0 }
  }
}
