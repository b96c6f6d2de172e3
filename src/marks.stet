// Records are judged a block at a time, with a bit for each, so that one operation serves them all.
import masks

pub const block_words = 8
pub const block_size = 64 * block_words

// Some of a block's records.
pub type Marks = [u64; block_words]
pub const nobody: Marks = [0; block_words]

// `offset` is a record's place in its block.
pub spec fn is_marked(records: Marks, offset: Int) -> Bool {
  0 <= offset < block_size and has_bit(records[offset / 64], offset % 64)
}

// The same, given the marks of all the blocks.
pub spec fn includes(blocks: [Marks], record: Int) -> Bool {
  0 <= record < block_size * blocks.size
    and is_marked(blocks[record / block_size], record % block_size)
}

pub proof fn nobody_is_marked(offset: Int) {
  about is_marked(nobody, offset)
  claim not is_marked(nobody, offset)
}

inline fn combine(a: Marks, b: Marks, operation: fn(u64, u64) -> u64) -> Marks {
  var combined = nobody
  for k in 0..block_words { combined[k] = operation(a[k], b[k]) }
  combined
}

pub inline fn both(a: Marks, b: Marks) -> Marks {
  claim every at: Int {
    is_marked(result, at) == (is_marked(a, at) and is_marked(b, at))
  }

  combine(a, b, (x, y) => x & y)
}

pub inline fn either(a: Marks, b: Marks) -> Marks {
  claim every at: Int {
    is_marked(result, at) == (is_marked(a, at) or is_marked(b, at))
  }

  combine(a, b, (x, y) => x | y)
}

pub inline fn only_one(a: Marks, b: Marks) -> Marks {
  claim every at: Int {
    is_marked(result, at) == (is_marked(a, at) != is_marked(b, at))
  }

  combine(a, b, (x, y) => x ^ y)
}

pub inline fn without(a: Marks, b: Marks) -> Marks {
  claim every at: Int {
    is_marked(result, at) == (is_marked(a, at) and not is_marked(b, at))
  }

  combine(a, b, (x, y) => x & ~y)
}

pub inline fn all_but(records: Marks) -> Marks {
  claim every at in 0..block_size { is_marked(result, at) != is_marked(records, at) }

  combine(records, records, (word, _) => ~word)
}

// Marks those of the block's bytes that aren't zero. The last block may be short.
pub inline fn of_nonzero(bytes: [u8]) -> Marks {
  require bytes.size <= block_size
  claim every at in 0..block_size {
    is_marked(result, at) == (at < bytes.size and bytes[at] != 0)
  }

  var records = nobody
  for done in 0..bytes.size / 64 {
    word = bytes[64 * done..][..64]
    records[done] = masks.bitmask_x64(k => word[k] != 0)
  }

  for offset in bytes.size / 64 * 64..bytes.size {
    invariant every at in 0..block_size {
      is_marked(records, at) == (at < offset and bytes[at] != 0)
    }

    if bytes[offset] != 0 { add(edit records, offset) }
  }

  records
}

// Returns a bit for each of 64 words that isn't zero. Eight at a time is what compiles well.
pub inline fn nonzero_words(word_at: fn(masks.Lane64) -> u64) -> u64 {
  var found: u64 = 0
  for eight in 0..8 {
    var words = [u64(0); 8], bits: u8 = 0
    for k in 0..8 { words[k] = word_at(8 * eight + k) }
    for k in 0..8 {
      bits |= if words[k] != 0 { u8(1) << k } else { 0 }
    }

    found |= u64(bits) << (8 * eight)
  }

  found
}

pub inline fn has_any(records: Marks) -> Bool {
  claim if not result {
    every at: Int { not is_marked(records, at) }
  }

  var any_word: u64 = 0
  for k in 0..block_words { any_word |= records[k] }
  any_word != 0
}

pub inline fn has(records: Marks, offset: Size) -> Bool {
  claim result == is_marked(records, offset)

  (records[offset / 64] >> (offset % 64)) & 1 == 1
}

pub inline fn add(edit records: Marks, offset: Size) {
  claim every at: Int {
    is_marked(records, at) == (is_marked(old records, at) or at == offset)
  }

  records[offset / 64] |= u64(1) << (offset % 64)
}

// Marks these records, given the marks of all the blocks.
pub inline fn add_listed(edit blocks: [Marks], records: [u32]) {
  for record in records { add(edit blocks[record / block_size], record % block_size) }
}

pub inline fn remove(edit records: Marks, offset: Size) {
  claim every at: Int {
    is_marked(records, at) == (is_marked(old records, at) and at != offset)
  }

  records[offset / 64] &= ~(u64(1) << (offset % 64))
}

// Returns how many records are marked, in all the blocks.
pub fn count(blocks: [Marks]) -> Int {
  claim result == marked_before(blocks, block_size * blocks.size)

  var total = 0
  for at in 0..block_words * blocks.size {
    invariant total == marked_before(blocks, 64 * at)

    word = blocks[at / block_words][at % block_words]
    prove every k in 0..64 { includes(blocks, 64 * at + k) == has_bit(word, k) }
    prove every k in 0..=64 {
      marked_before(blocks, 64 * at + k) == total + count_ones(word, k)
    }

    total += word.count_ones()
  }

  total
}

pub spec fn marked_before(blocks: [Marks], end: Int) -> Int {
  range_list(0, end).count(record => includes(blocks, record))
}

pub inline fn each(records: Marks, visit: fn(Size)) {
  for at, word in records { each_bit(word, bit => visit(64 * at + bit)) }
}

// Returns the first marked record from `start` on, or `end` if there's none before that.
pub inline fn next_marked(blocks: [Marks], start: Size, end: Size) -> Size {
  proved require start <= end
  claim start <= result <= end and (result == end or includes(blocks, result))
  claim every record in start..result { not includes(blocks, record) }

  var from = start
  while from < end {
    word = blocks[from / block_size][from / 64 % block_words]
    next = 64 * (from / 64) + first_bit_from(word, from % 64)

    if next / 64 == from / 64 { return min(next, end) }
    from = next
  }

  end
}

// Returns 64 if there's none.
inline fn first_bit_from(word: u64, start: Size) -> Int {
  proved require start < 64
  claim start <= result <= 64 and (result == 64 or has_bit(word, result))
  claim every bit in start..result { not has_bit(word, bit) }

  masks.first_set_bit(word & (u64.max_value() <<% start))
}

pub inline fn each_bit(word: u64, visit: fn(Size)) {
  var remaining = word
  while remaining != 0 {
    visit(remaining.trailing_zeros())
    remaining &= remaining - 1
  }
}

// Has a bit for each record, with no blocks. Use Marks unless speed needs this. A recheck works a
// word at a time, and its loops took about a quarter longer when they had to find each one's block.
pub type FlatMarks = List<u64>

// Some of the 64 records from `64 * at` on. A list of these can leave out the empty words, so a few
// records are much quicker to go through than as Marks.
pub data Word { at: Size, bits: u64 }

pub inline fn Word.block(self) -> Size { @at / block_words }

// `records` has the marks of the word's block.
pub inline fn add_word(edit records: Marks, word: Word) {
  records[word.at % block_words] |= word.bits
}

// Finds a bit for each byte, which is set if it's the wanted one. `merge` is given each of `words`
// that has bytes, and their bits, and returns the word's new value.
pub inline fn merge_equal(edit words: [u64], bytes: [u8], wanted: u8, merge: fn(u64, u64) -> u64) {
  whole_words = bytes.size / 64
  for at, edit word in words[..whole_words] {
    its_bytes = bytes[64 * at..][..64]
    word = merge(word, masks.bitmask_x64(k => its_bytes[k] == wanted))
  }

  if 64 * whole_words == bytes.size { return }
  var rest: u64 = 0
  for k, byte in bytes[64 * whole_words..] { rest |= u64(byte == wanted) << k }
  words[whole_words] = merge(words[whole_words], rest)
}
