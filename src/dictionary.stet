// Numbers one field's answers from 1, in the order that they're first seen.
import ./codes { Code, blank }
import ./key_table

// An answer of up to this many bytes is packed into two words, with its size in the last byte.
const max_packed = 15

// `encode` reads this many bytes from where an answer starts, however short it is.
pub const read_size = 16

data Packed { low: u64, high: u64 }
const not_packed = Packed { low: 0, high: u64.max_value() }

// For each size, this has the bits that hold the answer.
const answer_bits: List<Packed> = List.filled_by(max_packed + 1, size => {
  Packed { low: low_bytes(min(size, 8)), high: low_bytes(max(size - 8, 0)) }
})

fn low_bytes(count: Int) -> u64 {
  if count == 0 { 0 } else { u64.max_value() >> (64 - 8 * count) }
}

// `answers` has each code's packed answer, and `slots` is a hash table of those codes. A free slot
// has the blank's code, so a search for the blank finds it there. Longer answers are in a Map.
pub type Dictionary { answers: List<Packed>, slots: List<Code>, long: Map<List<u8>, Code> = Map() }

pub fn Dictionary.new() -> Dictionary {
  Dictionary { answers: [Packed { low: 0, high: 0 }], slots: List.filled(64, blank) }
}

pub fn Dictionary.code_limit(self) -> u32 { u32(@answers.size) }

pub fn Dictionary.code_of(edit self, answer: [u8]) -> Code {
  if answer.size > max_packed { return @code_of_long(answer) }

  var padded = [u8(0); read_size]
  padded[..answer.size].copy_from(answer)
  @code_of_packed(pack(padded, answer.size))
}

// Fills in the code of each answer, given where it starts in the text and its size.
pub inline fn Dictionary.encode(
  edit self,
  text: [u8],
  edit found: [Code],
  cell: fn(Int) -> (Int, Int),
) {
  var at = 0
  while at < found.size {
    // This loop only reads the dictionary, so that its parts stay in registers.
    (answers, slots) = (@answers[..], @slots[..])
    while at < found.size {
      (start, size) = cell(at)
      if size > max_packed { break }
      packed = pack(text[start..start + read_size], size)
      code = slots[probe(answers, slots, packed)]
      if answers[code] != packed { break }
      found[at] = code
      at += 1
    }

    if at < found.size {
      (start, size) = cell(at)
      found[at] = @code_of(text[start..start + size])
      at += 1
    }
  }
}

// Adds the other's answers, and returns the code here for each of its codes.
pub fn Dictionary.merge(edit self, other: Dictionary) -> List<Code> {
  var new_codes =
    other.answers.map(packed => if packed == not_packed { blank } else { @code_of_packed(packed) })
  for answer, code in other.long { new_codes[code] = @code_of_long(answer) }
  new_codes
}

fn Dictionary.code_of_long(edit self, answer: [u8]) -> Code {
  code = @long.get_or_insert(answer, @code_limit())
  if code == @answers.size { @answers.push(not_packed) }
  code
}

fn Dictionary.code_of_packed(edit self, packed: Packed) -> Code {
  slot = probe(@answers, @slots, packed)
  if @answers[@slots[slot]] == packed { return @slots[slot] }

  code = @code_limit()
  @slots[slot] = code
  @answers.push(packed)
  if 4 * (@answers.size - @long.size) > @slots.size { @grow() }
  code
}

fn Dictionary.grow(edit self) {
  @slots = List.filled(2 * @slots.size, blank)
  for code, packed in @answers {
    if packed != not_packed { @slots[probe(@answers, @slots, packed)] = Code(code) }
  }
}

inline fn pack(bytes: [u8], size: Int) -> Packed {
  bits = answer_bits[size]
  Packed {
    low: bytes.load_le64(0) & bits.low,
    high: (bytes.load_le64(8) & bits.high) | (u64(size) << 56),
  }
}

// Returns the slot that holds the answer, or else the free one where it belongs.
inline fn probe(answers: [Packed], slots: [Code], packed: Packed) -> Int {
  mask = slots.size - 1
  var slot = Int(key_table.hash(packed.low +% packed.high *% 0xff51_afd7_ed55_8ccd) & u64(mask))
  while answers[slots[slot]] != packed and slots[slot] != blank { slot = (slot + 1) & mask }
  slot
}
