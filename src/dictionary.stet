// Numbers one field's answers from 1, in the order that they're first seen.
import ./codes { Code, blank }
import ./hashing { hash }

// An answer of up to this many bytes is packed into two words, with its size in the last byte.
const max_packed = 15

// `encode` reads this many bytes from where an answer starts, however short it is.
pub const read_size = 16

pub type Packed { low: u64, high: u64 }
const not_packed = Packed { low: 0, high: u64.max_value() }

// For each size, this has the bits that hold the answer.
const answer_bits: List<Packed> = List.filled_by(max_packed + 1, size => {
  Packed { low: low_bytes(min(size, 8)), high: low_bytes(max(size - 8, 0)) }
})

fn low_bytes(count: Int) -> u64 {
  if count == 0 { 0 } else { u64.max_value() >> (64 - 8 * count) }
}

// `answers` has each code's packed answer, and `slots` is a hash table of those codes. A free slot
// has the blank's code, so a search for the blank finds it there. Longer answers are in a Map.
pub type Dictionary { answers: List<Packed>, slots: List<Code>, long: Map<List<u8>, Code> = Map() }

pub fn Dictionary.new() -> Dictionary {
  Dictionary { answers: [Packed { low: 0, high: 0 }], slots: List.filled(64, blank) }
}

pub fn Dictionary.code_limit(self) -> u32 { u32(@answers.size) }

pub fn Dictionary.code_of(edit self, answer: [u8]) -> Code {
  if answer.size > max_packed { return @code_of_long(answer) }

  var padded = [u8(0); read_size]
  padded[..answer.size].copy_from(answer)
  @code_of_packed(pack(padded, answer.size))
}

// Where one field's answers are in a text. `starts` says where each cell starts, and the field has
// every `stride`th cell from the first one on. The last `separator_size` bytes aren't the answer's.
pub data Cells { text: [u8], starts: [u32], stride: u32, separator_size: u8 }

// Fills in each answer's code. Each of the two loops is short enough to keep its values in
// registers.
pub fn Dictionary.encode(edit self, cells: Cells, edit found: [Code], edit scratch: List<Packed>) {
  scratch.grow_to(found.size, not_packed)
  edit packed = scratch[..found.size]
  pack_all(cells, edit packed)

  var at = 0
  loop {
    at += find_known(@answers, @slots, packed[at..], edit found[at..])
    if at == found.size { return }

    bounds = cells.starts[at * cells.stride..]
    found[at] = @code_of(cells.text[bounds[0]..bounds[1] - cells.separator_size])
    at += 1
  }
}

simd fn pack_all(cells: Cells, edit packed: [Packed]) {
  Cells { text, starts, stride, separator_size } = cells
  var cell: Size = 0
  for edit answer in packed {
    (end, start) = (Int(starts[cell + 1]) - separator_size, Int(starts[cell]))
    size = end - start
    answer = if 0 <= size <= max_packed {
      pack(text[start..start + read_size], size)
    } else {
      not_packed
    }

    cell += stride
  }
}

// Stops at the first answer that's new or long, and returns how many codes it filled in.
simd fn find_known(answers: [Packed], slots: [Code], packed: [Packed], edit found: [Code]) -> Int {
  require found.size == packed.size, slots.size > 0

  mask = slots.size - 1
  for at, answer in packed {
    var slot = first_slot(answer, mask)
    loop {
      code = slots[slot]
      found[at] = code
      if answers[code] == answer { break }
      if code == blank { return at }
      slot = (slot + 1) & mask
    }
  }

  packed.size
}

// Adds the other's answers, and returns the code here for each of its codes.
pub fn Dictionary.merge(edit self, other: Dictionary) -> List<Code> {
  var new_codes =
    other.answers.map(packed => if packed == not_packed { blank } else { @code_of_packed(packed) })
  for answer, code in other.long { new_codes[code] = @code_of_long(answer) }
  new_codes
}

fn Dictionary.code_of_long(edit self, answer: [u8]) -> Code {
  code = @long.get_or_insert(answer, @code_limit())
  if code == @answers.size { @answers.push(not_packed) }
  code
}

fn Dictionary.code_of_packed(edit self, packed: Packed) -> Code {
  slot = probe(@answers, @slots, packed)
  if @answers[@slots[slot]] == packed { return @slots[slot] }

  code = @code_limit()
  @slots[slot] = code
  @answers.push(packed)
  if 4 * (@answers.size - @long.size) > @slots.size { @grow() }
  code
}

fn Dictionary.grow(edit self) {
  @slots = List.filled(2 * @slots.size, blank)
  for code, packed in @answers {
    if packed != not_packed { @slots[probe(@answers, @slots, packed)] = Code(code) }
  }
}

inline fn pack(bytes: [u8], size: Int) -> Packed {
  bits = answer_bits[size]
  Packed {
    low: bytes.load_le64(0) & bits.low,
    high: (bytes.load_le64(8) & bits.high) | (u64(size) << 56),
  }
}

inline fn first_slot(packed: Packed, mask: Int) -> Int {
  Int(hash(packed.low ^ (packed.high *% 0xff51_afd7_ed55_8ccd)) & u64(mask))
}

// Returns the slot that holds the answer, or else the free one where it belongs.
inline fn probe(answers: [Packed], slots: [Code], packed: Packed) -> Int {
  mask = slots.size - 1
  var slot = first_slot(packed, mask)
  while answers[slots[slot]] != packed and slots[slot] != blank { slot = (slot + 1) & mask }
  slot
}
