// Numbers one field's answers from 1, in the order that they're first seen.
part proofs/dictionary

import ./codes { Code, Codes, blank }
import ./hashing { hash }

// An answer of up to this many bytes is packed into two words, with its size in the last byte.
const max_packed = 15

// `encode` reads this many bytes from where an answer starts, however short it is.
pub const read_size = 16

pub type Packed { low: u64, high: u64 }
const not_packed = Packed { low: 0, high: u64.max_value() }

// For each size, this has the bits that hold the answer.
const answer_bits: List<Packed> = List.filled_by(max_packed + 1, size => {
  Packed { low: low_bytes(min(size, 8)), high: low_bytes(max(size - 8, 0)) }
})

fn low_bytes(count: Int) -> u64 {
  if count == 0 { 0 } else { u64.max_value() >> (64 - 8 * count) }
}

// `answers` has each code's packed answer, and `slots` is a hash table of those codes. A free slot
// has the blank's code, so a search for the blank finds it there. Longer answers are in a Map.
pub type Dictionary {
  answers: List<Packed>,
  slots: List<Code>,
  long: Map<List<u8>, Code> = Map(),
  pub readonly texts: ProofOnly<List<List<u8>>>,
}
  // Each code stands for a different answer, and the blank's is empty.
  claim @texts.size > 0 and @texts[blank].size == 0
  claim every later in 0..@texts.size {
    every earlier in 0..later { @texts[earlier] != @texts[later] }
  }

  // The real fields agree with `texts`.
  claim @answers.size == @texts.size and every code, text in @texts {
    if text.size <= max_packed {
      packs(@answers[code], text)
    } else {
      @answers[code] == not_packed and @long.get(text) is some(found) and found == code
    }
  }

  claim every text, code in @long {
    text.size > max_packed and code < @texts.size and @texts[code] == text
  }
  claim is_table(@slots, @answers, @answers.size)

pub spec fn Dictionary.gives(self, code: Int, answer: [u8]) -> Bool {
  0 <= code < @texts.size and @texts[code] == answer
}

// No code has changed its meaning.
pub spec fn Dictionary.extends(self, earlier: Dictionary) -> Bool {
  earlier.texts.size <= @texts.size and every code, text in earlier.texts { @texts[code] == text }
}

pub fn Dictionary.new() -> Dictionary {
  Dictionary {
    answers: [Packed { low: 0, high: 0 }],
    slots: List.filled(64, blank),
    texts: proof_only([[]]),
  }
}

pub fn Dictionary.code_limit(self) -> u32 { u32(@answers.size) }

pub fn Dictionary.code_of(edit self, answer: [u8]) -> Code {
  claim @gives(result, answer) and @extends(old self)

  if answer.size > max_packed { return @code_of_long(answer) }
  @code_of_packed(pack_alone(answer), proof_only(answer))
}

// Says whether any answer matches, counting the blank's empty one.
pub fn Dictionary.any(self, matches: pure fn([u8]) -> Bool) -> Bool {
  claim result == any text in @texts { matches(text) }

  @answers.any(packed => packed != not_packed and is_match(packed, matches))
    or @long.any((answer, _) => matches(answer))
}

inline fn is_match(packed: Packed, matches: pure fn([u8]) -> Bool) -> Bool {
  claim every text: List<u8> {
    if packs(packed, text) { result == matches(text) }
  }

  var bytes = [u8(0); read_size]
  bytes[..8].copy_from(packed.low.le_bytes())
  bytes[8..].copy_from(packed.high.le_bytes())
  matches(bytes[..bytes[max_packed]])
}

// Where one field's answers are in a text. `starts` says where each cell starts, and the field has
// every `stride`th cell from the first one on. The last `separator_size` bytes aren't the answer's.
pub data Cells { text: [u8], starts: [u32], stride: u32, separator_size: u8 }

pub spec fn Cells.answer(self, record: Int) -> [u8] {
  start = @starts.get(record * @stride) else return []
  end = @starts.get(record * @stride + 1) else return []
  if start <= end - @separator_size <= @text.size {
    @text[start..end - @separator_size]
  } else {
    []
  }
}

// Fills in each answer's code. Each of the two loops is short enough to keep its values in
// registers.
pub fn Dictionary.encode(edit self, cells: Cells, edit found: [Code], edit scratch: List<Packed>) {
  claim @extends(old self) and every record, code in found { @gives(code, cells.answer(record)) }

  scratch.grow_to(found.size, not_packed)
  edit packed = scratch[..found.size]
  pack_all(cells, edit packed)

  var at = 0
  loop {
    spec from = at
    at += find_known(@answers, @slots, packed[at..], edit found[at..])
    prove every record in from..at { @gives(found[record], cells.answer(record)) }

    if at == found.size { return }

    bounds = cells.starts[at * cells.stride..]
    found[at] = @code_of(cells.text[bounds[0]..bounds[1] - cells.separator_size])
    at += 1
  }
}

simd fn pack_all(cells: Cells, edit packed: [Packed]) {
  claim every record, answer in packed {
    answer == not_packed or packs(answer, cells.answer(record))
  }

  Cells { text, starts, stride, separator_size } = cells
  var cell: Size = 0
  for at, edit answer in packed {
    invariant cell == at * stride

    (end, start) = (Int(starts[cell + 1]) - separator_size, Int(starts[cell]))
    size = end - start
    answer = if 0 <= size <= max_packed {
      pack(text[start..start + read_size], size)
    } else {
      not_packed
    }

    cell += stride
  }
}

// Stops at the first answer that's new or long, and returns how many codes it filled in.
simd fn find_known(answers: [Packed], slots: [Code], packed: [Packed], edit found: [Code]) -> Int {
  require found.size == packed.size, slots.size > 0
  proved require every code in slots { code < answers.size and answers[code] != not_packed }
  claim 0 <= result <= packed.size and are_found(answers, packed, found, result)

  mask = slots.size - 1
  for at, answer in packed {
    var slot = first_slot(answer, mask)
    loop {
      invariant are_found(answers, packed, found, at)

      code = slots[slot]
      found[at] = code
      if answers[code] == answer { break }
      if code == blank { return at }
      slot = (slot + 1) & mask
    }
  }

  packed.size
}

spec fn are_found(answers: [Packed], packed: [Packed], found: [Code], end: Int) -> Bool {
  end <= min(packed.size, found.size) and every at in 0..end {
    found[at] < answers.size and answers[found[at]] == packed[at] and packed[at] != not_packed
  }
}

pub spec fn Dictionary.translates(self, other: Dictionary, new_codes: [Code]) -> Bool {
  new_codes.size == other.texts.size
    and every code, text in other.texts { @gives(new_codes[code], text) }
}

// Adds the other's answers, and returns the code here for each of its codes.
pub fn Dictionary.merge(edit self, other: Dictionary) -> List<Code> {
  claim @extends(old self) and @translates(other, result)

  var new_codes = List.filled(other.answers.size, blank)
  for done, packed in other.answers {
    invariant @extends(old self) and new_codes.size == other.texts.size
    invariant every code in 0..done {
      other.texts[code].size > max_packed or @gives(new_codes[code], other.texts[code])
    }

    if packed != not_packed {
      new_codes[done] = @code_of_packed(packed, proof_only(other.texts[done]))
    }
  }

  for answer, at in other.long {
    invariant @extends(old self) and new_codes.size == other.texts.size
    invariant every code, text in other.texts { _rest.has(text) or @gives(new_codes[code], text) }

    new_codes[at] = @code_of_long(answer)
  }

  new_codes
}

fn Dictionary.code_of_long(edit self, answer: [u8]) -> Code {
  proved require answer.size > max_packed
  claim @gives(result, answer) and @extends(old self)

  code = @long.get_or_insert(answer, @code_limit())
  if code == @answers.size {
    @answers.push(not_packed)
    @texts = proof_only(@texts + [answer])
  }

  code
}

fn Dictionary.code_of_packed(edit self, packed: Packed, text: ProofOnly<List<u8>>) -> Code {
  proved require packs(packed, text)
  claim @gives(result, text) and @extends(old self)

  prove every code, known in @texts { (@answers[code] == packed) == (known == text) } by {
    one_packing_for_each(text, @answers[code], packed)
  }

  slot = probe(@answers, @slots, packed, proof_only(@answers.size))
  if @answers[@slots[slot]] == packed { return @slots[slot] }

  code = @code_limit()
  @answers.push(packed)
  @slots[slot] = code
  @texts = proof_only(@texts + [text])
  if 4 * (@answers.size - @long.size) > @slots.size {
    @slots = doubled_table(@answers, @slots.size)
  }

  code
}

fn doubled_table(answers: [Packed], size: Size) -> List<Code> {
  proved require is_power_of_two(size) and answers.size > 0 and answers[blank] != not_packed
  proved require are_distinct(answers)
  claim is_table(result, answers, answers.size)

  var slots = List.filled(2 * size, blank)
  for code in 1..answers.size {
    if answers[code] != not_packed {
      slot = probe(answers, slots, answers[code], proof_only(code))
      slots[slot] = Code(code)
    }
  }

  slots
}

// Packs an answer that has no bytes after it to read.
inline fn pack_alone(answer: [u8]) -> Packed {
  proved require answer.size <= max_packed
  claim packs(result, answer)

  var padded = [u8(0); read_size]
  padded[..answer.size].copy_from(answer)
  pack(padded, answer.size)
}

inline fn pack(bytes: [u8], size: Int) -> Packed {
  proved require 0 <= size <= max_packed and bytes.size == read_size
  claim packs(result, bytes[..size])

  masked(bytes.load_le64(0), bytes.load_le64(8), size)
}

inline fn masked(low: u64, high: u64, size: Int) -> Packed {
  proved require 0 <= size <= max_packed
  claim byte_of(result.high, 7) == size
  claim every k in 0..8 {
    byte_of(result.low, k) == if k < size { byte_of(low, k) } else { 0 }
  }

  claim every k in 0..7 {
    byte_of(result.high, k) == if 8 + k < size { byte_of(high, k) } else { 0 }
  }

  bits = answer_bits[size]
  Packed { low: low & bits.low, high: (high & bits.high) | (u64(size) << 56) }
}

inline fn first_slot(packed: Packed, mask: Int) -> Int {
  require mask >= 0
  claim never panics

  Int(hash(packed.low ^ (packed.high *% 0xff51_afd7_ed55_8ccd)) & u64(mask))
}

// Returns the slot that holds the answer, or else the free one where it belongs.
inline fn probe(answers: [Packed], slots: [Code], packed: Packed, end: ProofOnly<Int>) -> Int {
  proved require is_table(slots, answers, end) and packed != not_packed
  claim 0 <= result < slots.size
  claim answers[slots[result]] == packed
    or (slots[result] == blank
      and is_reached(slots, home(packed, slots.size), result)
      and every code in 0..end { answers[code] != packed })

  mask = slots.size - 1
  var slot = first_slot(packed, mask)
  while answers[slots[slot]] != packed and slots[slot] != blank {
    invariant 0 <= slot < slots.size and every passed in 0..slots.size {
      if is_between(home(packed, slots.size), passed, slot) {
        slots[passed] != blank and answers[slots[passed]] != packed
      }
    }

    proof next_slot_wraps(slot, slots.size)
    slot = (slot + 1) & mask
  }

  slot
}

// Some records' codes in one field, and for proofs, the answers that were in their cells.
pub data Coded { codes: Codes, cells: ProofOnly<List<List<u8>>> }

pub spec fn Dictionary.explains(self, found: Coded) -> Bool {
  found.codes.size() == found.cells.size
    and every record, answer in found.cells { @gives(found.codes.code(record), answer) }
}

pub spec fn Dictionary.gives_all(self, found: [Code], cells: [List<u8>]) -> Bool {
  found.size == cells.size and every record, code in found { @gives(code, cells[record]) }
}

pub fn Dictionary.coded(self, found: [Code], cells: ProofOnly<List<List<u8>>>) -> Coded {
  proved require @gives_all(found, cells)
  claim @explains(result) and result.cells == cells

  Coded { codes: Codes.of(found, @code_limit()), cells }
}
