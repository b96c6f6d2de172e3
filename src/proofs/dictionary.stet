// Why packing and hashing never confuse two answers, or miss one.
part of dictionary

// The packed form has the answer's bytes, then zeros, and then its size.
spec fn packs(packed: Packed, text: [u8]) -> Bool {
  text.size <= max_packed
    and byte_of(packed.high, 7) == text.size
    and (every k in 0..8 { byte_of(packed.low, k) == (text.get(k) else 0) })
    and every k in 0..7 { byte_of(packed.high, k) == (text.get(8 + k) else 0) }
}

proof fn one_text_for_each(packed: Packed, a: [u8], b: [u8]) {
  claim if packs(packed, a) and packs(packed, b) { a == b }

  prove every k in 0..a.size {
    if packs(packed, a) and packs(packed, b) { a[k] == b[k] }
  } by {
    if k < 8 {
      prove a[k] == byte_of(packed.low, k)
    } else {
      prove a[k] == byte_of(packed.high, k - 8)
    }
  }
}

proof fn one_packing_for_each(text: [u8], a: Packed, b: Packed) {
  claim if packs(a, text) and packs(b, text) { a == b }

  same_bytes(a.low, b.low)
  same_bytes(a.high, b.high)
}

proof fn same_bytes(a: u64, b: u64) {
  claim if every k in 0..8 { byte_of(a, k) == byte_of(b, k) } { a == b }
}

spec fn are_distinct(answers: [Packed]) -> Bool {
  every later in 0..answers.size {
    every earlier in 0..later {
      answers[later] == not_packed or answers[earlier] != answers[later]
    }
  }
}

proof fn packed_answers_differ(answers: [Packed], texts: [List<u8>]) {
  require answers.size == texts.size
  require every code, text in texts { answers[code] == not_packed or packs(answers[code], text) }
  require every later in 0..texts.size {
    every earlier in 0..later { texts[earlier] != texts[later] }
  }

  claim are_distinct(answers)

  prove every later in 0..answers.size {
    every earlier in 0..later {
      answers[later] == not_packed or answers[earlier] != answers[later]
    }
  } by {
    one_text_for_each(answers[later], texts[earlier], texts[later])
  }
}

// The slots have each packed answer's code below `end`, and a search for one meets no free slot.
spec fn is_table(slots: [Code], answers: [Packed], end: Int) -> Bool {
  is_power_of_two(slots.size)
    and 0 < end <= answers.size
    and (every code in slots { code < end and answers[code] != not_packed })
    and (every code in 1..end {
      answers[code] == not_packed or any found in slots { found == code }
    })
    and every slot, code in slots {
      code == blank or is_reached(slots, home(answers[code], slots.size), slot)
    }
}

spec fn home(packed: Packed, size: Int) -> Int {
  opaque

  require 0 < size <= 1 << 56
  claim 0 <= result < size

  first_slot(packed, size - 1)
}

spec fn is_reached(slots: [Code], start: Int, end: Int) -> Bool {
  every slot, code in slots { code != blank or not is_between(start, slot, end) }
}

// A search from `start` passes this slot before it gets to `end`.
spec fn is_between(start: Int, slot: Int, end: Int) -> Bool {
  if start <= end { start <= slot < end } else { start <= slot or slot < end }
}

proof fn longer_list(slots: [Code], answers: [Packed], packed: Packed) {
  require is_table(slots, answers, answers.size)
  claim is_table(slots, answers + [packed], answers.size)
}

proof fn filling_keeps_table(slots: [Code], answers: [Packed], code: Int, slot: Int) {
  require is_table(slots, answers, code), code < answers.size, answers[code] != not_packed
  require 0 <= slot < slots.size, slots[slot] == blank
  require is_reached(slots, home(answers[code], slots.size), slot)
  claim if code <= u32.max_value() {
    is_table(slots.with_item_at(slot, Code(code)), answers, code + 1)
  }
}

spec fn is_power_of_two(size: Int) -> Bool { 0 < size <= 1 << 56 and size & (size - 1) == 0 }

proof fn doubling_keeps_power(size: Size) {
  require is_power_of_two(size), size <= 1 << 55
  claim is_power_of_two(2 * size)
}

proof fn next_slot_wraps(slot: Size, size: Size) {
  require is_power_of_two(size), slot < size
  claim (slot + 1) & (size - 1) == if slot + 1 == size { 0 } else { slot + 1 }
}
