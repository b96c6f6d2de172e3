// A bit for each answer of some small fields, so that a record's answers in all of them are counted
// by one vector addition.
import masks
import ./codes { Codes, blank }
import ./marks { block_size }

pub const bit_count = 64

// Each count takes a byte.
pub const max_count = 255

// This field's codes from 1 up have the bits from `first_bit` up.
pub data Member { field: Size, first_bit: Size }

// There's a word for each record.
pub data Indicators { members: List<Member>, words: List<u64> }

pub spec fn Indicators.describe(self, fields: [read Codes]) -> Bool {
  every member in @members {
    member.field < fields.size and has_bits_for(@words, fields[member.field], member.first_bit)
  }
}

pub spec fn has_bits_for(words: [u64], field: Codes, first_bit: Int) -> Bool {
  words.size == field.size()
    and first_bit + field.limit - 1 <= bit_count
    and every record, word in words {
      every bit in first_bit..first_bit + field.limit - 1 {
        has_bit(word, bit) == (field.code(record) == bit - first_bit + 1)
      }
    }
}

// The chosen fields' answers have to fit in a word.
pub fn Indicators.of(fields: [read Codes], chosen: [Size]) -> Indicators {
  claim result.describe(fields)

  var words = List.filled(fields[0].size(), u64(0)), members = List<Member>(), used: Size = 0
  for field in chosen {
    invariant every member in members {
      member.field < fields.size
        and has_bits_for(words, fields[member.field], member.first_bit)
        and member.first_bit + fields[member.field].limit - 1 <= used
    }

    invariant every word in words {
      every bit in used..bit_count { not has_bit(word, bit) }
    }

    add_field(edit words, fields[field], used)
    members.push(Member { field, first_bit: used })
    used += fields[field].limit - 1
  }

  Indicators { members, words }
}

fn add_field(edit words: [u64], field: Codes, first_bit: Size) {
  require words.size == field.size(), field.fit_in_bytes(), first_bit + field.limit - 1 <= bit_count
  claim every record, word in words {
    every bit in 0..bit_count {
      has_bit(word, bit)
        == (has_bit((old words)[record], bit)
          or (bit >= first_bit and field.code(record) == bit - first_bit + 1))
    }
  }

  bytes = field.low_bytes()
  words.parallel_chunks(
    1 << 15,
    (start, edit part) => set_bits(edit part, bytes[start..], first_bit),
  )
  prove every record, word in words {
    word == with_bit((old words)[record], first_bit, bytes[record])
  }
}

simd fn set_bits(edit words: [u64], bytes: [u8], first_bit: Size) {
  claim every at, word in words { word == with_bit((old words)[at], first_bit, bytes[at]) }

  for at, code in bytes[..words.size] { words[at] = with_bit(words[at], first_bit, code) }
}

inline fn with_bit(word: u64, first_bit: Size, code: u8) -> u64 {
  claim if first_bit + code <= bit_count {
    every bit in 0..bit_count {
      has_bit(result, bit)
        == (has_bit(word, bit) or (code != blank and bit == first_bit + code - 1))
    }
  }

  word | if code == blank { 0 } else { u64(1) << ((first_bit + code - 1) % bit_count) }
}

// Says whether each bit that's set in a group of records is set in at least `min_count` of them. A
// record's group is its code, which is below `used`. The blank ones aren't judged.
pub simd fn Indicators.are_common(self, groups: Codes, used: Size, min_count: u8) -> Bool {
  require groups.size() == @words.size
  claim if result {
    every record, word in @words {
      every bit in 0..bit_count {
        if groups.code(record) != blank and has_bit(word, bit) {
          tally(groups, @words, @words.size, groups.code(record), bit) >= min_count
        }
      }
    }
  }

  // `common` has the bits whose count is high enough. Most records have no others, and are skipped.
  var counts = List.filled(used, [u8(0); bit_count]), common = List.filled(used, u64(0))
  var buffer = [blank; block_size]
  common[blank] = u64.max_value()
  for block in 0..groups.size().ceil_div(block_size) {
    invariant counts.size == used and marks_common(common, counts, min_count)
    invariant are_counted(counts, groups, @words, min(block_size * block, groups.size()), min_count)

    start = block_size * block
    edit found = buffer[..min(block_size, groups.size() - start)]
    groups.load(start, edit found)
    words = @words[start..][..found.size]
    for at, group in found {
      invariant counts.size == used and marks_common(common, counts, min_count)
      invariant are_counted(counts, groups, @words, start + at, min_count)

      if not has_only(words[at], common[group]) {
        common[group] = add_bits(edit counts[group], words[at], min_count)
      }
    }
  }

  for group in 1..used {
    invariant every done in 1..group {
      every count in counts[done] { count == 0 or count >= min_count }
    }

    if has_rare(counts[group], min_count) { return false }
  }

  prove every record, word in @words {
    every bit in 0..bit_count {
      if has_bit(word, bit) {
        tally(groups, @words, @words.size, groups.code(record), bit) > 0
      }
    }
  }

  true
}

// How many of the records before `end` are in this group and have this bit.
pub spec fn tally(groups: Codes, words: [u64], end: Int, group: Int, bit: Int) -> Int {
  range_list(0, end)
    .count(record => groups.code(record) == group and has_bit(words.get(record) else 0, bit))
}

// Each count is exact, up to the cap.
spec fn are_counted(
  counts: [[u8; bit_count]],
  groups: Codes,
  words: [u64],
  end: Int,
  cap: Int,
) -> Bool {
  (every record in 0..end { groups.code(record) < counts.size }) and every group in 1..counts.size {
    every bit in 0..bit_count {
      counts[group][bit] == min(tally(groups, words, end, group, bit), cap)
    }
  }
}

spec fn marks_common(common: [u64], counts: [[u8; bit_count]], cap: Int) -> Bool {
  common.size == counts.size and every group in 1..counts.size {
    every bit in 0..bit_count {
      if has_bit(common[group], bit) { counts[group][bit] == cap }
    }
  }
}

inline fn has_only(word: u64, allowed: u64) -> Bool {
  claim if result {
    every bit in 0..bit_count { has_bit(allowed, bit) or not has_bit(word, bit) }
  }

  word & ~allowed == 0
}

// Returns the bits whose count has reached the cap.
inline fn add_bits(edit counts: [u8; bit_count], word: u64, cap: u8) -> u64 {
  claim every bit in 0..bit_count {
    counts[bit] == min((old counts)[bit] + Int(has_bit(word, bit)), cap)
      and has_bit(result, bit) == (counts[bit] == cap)
  }

  bytes = word.le_bytes()
  for bit in 0..bit_count {
    counts[bit] = min(counts[bit].saturating_add(bit_of(bytes, bit)), cap)
  }

  masks.bitmask_x64(bit => counts[bit] == cap)
}

inline fn bit_of(bytes: [u8; 8], bit: masks.Lane64) -> u8 {
  claim every word: u64 {
    if bytes == word.le_bytes() { result == Int(has_bit(word, bit)) }
  }

  min(bytes[bit / 8] & (u8(1) << (bit % 8)), 1)
}

inline fn has_rare(counts: [u8; bit_count], min_count: u8) -> Bool {
  claim result or every count in counts { count == 0 or count >= min_count }

  rare = masks.bitmask_x64(bit => (counts[bit] != 0) & (counts[bit] < min_count))
  rare != 0
}
