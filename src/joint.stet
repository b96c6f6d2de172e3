// Treats two fields as one, whose answer is the pair of theirs. It's blank if either of those is.
import ./codes { Code, Codes, blank }
import ./hashing { hash }
import ./key_table { pack }
import ./marks { block_size }

// Only the codes below `used` occur.
pub data Joint { codes: Codes, used: Size }

// A record has a code if it answers both fields, and shares it only with those that answer alike.
pub spec fn joins(joint: Codes, first: Codes, second: Codes) -> Bool {
  joint.size() == first.size() and every record in 0..first.size() {
    (joint.code(record) == blank) == (first.code(record) == blank or second.code(record) == blank)
      and every other in 0..first.size() {
        if joint.code(record) != blank and joint.code(other) == joint.code(record) {
          first.code(other) == first.code(record) and second.code(other) == second.code(record)
        }
      }
  }
}

// A pair's key is its code if there are at most `direct_limit` keys. Otherwise the pairs that occur
// are numbered, and the result is none if there are more than `most`.
pub fn Joint.of(first: Codes, second: Codes, direct_limit: u32, most: u32) -> Joint? {
  require first.size() == second.size()
  claim if result is some(joint) { joins(joint.codes, first, second) }

  proof keys_tell_pairs_apart(first, second)
  key_limit = u64(first.limit) * second.limit
  if key_limit <= direct_limit {
    return Joint { codes: by_key(first, second, u32(key_limit)), used: Size(key_limit) }
  }

  (codes, keys) = try by_number(first, second, most)
  Joint { codes, used: keys.size }
}

// Says whether each pair that occurs does so at least `min_count` times.
pub simd fn Joint.is_common(self, min_count: Int) -> Bool {
  require min_count > 0
  claim if result { has_no_rare_code(@codes, min_count) }

  // Counts stop at the minimum, so that records with a common pair don't wait for each other.
  var counts = List.filled(@used, u32(0)), buffer = [blank; block_size]
  cap = u32(min(min_count, u32.max_value()))
  counts[blank] = cap
  for block in 0..@codes.size().ceil_div(block_size) {
    invariant are_counted(counts, @codes, min(block_size * block, @codes.size()), cap)

    start = block_size * block
    edit found = buffer[..min(block_size, @codes.size() - start)]
    @codes.load(start, edit found)
    for at, code in found {
      invariant are_counted(counts, @codes, start + at, cap)

      if counts[code] < cap { counts[code] += 1 }
    }
  }

  counts[1..].all(count => count == 0 or count >= min_count)
}

pub spec fn has_no_rare_code(field: Codes, min_count: Int) -> Bool {
  every record in 0..field.size() {
    field.code(record) == blank or field.count_of(field.code(record)) >= min_count
  }
}

spec fn are_counted(counts: [u32], field: Codes, end: Int, cap: Int) -> Bool {
  (every record in 0..end { field.code(record) < counts.size })
    and every code in 1..counts.size { counts[code] == min(field.count_before(end, code), cap) }
}

spec fn key_of(first: Codes, second: Codes, record: Int) -> Int {
  opaque

  pair_key(first.code(record), second.code(record), second.limit)
}

spec fn pair_key(first: Int, second: Int, second_limit: Int) -> Int {
  if first == blank or second == blank { 0 } else { first * second_limit + second }
}

proof fn keys_tell_pairs_apart(first: Codes, second: Codes) {
  claim every record: Int {
    (key_of(first, second, record) == 0)
      == (first.code(record) == blank or second.code(record) == blank)
  }

  claim every record: Int {
    every other: Int {
      if key_of(first, second, record) != 0
          and key_of(first, second, other) == key_of(first, second, record) {
        first.code(other) == first.code(record) and second.code(other) == second.code(record)
      }
    }
  }
}

simd fn by_key(first: Codes, second: Codes, key_limit: u32) -> Codes {
  proved require first.size() == second.size() and key_limit == first.limit * second.limit
  claim result.size() == first.size()
  claim every record in 0..first.size() { result.code(record) == key_of(first, second, record) }

  var joint = Codes.all_blank(first.size(), key_limit)
  var firsts = [blank; block_size], seconds = [blank; block_size], keys = [blank; block_size]
  for block in 0..first.size().ceil_div(block_size) {
    invariant every record in 0..min(block_size * block, first.size()) {
      joint.code(record) == key_of(first, second, record)
    }

    start = block_size * block
    size = min(block_size, first.size() - start)
    first.load(start, edit firsts[..size])
    second.load(start, edit seconds[..size])
    for at in 0..size {
      keys[at] = small_key(firsts[at], seconds[at], first.limit, second.limit)
    }

    joint.store(start, keys[..size])
  }

  joint
}

// Nothing wraps, but a guard would stop the loop from using vectors.
inline fn small_key(first: Code, second: Code, _first_limit: u32, second_limit: u32) -> Code {
  proved require first < _first_limit and second < second_limit
  proved require _first_limit * second_limit <= u32.max_value()
  claim result == pair_key(first, second, second_limit) and result < _first_limit * second_limit

  if min(first, second) == blank { blank } else { first *% second_limit +% second }
}

// Also returns each code's key. `slots` is a hash table of the codes, in which blank is free.
simd fn by_number(first: Codes, second: Codes, most: u32) -> (Codes, List<u64>)? {
  proved require first.size() == second.size()
  claim if result is some((joint, keys)) {
    joint.size() == first.size() and every record in 0..first.size() {
      is_number_of(joint.code(record), key_of(first, second, record), keys)
    }
  }

  var joint = Codes.all_blank(first.size(), most + 1), keys: List<u64> = [0]
  var slots = List.filled(2 << (Int(most) + block_size).bit_width(), blank)
  var firsts = [blank; block_size], seconds = [blank; block_size], found = [blank; block_size]
  for block in 0..first.size().ceil_div(block_size) {
    invariant every record in 0..min(block_size * block, first.size()) {
      is_number_of(joint.code(record), key_of(first, second, record), keys)
    }

    start = block_size * block
    size = min(block_size, first.size() - start)
    first.load(start, edit firsts[..size])
    second.load(start, edit seconds[..size])
    for at in 0..size {
      invariant every done in 0..at {
        is_number_of(found[done], key_of(first, second, start + done), keys)
      }

      key = if min(firsts[at], seconds[at]) == blank {
        0
      } else {
        pack(firsts[at], seconds[at], second.limit)
      }

      found[at] = number_of(key, edit keys, edit slots)
    }

    if keys.size > joint.limit { return none }
    joint.store(start, found[..size])
  }

  (joint, keys)
}

spec fn is_number_of(code: Int, key: Int, keys: [u64]) -> Bool {
  0 <= code < keys.size and keys[code] == key and (code == blank) == (key == 0)
}

inline fn number_of(key: u64, edit keys: List<u64>, edit slots: [Code]) -> Code {
  proved require keys.size > 0 and keys[blank] == 0
  claim (old keys).is_prefix_of(keys) and is_number_of(result, key, keys)

  mask = slots.size - 1
  var slot = Int(hash(key) & u64(mask))
  loop {
    code = if key == 0 { blank } else { slots[slot] }
    if keys[code] == key { return code }
    if code == blank { break }
    slot = (slot + 1) & mask
  }

  slots[slot] = Code(keys.size)
  keys.push(key)
  slots[slot]
}
