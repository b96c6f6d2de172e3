// Why the audit's checks add up to rule 1.
part of audit

// `has_none_rare_in`, in terms of codes.
spec fn is_common(a: Codes, b: Codes, c: Codes, min_count: Int) -> Bool {
  opaque

  every record in 0..a.size() {
    if a.code(record) != blank and b.code(record) != blank and c.code(record) != blank {
      alike(a, b, c, record) >= min_count
    }
  }
}

spec fn alike(a: Codes, b: Codes, c: Codes, record: Int) -> Int {
  range_list(0, a.size()).count(other => is_alike(a, b, c, record, other))
}

spec fn is_alike(a: Codes, b: Codes, c: Codes, record: Int, other: Int) -> Bool {
  a.code(other) == a.code(record)
    and b.code(other) == b.code(record)
    and c.code(other) == c.code(record)
}

spec fn is_pair_safe(fields: [read Codes], a: Size, b: Size, policy: Policy) -> Bool {
  require a < fields.size, b < fields.size

  is_common(fields[a], fields[b], fields[b], policy.min_count) and every c in 0..fields.size {
    if policy.max_size == 3 and is_below(fields, c, b) {
      is_common(fields[a], fields[b], fields[c], policy.min_count)
    }
  }
}

proof fn count_at_most(items: [Int], test: fn(Int) -> Bool, wider: fn(Int) -> Bool) {
  require every item in items { wider(item) or not test(item) }
  claim items.count(test) <= items.count(wider)
}

proof fn single_is_common(a: Codes, min_count: Int) {
  require has_no_rare_code(a, min_count)
  claim is_common(a, a, a, min_count)
}

proof fn pair_is_common(pair: Codes, a: Codes, b: Codes, min_count: Int) {
  require joins(pair, a, b), is_common(pair, pair, pair, min_count)
  claim is_common(a, b, b, min_count)
}

proof fn triple_is_common(pair: Codes, a: Codes, b: Codes, c: Codes, min_count: Int) {
  require joins(pair, a, b), is_common(pair, c, c, min_count)
  claim is_common(a, b, c, min_count)
}

proof fn member_is_common(pair: Codes, c: Codes, words: [u64], first_bit: Size, min_count: Int) {
  require pair.size() == words.size, indicators.has_bits_for(words, c, first_bit)
  require every record, word in words {
    every bit in 0..bit_count {
      if pair.code(record) != blank and has_bit(word, bit) {
        indicators.tally(pair, words, words.size, pair.code(record), bit) >= min_count
      }
    }
  }

  claim is_common(pair, c, c, min_count)

  prove every record in 0..words.size {
    if pair.code(record) != blank and c.code(record) != blank {
      alike(pair, c, c, record) >= min_count
    }
  } by {
    bit = first_bit + c.code(record) - 1
    prove has_bit(words[record], bit)
  }
}

// The checked fields `a`, `b` and `c` are the same as `x`, `y` and `z`, in some order.
proof fn order_is_ignored(
  columns: [Column],
  a: Size,
  b: Size,
  c: Size,
  x: Size,
  y: Size,
  z: Size,
  min_count: Int,
) {
  require a < columns.size, b < columns.size, c < columns.size
  require every field in columns { field.size() == columns[0].size() }
  require x == a or x == b or x == c, y == a or y == b or y == c, z == a or z == b or z == c
  require a == x or a == y or a == z, b == x or b == y or b == z, c == x or c == y or c == z
  require is_common(columns[a].codes, columns[b].codes, columns[c].codes, min_count)
  claim has_none_rare_in(columns[x], columns[y], columns[z], min_count)

  (first, second, third) = (columns[a].codes, columns[b].codes, columns[c].codes)
  (p, q, r) = (columns[x], columns[y], columns[z])
  prove every record in 0..p.size() {
    alike(first, second, third, record)
      <= range_list(0, p.size()).count(other => shows_same(p, q, r, record, other))
  } by {
    count_at_most(
      range_list(0, p.size()),
      other => is_alike(first, second, third, record, other),
      other => shows_same(p, q, r, record, other),
    )
  }
}

proof fn every_order_is_covered(columns: [Column], fields: [read Codes], policy: Policy) {
  require every field in columns { field.size() == columns[0].size() }
  require fields.size == columns.size,
    every a in 0..fields.size { identical(fields[a], columns[a].codes) }
  require every a in 0..fields.size { is_common(fields[a], fields[a], fields[a], policy.min_count) }
  require every a in 0..fields.size {
    every b in 0..fields.size {
      if policy.max_size > 1 and is_below(fields, b, a) { is_pair_safe(fields, a, b, policy) }
    }
  }

  claim has_nothing_rare(columns, policy)

  prove every x in 0..fields.size {
    every y in 0..fields.size {
      every z in 0..fields.size {
        if size_of(x, y, z) <= policy.max_size {
          has_none_rare_in(columns[x], columns[y], columns[z], policy.min_count)
        }
      }
    }
  } by {
    (high, low) = if is_below(fields, x, y) { (y, x) } else { (x, y) }
    a = if is_below(fields, high, z) { z } else { high }
    c = if is_below(fields, z, low) { z } else { low }
    middle = x + y + z - a - c
    b = if middle == a { c } else { middle }
    order_is_ignored(columns, a, b, c, x, y, z, policy.min_count)
  }
}
