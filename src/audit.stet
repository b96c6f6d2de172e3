// Checks that no combination is rare, without any of the tables that the rounds rely on.
//
// The fields are ranked by how many answers they have, and a triple is checked with the pair of its
// two larger fields.
part proofs/audit

import parallel
import ./codes { Codes, blank }
import ./column { Column }
import ./indicators { Indicators, bit_count }
import ./joint { Joint, has_no_rare_code, joins }
import ./rarity { Policy }

// Rule 1: any one, two or three answers that a record shows are shown by enough records. A field
// may be named more than once, which makes a smaller combination.
pub spec fn has_nothing_rare(columns: [Column], policy: Policy) -> Bool {
  every a in 0..columns.size {
    every b in 0..columns.size {
      every c in 0..columns.size {
        if size_of(a, b, c) <= policy.max_size {
          has_none_rare_in(columns[a], columns[b], columns[c], policy.min_count)
        }
      }
    }
  }
}

spec fn size_of(a: Int, b: Int, c: Int) -> Int { 1 + Int(b != a) + Int(c != a and c != b) }

spec fn has_none_rare_in(a: Column, b: Column, c: Column, min_count: Int) -> Bool {
  opaque

  every record in 0..a.size() {
    if a.shows(record) != blank and b.shows(record) != blank and c.shows(record) != blank {
      range_list(0, a.size()).count(other => shows_same(a, b, c, record, other)) >= min_count
    }
  }
}

spec fn shows_same(a: Column, b: Column, c: Column, record: Int, other: Int) -> Bool {
  a.shows(other) == a.shows(record)
    and b.shows(other) == b.shows(record)
    and c.shows(other) == c.shows(record)
}

pub fn passes(columns: [Column], policy: Policy) -> Bool {
  require columns.size > 0, columns.all(field => field.size() == columns[0].size())
  claim if result { has_nothing_rare(columns, policy) }

  fields: List<read Codes> = columns.map(field => field.codes)
  words = if policy.max_size == 3 and policy.min_count <= indicators.max_count {
    parallel.map(small_fields(fields), chosen => Indicators.of(fields, chosen))
  } else {
    []
  }

  if not columns.all(field => has_no_rare_answer(field, policy.min_count)) { return false }
  prove every a in 0..fields.size {
    is_common(fields[a], fields[a], fields[a], policy.min_count)
  } by {
    single_is_common(fields[a], policy.min_count)
  }

  pairs = if policy.max_size > 1 { ranked_pairs(fields) } else { [] }
  verdicts = parallel.map(pairs, ((a, b)) => pair_passes(fields, a, b, words, policy))
  if verdicts.has(false) { return false }
  prove every at, (a, b) in pairs { verdicts[at] and is_pair_safe(fields, a, b, policy) }
  proof every_order_is_covered(columns, fields, policy)
  true
}

// Says whether field `a` is ranked below field `b`.
fn is_below(fields: [read Codes], a: Size, b: Size) -> Bool {
  require a < fields.size, b < fields.size

  fields[a].limit < fields[b].limit or (fields[a].limit == fields[b].limit and a < b)
}

// Lists each pair with its larger field first. The slowest to check come first.
fn ranked_pairs(fields: [read Codes]) -> List<(Size, Size)> {
  claim every (a, b) in result { a < fields.size and b < fields.size }
  claim every a in 0..fields.size {
    every b in 0..fields.size { result.has((a, b)) or not is_below(fields, b, a) }
  }

  var pairs = List<(Size, Size)>()
  for a in 0..fields.size {
    for b in 0..fields.size {
      if is_below(fields, b, a) { pairs.push((a, b)) }
    }
  }

  pairs.sorted_by(((a, b)) => (-Int(fields[b].limit), -Int(fields[a].limit)))
}

// Shares out the fields that fit in a word of indicators, starting with the smallest. The two
// largest are never the third field of a triple.
fn small_fields(fields: [read Codes]) -> List<List<Size>> {
  ranked = List.filled_by(fields.size, field => Size(field)).sorted_by(field => fields[field].limit)
  var by_word = List<List<Size>>(), free_bits = 0
  for field in ranked[..max(ranked.size - 2, 0)] {
    answers = Int(fields[field].limit) - 1
    if answers > bit_count { break }
    if by_word.is_empty() or answers > free_bits {
      by_word.push([])
      free_bits = bit_count
    }

    by_word[by_word.size - 1].push(field)
    free_bits -= answers
  }

  by_word
}

// Checks a pair, and its triples with the fields that are ranked below it.
fn pair_passes(
  fields: [read Codes],
  a: Size,
  b: Size,
  words: [Indicators],
  policy: Policy,
) -> Bool {
  proved require a < fields.size and b < fields.size
  proved require every field in fields { field.size() == fields[0].size() }
  proved require every word in words { word.describe(fields) }
  claim if result { is_pair_safe(fields, a, b, policy) }

  (size, min_count) = (fields[a].size(), policy.min_count)

  // There can't be more combinations than this if each is common.
  most = u32(size / min_count)
  pair = Joint.of(fields[a], fields[b], u32(size / 16), most) else return false

  // `is_done` has the fields whose triple with the pair has passed. For `b`, that's the pair
  // itself.
  var is_done = List.filled(fields.size, false)
  for word in words {
    invariant every c, done in is_done {
      if done { is_common(fields[a], fields[b], fields[c], min_count) }
    }

    if not word.members.any(member => is_below(fields, member.field, b)) { continue }
    if not word.are_common(pair.codes, pair.used, u8(min_count)) { return false }
    for member in word.members {
      proof member_is_common(
        pair.codes,
        fields[member.field],
        word.words,
        member.first_bit,
        min_count,
      )
      proof triple_is_common(pair.codes, fields[a], fields[b], fields[member.field], min_count)
      is_done[member.field] = true
    }
  }

  if not is_done[b] {
    if not pair.is_common(min_count) { return false }
    proof pair_is_common(pair.codes, fields[a], fields[b], min_count)
  }

  if policy.max_size < 3 { return true }
  for c in 0..fields.size {
    if is_done[c] or not is_below(fields, c, b) { continue }
    triple = Joint.of(pair.codes, fields[c], u32(size), most) else return false
    if not triple.is_common(min_count) { return false }

    // Records with the same code for the triple agree on the pair and `c`, and so on all three.
    proof {
      single_is_common(triple.codes, min_count)
      pair_is_common(triple.codes, pair.codes, fields[c], min_count)
      triple_is_common(pair.codes, fields[a], fields[b], fields[c], min_count)
    }
  }

  true
}

fn has_no_rare_answer(field: Column, min_count: Int) -> Bool {
  claim if result { has_no_rare_code(field.codes, min_count) }

  field.counts[1..].all(count => count == 0 or count >= min_count)
}
