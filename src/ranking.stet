// Makes the choice that `choice` describes, for a whole block of records at once.
import ./choice { FieldSet, blank_order, involvement, leader, names }
import ./marks { Marks, block_size, both, either, is_marked, nobody, without }
import ./numbers { Numbers, max_digits, shown_count, worth }

// Each of these records shows a rare combination in these fields.
pub data Rare { fields: FieldSet, records: Marks }

// The rare combinations of the record at this offset.
pub spec fn shown_by(rare: [Rare], at: Int) -> [FieldSet] {
  rare.filter(found => is_marked(found.records, at)).map(found => found.fields)
}

// Returns the records to blank in each field.
pub simd fn choose_blanks(take rare: List<Rare>, field_count: Size) -> List<Marks> {
  claim result.size == field_count
  claim every field, blanks in result {
    every at in 0..block_size {
      is_marked(blanks, at) == blank_order(shown_by(old rare, at)).has(field)
    }
  }

  // The proof is about calls that return. This tests that they all do.
  tested claim same as plain_blanks

  var members = room_for_members(rare, field_count)
  var blanks = List.filled(field_count, nobody), chosen = copy blanks
  while not rare.is_empty() {
    invariant members.size == field_count
      and blanks.size == field_count
      and chosen.size == field_count
    invariant every field in 0..field_count {
      every at in 0..block_size {
        blank_order(shown_by(old rare, at)).has(field)
          == (is_marked(blanks[field], at) or blank_order(shown_by(rare, at)).has(field))
      }
    }

    undecided = list_members(rare, edit members)
    find_contenders(rare, members, edit chosen)
    pick_leaders(proof_only(rare), undecided, edit chosen)
    for field in 0..field_count { blanks[field] = either(blanks[field], chosen[field]) }
    spec before = rare
    drop_broken(edit rare, chosen)
    prove every field in 0..field_count {
      every at in 0..block_size {
        blank_order(shown_by(before, at)).has(field)
          == (is_marked(chosen[field], at) or blank_order(shown_by(rare, at)).has(field))
      }
    }
  }

  blanks
}

// Returns an empty list for each field, with room for its combinations.
inline fn room_for_members(rare: [Rare], field_count: Size) -> List<List<u32>> {
  claim result.size == field_count

  var sizes = List.filled(field_count, 0), members = List.filled(field_count, List<u32>())
  for found in rare {
    each_field(found.fields, field => { sizes[field] += 1 })
  }

  for field, edit listed in members { listed.reserve_exact(sizes[field]) }
  members
}

// Each field's list has the positions of its combinations.
spec fn are_listed(rare: [Rare], end: Int, members: [List<u32>]) -> Bool {
  require 0 <= end <= rare.size

  (every position in 0..end {
    every field in rare[position].fields { field < members.size }
  })
    and every field, listed in members {
      listed.size <= end and every at in 0..block_size {
        shown_count(rare, listed, at) == involvement(shown_by(rare[..end], at), field)
      }
    }
}

// Returns the records that show any of the combinations.
inline fn list_members(rare: [Rare], edit members: [List<u32>]) -> Marks {
  claim are_listed(rare, rare.size, members) and rare.size <= 1 << 32
  claim every at in 0..block_size { is_marked(result, at) == (shown_by(rare, at).size > 0) }

  var undecided = nobody
  for edit listed in members { listed.clear() }
  for position, found in rare {
    invariant are_listed(rare, position, members) and position <= 1 << 32

    undecided = either(undecided, found.records)
    add_member(edit members, found.fields, u32(position))
  }

  undecided
}

inline fn add_member(edit members: [List<u32>], fields: FieldSet, position: u32) {
  claim every field in fields { field < members.size }
  claim every field, listed in members {
    listed
      == if names(fields, field) { (old members)[field] + [position] } else { (old members)[field] }
  }

  each_field(fields, field => members[field].push(position))
}

proof fn one_more_shown(rare: [Rare], position: Int) {
  require 0 <= position < rare.size
  claim every at: Int {
    shown_by(rare[..position + 1], at)
      == if is_marked(rare[position].records, at) {
        shown_by(rare[..position], at) + [rare[position].fields]
      } else {
        shown_by(rare[..position], at)
      }
  }
}

// For each field, marks the records in which no earlier field is in more combinations. So the last
// field that marks a record is its leader.
inline fn find_contenders(rare: [Rare], members: [List<u32>], edit contenders: [Marks]) {
  proved require are_listed(rare, rare.size, members) and rare.size <= 1 << 32
  proved require contenders.size == members.size
  claim ends_with_leaders(rare, contenders, contenders.size)

  var best: Numbers = [nobody; max_digits], counts = copy best, digits = 3
  for field, listed in members {
    invariant 3 <= digits <= max_digits
      and every digit in digits..max_digits { best[digit] == nobody }
    invariant ends_with_leaders(rare, contenders, field)
    invariant every at in 0..block_size {
      worth(best, 0, digits, at) <= most_involvement(rare, at)
        and (field <= leader(shown_by(rare, at))
          or worth(best, 0, digits, at) == most_involvement(rare, at))
    }

    if listed.is_empty() {
      contenders[field] = nobody
      continue
    }

    needed = max(digits, u64(listed.size).bit_width())
    proof numbers.leading_zeros(best, 0, digits, needed)
    digits = needed
    numbers.count_marks(rare, listed, digits, edit counts)
    behind = numbers.lower_in(counts, best, digits)
    numbers.replace_except(edit best, counts, behind, digits)
    contenders[field] = marks.all_but(behind)
  }
}

spec fn most_involvement(rare: [Rare], at: Int) -> Int {
  involvement(shown_by(rare, at), leader(shown_by(rare, at)))
}

// Of the fields before `end`, a record's leader marks it, and no later one does.
spec fn ends_with_leaders(rare: [Rare], contenders: [Marks], end: Int) -> Bool {
  end <= contenders.size and every field in 0..end {
    every at in 0..block_size {
      if shown_by(rare, at).size > 0 and field >= leader(shown_by(rare, at)) {
        is_marked(contenders[field], at) == (field == leader(shown_by(rare, at)))
      }
    }
  }
}

spec fn is_lost(rare: [Rare], field: Int, at: Int) -> Bool {
  shown_by(rare, at).size > 0 and field == leader(shown_by(rare, at))
}

// Leaves each record marked only by the last field that marks it.
inline fn pick_leaders(rare: ProofOnly<List<Rare>>, records: Marks, edit chosen: [Marks]) {
  proved require ends_with_leaders(rare, chosen, chosen.size)
  proved require every at in 0..block_size {
    is_marked(records, at) == (shown_by(rare, at).size > 0)
      and (not is_marked(records, at) or leader(shown_by(rare, at)) < chosen.size)
  }

  claim every field, blanks in chosen {
    every at in 0..block_size { is_marked(blanks, at) == is_lost(rare, field, at) }
  }

  var undecided = records
  for field in reverse 0..chosen.size {
    invariant every at in 0..block_size {
      is_marked(undecided, at) == (is_marked(records, at) and leader(shown_by(rare, at)) < field)
    }

    chosen[field] = both(chosen[field], undecided)
    undecided = without(undecided, chosen[field])
  }
}

// Keeps only what the records still show once they've lost the chosen fields.
inline fn drop_broken(edit rare: List<Rare>, chosen: [Marks]) {
  proved require every field, blanks in chosen {
    every at in 0..block_size { is_marked(blanks, at) == is_lost(rare, field, at) }
  }

  claim every at in 0..block_size {
    shown_by(rare, at)
      == choice.without_field(shown_by(old rare, at), leader(shown_by(old rare, at)))
  }

  var kept = 0
  for position in 0..rare.size {
    invariant 0 <= kept <= position and rare.size == old rare.size
    invariant every later in position..rare.size { rare[later] == (old rare)[later] }
    invariant every at in 0..block_size {
      shown_by(rare[..kept], at) == choice.without_field(
        shown_by((old rare)[..position], at),
        leader(shown_by(old rare, at)),
      )
    }

    fields = rare[position].fields
    broken = either(either(chosen[fields[0]], chosen[fields[1]]), chosen[fields[2]])
    records = without(rare[position].records, broken)
    prove every at in 0..block_size {
      is_marked(records, at)
        == (is_marked((old rare)[position].records, at)
          and not names(fields, leader(shown_by(old rare, at))))
    }

    spec before = rare
    rare[kept] = Rare { fields, records }
    prove rare[..kept] == before[..kept]
    proof one_more_shown(rare, kept)
    proof one_more_shown(old rare, position)
    kept += Int(marks.has_any(records))
  }

  rare.truncate(kept)
}

inline fn each_field(fields: FieldSet, visit: fn(Size)) {
  visit(fields[0])
  if fields[1] != fields[0] { visit(fields[1]) }
  if fields[2] != fields[1] and fields[2] != fields[0] { visit(fields[2]) }
}

// The same choice, made for one record at a time.
fn plain_blanks(take rare: List<Rare>, field_count: Size) -> List<Marks> {
  if rare.any(found => found.fields.any(field => field >= field_count)) {
    panic("there's no such field")
  }

  var blanks = List.filled(field_count, nobody), rare_by_record = Map<Size, List<FieldSet>>()
  for Rare { fields, records } in rare {
    marks.each(records, offset => rare_by_record.get_or_insert(offset, []).push(fields))
  }

  for offset, shown in rare_by_record {
    for field in choice.fields_to_blank(shown, field_count) {
      marks.add(edit blanks[field], offset)
    }
  }

  blanks
}
