// Makes the choice that `choice` describes, for a whole block of records at once.
//
// Each record has a number for how many of its rare combinations a field is in. A block's numbers
// are held sideways, as one Marks for each binary digit, and are added and compared with logic.
import ./choice { FieldSet }
import ./marks { Marks, both, either, nobody, only_one, without }

// Each of these records shows a rare combination in these fields.
pub data Rare { fields: FieldSet, records: Marks }

// Returns the records to blank in each field.
pub simd fn choose_losers(take rare: List<Rare>, field_count: Size) -> List<Marks> {
  tested claim same as plain_losers

  // A field's combinations are listed in `members`, from its start up to its end.
  var starts = List.filled(field_count + 1, 0)
  for found in rare {
    each_field(found.fields, field => { starts[field + 1] += 1 })
  }

  for field in 0..field_count { starts[field + 1] += starts[field] }
  var members = List.filled(starts[field_count], u32(0)), ends = copy starts

  var losers = List.filled(field_count, nobody), chosen = copy losers
  while not rare.is_empty() {
    var undecided = nobody
    ends.copy_from(starts)
    for at, found in rare {
      undecided = either(undecided, found.records)
      each_field(found.fields, field => {
        members[ends[field]] = u32(at)
        ends[field] += 1
      })
    }

    find_leaders(rare, members, starts, ends, edit chosen)

    // The last field that took a record's lead is the one that it loses.
    for field in reverse 0..field_count {
      chosen[field] = both(chosen[field], undecided)
      undecided = without(undecided, chosen[field])
      losers[field] = either(losers[field], chosen[field])
    }

    drop_broken(edit rare, chosen)
  }

  losers
}

// A number for each record of a block, with the lowest digit first. `members` are 32-bit positions,
// so no field is in more combinations than these digits can count.
type Numbers = [Marks; 33]

// For each field, marks the records in which no earlier field is in more combinations.
inline fn find_leaders(
  rare: [Rare],
  members: [u32],
  starts: [Int],
  ends: [Int],
  edit leaders: [Marks],
) {
  var best: Numbers = [nobody; 33], involvement = copy best, digits = 3
  for field, edit leads in leaders {
    combinations = members[starts[field]..ends[field]]
    if combinations.is_empty() {
      leads = nobody
      continue
    }

    digits = max(digits, u64(combinations.size).bit_width())
    count_marks(rare, combinations, digits, edit involvement)

    var behind = nobody
    for digit in 0..digits {
      differs = only_one(involvement[digit], best[digit])
      behind = either(both(differs, best[digit]), without(behind, differs))
    }

    for digit in 0..digits {
      best[digit] = either(both(best[digit], behind), without(involvement[digit], behind))
    }

    leads = marks.all_but(behind)
  }
}

// Counts how many of the combinations each record shows. It adds eight at a time, so that only one
// carry in eight has to go through the higher digits.
inline fn count_marks(rare: [Rare], combinations: [u32], digits: Int, edit total: Numbers) {
  var ones = nobody, twos = nobody, fours = nobody, at = 0
  for digit in 3..digits { total[digit] = nobody }
  while at + 8 <= combinations.size {
    first = add_four(edit ones, edit twos, rare, combinations[at..at + 4])
    second = add_four(edit ones, edit twos, rare, combinations[at + 4..at + 8])
    carry_eights(add_two(edit fours, first, second), digits, edit total)
    at += 8
  }

  // Seven more can carry at most one eight.
  var eights = nobody
  for position in combinations[at..] {
    carried = add_one(edit twos, add_one(edit ones, rare[position].records))
    eights = either(eights, add_one(edit fours, carried))
  }

  carry_eights(eights, digits, edit total)
  (total[0], total[1], total[2]) = (ones, twos, fours)
}

inline fn carry_eights(eights: Marks, digits: Int, edit total: Numbers) {
  var carried = eights
  for digit in 3..digits { carried = add_one(edit total[digit], carried) }
}

// These three return what's carried to the next digit.
inline fn add_one(edit digit: Marks, a: Marks) -> Marks {
  carried = both(digit, a)
  digit = only_one(digit, a)
  carried
}

inline fn add_two(edit digit: Marks, a: Marks, b: Marks) -> Marks {
  either(both(a, b), add_one(edit digit, only_one(a, b)))
}

inline fn add_four(edit ones: Marks, edit twos: Marks, rare: [Rare], four: [u32]) -> Marks {
  first = add_two(edit ones, rare[four[0]].records, rare[four[1]].records)
  second = add_two(edit ones, rare[four[2]].records, rare[four[3]].records)
  add_two(edit twos, first, second)
}

// Keeps only what the records still show once they've lost the chosen fields.
inline fn drop_broken(edit rare: List<Rare>, chosen: [Marks]) {
  var kept = 0
  for at in 0..rare.size {
    fields = rare[at].fields
    broken = either(either(chosen[fields[0]], chosen[fields[1]]), chosen[fields[2]])
    records = without(rare[at].records, broken)
    rare[kept] = Rare { fields, records }
    kept += Int(marks.has_any(records))
  }

  rare.truncate(kept)
}

inline fn each_field(fields: FieldSet, visit: fn(Size)) {
  visit(fields[0])
  if fields[1] != fields[0] { visit(fields[1]) }
  if fields[2] != fields[1] and fields[2] != fields[0] { visit(fields[2]) }
}

// The same choice, made for one record at a time.
fn plain_losers(take rare: List<Rare>, field_count: Size) -> List<Marks> {
  if rare.any(found => found.fields.any(field => field >= field_count)) {
    panic("there's no such field")
  }

  var losers = List.filled(field_count, nobody), rare_by_record = Map<Size, List<FieldSet>>()
  for Rare { fields, records } in rare {
    marks.each(records, offset => rare_by_record.get_or_insert(offset, []).push(fields))
  }

  for offset, shown in rare_by_record {
    for field in choice.fields_to_blank(shown, field_count) {
      marks.add(edit losers[field], offset)
    }
  }

  losers
}
