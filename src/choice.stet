// Chooses which of one record's answers to blank. A combination is given as a list of its fields.
// This is the plain version, which `ranking` is tested against.

// Returns the fields to blank, in order, so that the record shows none of these combinations.
pub fn fields_to_blank(take rare: List<[Size]>, field_count: Size) -> List<Size> {
  claim every fields in old rare {
    any field in result { fields.has(field) }
  }

  claim if result.first() is some(first) {
    every field in 0..field_count { involvement(old rare, field) <= involvement(old rare, first) }
  }

  var chosen = List<Size>()
  while not rare.is_empty() {
    invariant if chosen.is_empty() {
      rare == old rare
    } else {
      every field in 0..field_count {
        involvement(old rare, field) <= involvement(old rare, chosen[0])
      }
    }

    invariant every fields in old rare {
      rare.has(fields) or any field in chosen { fields.has(field) }
    }

    field = most_involved(rare, field_count)
    chosen.push(field)
    rare.retain(fields => not fields.has(field))
  }

  chosen
}

// Returns the field that's in the most combinations. In a tie, it's the last such field.
fn most_involved(rare: [[Size]], field_count: Size) -> Size {
  require field_count > 0
  claim result < field_count
  claim every field in 0..field_count { involvement(rare, field) <= involvement(rare, result) }

  var counts = List.filled(field_count, 0)
  for done, fields in rare {
    invariant every each in 0..field_count { counts[each] == involvement(rare[..done], each) }

    for at, field in fields {
      invariant every each in 0..field_count {
        counts[each] == involvement(rare[..done], each) + fields[..at].count(other => other == each)
      }

      counts[field] += 1
    }
  }

  var best: Size = 0
  for field in 1..field_count {
    if counts[field] >= counts[best] { best = field }
  }

  best
}

// A combination lists each of its fields once, so this is how many combinations have the field.
spec fn involvement(rare: [[Size]], field: Int) -> Int {
  rare.sum(fields => fields.count(each => each == field))
}
