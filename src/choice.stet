// Chooses which of one record's answers to blank. A combination is given as a list of its fields.

// Returns the fields to blank, in order, so that the record shows none of these combinations.
pub fn fields_to_blank(take rare: List<[Size]>, field_count: Size) -> List<Size> {
  var chosen = List<Size>()
  while not rare.is_empty() {
    field = most_involved(rare, field_count)
    chosen.push(field)
    rare.retain(fields => not fields.has(field))
  }

  chosen
}

// Returns the field that's in the most combinations. In a tie, it's the last such field.
fn most_involved(rare: [[Size]], field_count: Size) -> Size {
  require field_count > 0

  var involvement = List.filled(field_count, 0)
  for fields in rare {
    for field in fields { involvement[field] += 1 }
  }

  var best: Size = 0
  for field in 1..field_count {
    if involvement[field] >= involvement[best] { best = field }
  }

  best
}
