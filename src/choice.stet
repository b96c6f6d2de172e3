// Chooses which of one record's answers to blank, given the rare combinations that it shows. This
// has the rule, and a plain version of it. The command runs the faster one in `ranking`.

// The fields of a combination. A smaller one repeats a field, as in [4, 2, 2] or [4, 4, 4].
pub type FieldSet = [u32; 3]

pub inline fn has_field(fields: FieldSet, field: Int) -> Bool {
  fields[0] == field or fields[1] == field or fields[2] == field
}

pub spec fn names(fields: FieldSet, field: Int) -> Bool {
  fields[0] == field or fields[1] == field or fields[2] == field
}

// Leaves out the fields below `settled`, which belong to earlier levels and can't be blanked. Those
// have nothing rare among themselves, so a rare combination always has another field.
pub inline fn within_level(fields: FieldSet, settled: Size) -> FieldSet {
  claim if any field in fields { field >= settled } {
    every field: Int {
      names(result, field) == (names(fields, field) and field >= settled)
    }
  }

  last = max(fields[0], max(fields[1], fields[2]))
  var own = fields
  for edit field in own {
    if field < settled { field = last }
  }

  own
}

// How many of the combinations have the field.
pub spec fn involvement(rare: [FieldSet], field: Int) -> Int {
  rare.count(fields => names(fields, field))
}

// The field is in a combination, no field is in more of them, and no later field is in as many.
pub spec fn is_leader(rare: [FieldSet], field: Int) -> Bool {
  involvement(rare, field) > 0 and every other: Int {
    involvement(rare, other) <= involvement(rare, field)
      and (other <= field or involvement(rare, other) < involvement(rare, field))
  }
}

// The combinations that a record still shows once it has lost these fields.
pub spec fn unbroken(rare: [FieldSet], lost: [Int]) -> [FieldSet] {
  rare.filter(fields => every field in lost { not names(fields, field) })
}

// Rule 3: each field leads in the combinations that the earlier ones left, until none is left.
pub spec fn follows_rule(rare: [FieldSet], order: [Int]) -> Bool {
  unbroken(rare, order).size == 0
    and every step, field in order { is_leader(unbroken(rare, order[..step]), field) }
}

// The fields to blank, in order. Both versions are proved to choose these.
pub spec fn blank_order(rare: [FieldSet]) -> [Int] {
  decreases rare.size

  if rare.size == 0 { return [] }
  [leader(rare)] + blank_order(without_field(rare, leader(rare)))
}

pub proof fn order_follows_rule(rare: [FieldSet]) {
  decreases rare.size
  claim follows_rule(rare, blank_order(rare))

  if rare.size > 0 {
    (first, order) = (leader(rare), blank_order(rare))
    rest = without_field(rare, first)
    order_follows_rule(rest)
    prove every step in 0..order.size {
      unbroken(rare, order[..step + 1]) == unbroken(rest, blank_order(rest)[..step])
    }

    prove every step in 1..order.size { is_leader(unbroken(rare, order[..step]), order[step]) }

    lose_first(rare, first, blank_order(rest))
  }
}

// The harms, stated apart from the rule: a rare combination is left whole, or an answer is blanked
// though it's in none.
pub proof fn order_does_no_harm(rare: [FieldSet]) {
  decreases rare.size
  claim every fields in rare {
    any field in blank_order(rare) { names(fields, field) }
  }

  claim every field in blank_order(rare) {
    any fields in rare { names(fields, field) }
  }

  if rare.size > 0 { order_does_no_harm(without_field(rare, leader(rare))) }
}

proof fn lose_first(rare: [FieldSet], first: Int, later: [Int]) {
  claim unbroken(rare, [first] + later) == unbroken(without_field(rare, first), later)
}

pub spec fn without_field(rare: [FieldSet], field: Int) -> [FieldSet] {
  claim result.size == rare.size - involvement(rare, field)

  rare.filter(fields => not names(fields, field))
}

pub spec fn leader(rare: [FieldSet]) -> Int {
  opaque

  claim 0 <= result <= u32.max_value()
  claim if rare.size > 0 { is_leader(rare, result) }

  prove if rare.size > 0 { involvement(rare, rare[0][0]) > 0 }
  prove every other: Int {
    0 <= other <= u32.max_value() or involvement(rare, other) == 0
  }

  leader_up_to(rare, u32.max_value())
}

spec fn leader_up_to(rare: [FieldSet], last: Int) -> Int {
  require last >= 0
  decreases last
  claim 0 <= result <= last
  claim every other in 0..last + 1 {
    involvement(rare, other) <= involvement(rare, result)
      and (other <= result or involvement(rare, other) < involvement(rare, result))
  }

  if last == 0 { return 0 }
  earlier = leader_up_to(rare, last - 1)
  if involvement(rare, last) >= involvement(rare, earlier) { last } else { earlier }
}

// Returns the fields to blank, in order, so that the record shows none of these combinations.
pub fn fields_to_blank(take rare: List<FieldSet>, field_count: Size) -> List<Int> {
  claim result == blank_order(old rare) and follows_rule(old rare, result)

  proof order_follows_rule(rare)
  var chosen = List<Int>()
  while not rare.is_empty() {
    invariant chosen + blank_order(rare) == blank_order(old rare)

    field = most_involved(rare, field_count)
    chosen.push(field)
    rare.retain(fields => not has_field(fields, field))
  }

  chosen
}

fn most_involved(rare: [FieldSet], field_count: Size) -> Size {
  require rare.size > 0, rare.all(fields => fields.all(field => field < field_count))
  claim result == leader(rare)

  prove leader(rare) < field_count
  counts = List.filled_by(field_count, field => rare.count(fields => has_field(fields, field)))
  prove every field, count in counts { count == involvement(rare, field) }
  var best: Size = 0
  for field in 1..field_count {
    invariant best < field and (field <= leader(rare) or best == leader(rare))

    if counts[field] >= counts[best] { best = field }
  }

  best
}
