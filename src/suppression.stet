// Blanks answers until no combination is rare.
//
// The fields are settled a level at a time, starting with those that matter most.
import ./audit { has_nothing_rare }
import ./codes { Codes }
import ./column { Column, is_blanked_copy }
import ./priority { Priority, fields_in, kept_level, last_level, level_of }
import ./rarity { Policy }
import ./rounds

// The columns are the chosen fields of the same records. The kept ones must have nothing rare among
// themselves, or the audit fails.
pub fn suppress(edit columns: [Column], priorities: [Priority], policy: Policy) {
  require priorities.size == columns.size
  claim has_nothing_rare(columns, policy)
  claim is_blanked_copy(columns, old columns)
  claim every field, given in priorities {
    if given is :keep { identical(columns[field], (old columns)[field]) }
  }

  claim every level in kept_level + 1..last_level + 1 {
    is_settled(columns, old columns, priorities, level, policy)
  }

  for level in kept_level + 1..last_level + 1 {
    invariant every field, given in priorities {
      kept_level < level_of(given) < level or identical(columns[field], (old columns)[field])
    }

    invariant every done in kept_level + 1..level {
      is_settled(columns, old columns, priorities, done, policy)
    }

    settle(edit columns, priorities, level, policy)
  }

  // Nothing is proved of the rounds' counts, and a slip in those would publish someone's answers.
  if not audit.passes(columns, policy) { panic("a rare combination was left after the last round") }
}

spec fn select(columns: [Column], fields: [Size]) -> [Column] {
  require every field in fields { field < columns.size }

  fields.map(field => columns[field])
}

// The level's fields are what the rounds make of their own answers, beside the earlier levels as
// those are published. No later level has a part in it.
pub spec fn is_settled(
  published: [Column],
  original: [Column],
  priorities: [Priority],
  level: Int,
  policy: Policy,
) -> Bool {
  require published.size == priorities.size, original.size == priorities.size

  (earlier, own) =
    (fields_in(priorities, kept_level, level), fields_in(priorities, level, level + 1))
  own.size == 0
    or identical(
      select(published, own),
      after_rounds(select(published, earlier), select(original, own), policy),
    )
}

fn settle(edit columns: [Column], priorities: [Priority], level: Int, policy: Policy) {
  require priorities.size == columns.size, kept_level < level <= last_level
  claim is_blanked_copy(columns, old columns)
  claim is_settled(columns, old columns, priorities, level, policy)
  claim every field, given in priorities {
    if level_of(given) != level { identical(columns[field], (old columns)[field]) }
  }

  fields = fields_in(priorities, level, level + 1)
  if fields.is_empty() { return }

  earlier = fields_in(priorities, kept_level, level).map(field => copy columns[field])
  own = take_fields(edit columns, fields)
  put_fields(edit columns, fields, after_rounds(earlier, own, policy))
}

// Returns a level's fields once they have nothing rare, alone or with the earlier levels' fields.
fn after_rounds(
  take earlier: List<Column>,
  take own: List<Column>,
  policy: Policy,
) -> List<Column> {
  claim is_blanked_copy(result, old own)

  settled = earlier.size
  var checked = earlier
  checked.append(own)
  rounds.run(edit checked, settled, policy)
  checked.split_off(settled)
}

fn take_fields(edit columns: [Column], fields: [Size]) -> List<Column> {
  proved require priority.are_rising(fields) and every field in fields { field < columns.size }
  claim identical(result, select(old columns, fields))
  claim every field in 0..columns.size {
    fields.has(field) or identical(columns[field], (old columns)[field])
  }

  var taken = List<Column>()
  for at, field in fields {
    invariant taken.size == at
      and every done in 0..at { identical(taken[done], (old columns)[fields[done]]) }
    invariant every other in 0..columns.size {
      fields[..at].has(other) or identical(columns[other], (old columns)[other])
    }

    taken.push(take_out(edit columns[field]))
  }

  taken
}

fn put_fields(edit columns: [Column], fields: [Size], take taken: List<Column>) {
  proved require priority.are_rising(fields) and every field in fields { field < columns.size }
  proved require taken.size == fields.size
  claim every at, field in fields { identical(columns[field], (old taken)[at]) }
  claim every field in 0..columns.size {
    fields.has(field) or identical(columns[field], (old columns)[field])
  }

  for at, answers in take taken { columns[fields[at]] = answers }
}

// Moves a column without copying it, and leaves an empty one in its place.
fn take_out(edit answers: Column) -> Column { replace(edit answers, Column(Codes.all_blank(0, 1))) }
