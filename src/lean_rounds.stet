// Runs the first rounds, and puts off the cascade for as long as its tables aren't worth their
// memory.
//
// The cascade keeps a count of every combination, which can take gigabytes in a wide survey. That
// pays if most records lose answers, or if a chain of blanks is long. But the blanks of a few
// records usually die out, in less time than it takes to fill the tables.
//
// Costs are in the time that it takes to count one record in one set of fields.
import ./blanked_answers { BlankedAnswers }
import ./column { Column, is_blanked_copy }
import ./plan
import ./rarity { Policy }
import ./recheck

// Tables are small if they fit in either of these.
const small_bytes = 128 << 20
const small_bytes_per_cell = 32

// A hashed table takes about this much for each combination.
const hashed_bytes = 27

// A round changed few records if they're at most one in this many.
const few_ratio = 4

// Blanks are dying out if a round has at most one for this many in the last.
const dying_ratio = 4

// Blanks that linger may be a long chain, which needs the tables after all. So between them, their
// rounds may only cost a count of every record, divided by this.
const lingering_ratio = 8

// Returns how many answers the last round blanked, which is 0 if nothing is rare now. The first
// `settled` fields have nothing rare among themselves, and lose nothing.
pub fn run(edit columns: [Column], settled: Size, policy: Policy) -> Int {
  claim is_blanked_copy(columns, old columns)

  first = rarity.blank_rare(edit columns, settled, policy)
  if not has_large_tables(columns, policy) or first.record_count() > columns[0].size() / few_ratio {
    return first.count()
  }

  recount_cost = columns[0].size() * plan.set_count(columns.size, policy.max_size)
  follow(edit columns, first, settled, policy, recount_cost)
}

// Each round is a recheck or a count of every record, whichever costs less.
fn follow(
  edit columns: [Column],
  take last: BlankedAnswers,
  settled: Size,
  policy: Policy,
  recount_cost: Int,
) -> Int {
  claim is_blanked_copy(columns, old columns)

  // A finding takes up to about 200 bytes, so this many take less than small tables do.
  max_findings = columns.size * columns[0].size() / 8
  var is_dying = true, budget = recount_cost / lingering_ratio
  while last.count() > 0 {
    cost = recheck.cost(last, columns, policy)
    if not is_dying { budget -= cost }
    if budget < 0 { break }

    rechecked = if cost < recount_cost {
      recheck.blank_rare(edit columns, last, settled, policy, max_findings)
    } else {
      none
    }

    next = rechecked else rarity.blank_rare(edit columns, settled, policy)
    is_dying = next.count() <= last.count() / dying_ratio
    last = next
  }

  last.count()
}

// Goes by the most that the tables for the largest combinations could take.
fn has_large_tables(columns: [Column], policy: Policy) -> Bool {
  record_count = columns[0].size()
  limits = columns.map(answers => answers.codes.limit)
  most_each = hashed_bytes * record_count / policy.min_count
  table_bytes(limits, policy.max_size, 1, most_each)
    > max(small_bytes, small_bytes_per_cell * columns.size * record_count)
}

// Adds up the tables that join this many keys with `size` of the fields.
fn table_bytes(limits: [u32], size: Int, keys: Int, most_each: Int) -> Int {
  if size == 0 { return keys }
  var total = 0
  for at, limit in limits {
    total += table_bytes(limits[at + 1..], size - 1, min(keys * limit, most_each), most_each)
  }

  total
}
