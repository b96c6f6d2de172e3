// Runs a level's rounds of blanking, and chooses the kind of each.
//
// A blank lowers the counts of the record's other combinations, which can make them rare in other
// records. So the work goes in rounds. Every record in a round is judged by the same counts, so the
// result doesn't depend on the order of the records, or on the number of cores.
//
// Every kind of round blanks the same answers, so the choice is only about time and memory. The
// cascade keeps a count of every combination, which can take gigabytes in a wide survey. That pays
// if most records lose answers, or if a chain of blanks is long. But the blanks of a few records
// usually die out, in less time than it takes to fill the tables.
import ./blanked_answers { BlankedAnswers }
import ./cascade
import ./column { Column, is_blanked_copy }
import ./costs
import ./rarity { Policy }
import ./recheck

// Tables are small if they fit in either of these.
const small_bytes = 128 << 20
const small_bytes_per_cell = 32

// A hashed table takes about this much for each combination.
const hashed_bytes = 27

// A round changed few records if they're at most one in this many.
const few_ratio = 4

// Blanks are dying out if a round has at most one for this many in the last.
const dying_ratio = 4

// Blanks that linger may be a long chain, which needs the tables after all. So between them, their
// rounds may only cost as much as a full round, divided by this.
const lingering_ratio = 8

// If a round blanks over one answer in this many, a full round is quicker than the cascade.
const recount_ratio = 12

type Round =
  | full                     // counts every record afresh
  | recheck(BlankedAnswers)  // counts only the combinations that the last round broke
  | cascade                  // keeps its tables, and goes on to run the later rounds too

// The first `settled` fields have nothing rare among themselves, and lose nothing.
pub fn run(edit columns: [Column], settled: Size, policy: Policy) {
  claim is_blanked_copy(columns, old columns)

  // The first round is always a full one.
  first = rarity.blank_rare(edit columns, settled, policy)
  var schedule = Schedule(first, columns, policy)
  run_after(first, edit schedule, edit columns, settled, policy)
}

fn run_after(
  take last: BlankedAnswers,
  edit schedule: Schedule,
  edit columns: [Column],
  settled: Size,
  policy: Policy,
) {
  claim is_blanked_copy(columns, old columns)

  while last.count() > 0 {
    // Each round only blanks what the last one left.
    invariant is_blanked_copy(columns, old columns)

    // A recheck gives up if it finds too much to hold, and the cascade if its searches would cost
    // more than a full round. A full round then takes over.
    blanked: BlankedAnswers? = match schedule.next_round(last, columns, policy) {
      :full => none
      :recheck(lost) =>
        recheck.blank_rare(edit columns, lost, settled, policy, max_findings(columns))
      :cascade => {
        if cascade.run(edit columns, settled, policy, schedule.full_cost) { return }
        none
      }
    }

    last = blanked else rarity.blank_rare(edit columns, settled, policy)
  }
}

// While `avoids_tables` is true, the cascade is put off. `lingering_cost` is what that has cost in
// rounds whose blanks weren't dying out. `earlier_count` is how many answers the round before the
// last one blanked.
type Schedule {
  full_cost: Int,
  avoids_tables: Bool,
  lingering_cost: Int = 0,
  earlier_count: Int? = none,
}

fn Schedule.new(first: BlankedAnswers, columns: [Column], policy: Policy) -> Schedule {
  Schedule {
    full_cost: costs.of_full_round(columns, policy),
    avoids_tables: has_large_tables(columns, policy)
      and first.record_count() <= columns[0].size() / few_ratio,
  }
}

// Chooses the round that follows one that blanked something.
fn Schedule.next_round(
  edit self,
  take last: BlankedAnswers,
  columns: [Column],
  policy: Policy,
) -> Round {
  if @avoids_tables {
    cost = costs.of_recheck(last, columns, policy)
    if @earlier_count is some(earlier) and last.count() > earlier / dying_ratio {
      @lingering_cost += cost
    }

    @earlier_count = last.count()
    if @lingering_cost <= @full_cost / lingering_ratio {
      return if cost < @full_cost { :recheck(last) } else { :full }
    }

    @avoids_tables = false
  }

  answers = last.count() + columns.sum(field => field.answer_count())
  if last.count() <= answers / recount_ratio { :cascade } else { :full }
}

// A recheck's finding takes up to about 200 bytes, so this many take less than small tables do.
fn max_findings(columns: [Column]) -> Int { columns.size * columns[0].size() / 8 }

// Goes by the most that the tables for the largest combinations could take.
fn has_large_tables(columns: [Column], policy: Policy) -> Bool {
  record_count = columns[0].size()
  limits = columns.map(answers => answers.codes.limit)
  most_each = hashed_bytes * record_count / policy.min_count
  table_bytes(limits, policy.max_size, 1, most_each)
    > max(small_bytes, small_bytes_per_cell * columns.size * record_count)
}

// Adds up the tables that join this many keys with `size` of the fields.
fn table_bytes(limits: [u32], size: Int, keys: Int, most_each: Int) -> Int {
  if size == 0 { return keys }
  var total = 0
  for at, limit in limits {
    total += table_bytes(limits[at + 1..], size - 1, min(keys * limit, most_each), most_each)
  }

  total
}
