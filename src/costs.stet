// Estimates how long each kind of round would take, so that `rounds` can choose the quickest.
//
// Every cost is in the time that a full round takes to count and judge one record in one set of
// fields. The figures are rough, and can't change what's blanked.
import ./blanked_answers { BlankedAnswers }
import ./column { Column }
import ./plan
import ./rarity { Policy }

// A search compares this many records for a cost of 1.
const comparisons_per_unit = 300

// What a lead costs besides its comparisons. Much of it goes on the records that are found.
const lead_cost = 100

pub fn of_full_round(columns: [Column], policy: Policy) -> Int {
  columns[0].size() * plan.set_count(columns.size, policy.max_size)
}

// A changed record is compared with every cell, and fewer than four leave cores idle. Each lost
// answer is then paired with every field, and each of its combinations is counted.
pub fn of_recheck(last: BlankedAnswers, columns: [Column], policy: Policy) -> Int {
  (cells, words) = (columns.size * columns[0].size(), columns[0].size().ceil_div(64))
  counting =
    plan.set_count(columns.size - 1, policy.max_size - 1) * min(policy.min_count, words / 16)
  max(last.record_count(), 4) * (cells / 32) + last.count() * (cells / 256 + 2 * counting)
}

// The cost of a round of the cascade, which is 0 just when it has no leads to follow.
pub fn of_searches(lead_count: Int, comparisons: Int) -> Int {
  lead_cost * lead_count + comparisons.ceil_div(comparisons_per_unit)
}
