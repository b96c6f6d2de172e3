// Says which records have to be counted again after a round of blanking.
//
// A round removes every combination that was rare. So one can be rare in the next round only if it
// lost a record. Its records are the suspects, and after the first few rounds there are few.
import bitset { BitSet }
import parallel
import ./column { Column, PairKeys }
import ./count_table { CountTable }
import ./pairs

// Records that show the same combination are all suspects, or none of them is, so counting only
// the suspects gives exact counts.
pub type Suspects = everyone | sharing(by_field: List<BitSet>, by_pair: List<BitSet>)

// Finds the records that share an answer, or a pair of them, with a record that's about to lose
// it. `losers` has the records that will be blanked in each field.
pub fn Suspects.of_round(columns: [Column], losers: [BitSet], with_pairs: Bool) -> Suspects {
  by_field =
    parallel.filled_by(columns.size, field => sharing_answer(columns[field], losers[field]))
  by_pair = parallel.map(pairs.list(if with_pairs { columns.size } else { 0 }), ((a, b)) => {
    sharing_pair(
      columns[a],
      columns[b],
      either(losers[a], losers[b]),
      either(by_field[a], by_field[b]),
    )
  })

  :sharing(by_field, by_pair)
}

// Returns those of the records whose combination in these fields may have become rare.
pub fn Suspects.among(self, records: BitSet, fields: [Size]) -> BitSet {
  :sharing(by_field, by_pair) = self else return records
  var found = match fields {
    [a] => copy by_field[a]
    [a, b] => copy by_pair[pairs.index(a, b)]
    // A blank that takes a triple from a record takes two of the triple's pairs with it.
    [a, b, c] =>
      in_two_of(by_pair[pairs.index(a, b)], by_pair[pairs.index(a, c)], by_pair[pairs.index(b, c)])
    else => panic("a combination has one to three fields")
  }

  found.retain_all(records)
  found
}

fn sharing_answer(answers: Column, losers: BitSet) -> BitSet {
  if losers.is_empty() { return BitSet.new() }

  var is_lost = List.filled(answers.code_limit, false)
  for record in losers.iter() { is_lost[answers.codes[record]] = true }
  answers.records_where(code => is_lost[code])
}

fn sharing_pair(first: Column, second: Column, losers: BitSet, candidates: BitSet) -> BitSet {
  keys = PairKeys(first, second)
  var lost = CountTable.new()

  // It's sized for the lookups and not for the few keys, so that it's more often direct.
  lost.reset(keys.limit, u32(candidates.count()))
  lost.add_each(losers, record => keys.of(record), (_, _) => {})
  lost.select(candidates, record => keys.of(record), count => count > 0)
}

fn either(take first: BitSet, second: BitSet) -> BitSet {
  first.add_all(second)
  first
}

fn in_two_of(first: BitSet, second: BitSet, third: BitSet) -> BitSet {
  var with_third = either(first, second), without_third = copy first
  with_third.retain_all(third)
  without_third.retain_all(second)
  either(with_third, without_third)
}
