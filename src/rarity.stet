// Finds the rare combinations of answers: first single answers, then pairs, and then triples.
//
// A combination can't occur more often than any part of it. So a record's combination is counted
// only if all of its parts are common, and is otherwise known to be rare. Whether it's skipped
// depends on the answers alone, so the counts that are made are exact.
import bitset { BitSet }
import parallel
import ./column { Column, PairKeys }
import ./count_table { CountTable }
import ./pairs
import ./suspects { Suspects }

pub type MinCount = Int where it >= 1
pub type CombinationSize = Int where 1 <= it <= 3

// A combination of up to `max_size` answers is rare if fewer than `min_count` records show it.
pub data Policy { min_count: MinCount, max_size: CombinationSize }

// Each of these records shows a rare combination in these fields.
pub data Finding { fields: List<Size>, records: BitSet }

// Returns a Finding for each set of fields that has a rare combination.
pub fn find_rare(columns: [Column], policy: Policy, suspected: Suspects) -> List<Finding> {
  search = Search { columns, policy, suspected, shown: parallel.map(columns, Column.answered) }
  common_singles = parallel.filled_by(columns.size, field => search.common_singles(field))
  var findings = List<Finding>()
  for field, common in common_singles { search.add_finding(edit findings, [field], common) }
  if policy.max_size == 1 { return findings }

  field_pairs = pairs.list(columns.size)
  common_pairs = parallel.map(field_pairs, ((a, b)) => search.common_pairs(a, b, common_singles))
  for at, (a, b) in field_pairs { search.add_finding(edit findings, [a, b], common_pairs[at]) }
  if policy.max_size == 2 { return findings }

  for found in take parallel.map(field_pairs, ((a, b)) => search.rare_triples(a, b, common_pairs)) {
    findings.append(found)
  }

  findings
}

// `shown` has the records that aren't blank in each field.
type Search { columns: [Column], policy: Policy, suspected: read Suspects, shown: List<BitSet> }

// Returns the records whose answer in this field is common.
fn Search.common_singles(self, field: Size) -> BitSet {
  Column { codes, code_limit } = @columns[field]
  var table = CountTable.new(), common = copy @shown[field]
  counted = @suspected.among(common, [field])
  @remove_rare(edit table, edit common, counted, code_limit, record => u64(codes[record]))
  common
}

// Returns the records whose pair of answers in these fields is common.
fn Search.common_pairs(self, a: Size, b: Size, common_singles: [BitSet]) -> BitSet {
  var table = CountTable.new(), common = copy common_singles[a]
  common.retain_all(common_singles[b])
  counted = @suspected.among(common, [a, b])
  @remove_rare_pairs(edit table, edit common, counted, @columns[a], @columns[b])
  common
}

// A triple that ends with the field `last`. `common` starts as the records whose three pairs are
// common, and `counted` has the suspects among those.
type Triple { last: Size, common: BitSet, counted: BitSet }

// Searches the triples that are made of these two fields and a later one.
fn Search.rare_triples(self, a: Size, b: Size, common_pairs: [BitSet]) -> List<Finding> {
  var triples = List<Triple>(), counted_in_any = BitSet.new()
  for c in b + 1..@columns.size {
    var common = copy common_pairs[pairs.index(a, b)]
    common.retain_all(common_pairs[pairs.index(a, c)])
    common.retain_all(common_pairs[pairs.index(b, c)])
    counted = @suspected.among(common, [a, b, c])
    counted_in_any.add_all(counted)
    triples.push(Triple { last: c, common, counted })
  }

  var findings = List<Finding>(), table = CountTable.new()
  both = merge(edit table, counted_in_any, @columns[a], @columns[b])
  for edit triple in triples {
    @remove_rare_pairs(edit table, edit triple.common, triple.counted, both, @columns[triple.last])
    @add_finding(edit findings, [a, b, triple.last], triple.common)
  }

  findings
}

// Returns a column that has a code for each of these records' pairs of answers. A triple's key is
// packed from that code and a third, so it fits however many different answers there are.
fn merge(edit table: CountTable, records: BitSet, first: Column, second: Column) -> Column {
  var codes = List.filled((records.last() else -1) + 1, column.blank)
  keys = PairKeys(first, second)
  table.reset(keys.limit, u32(records.count()))
  table.add_each(
    records,
    record => keys.of(record),
    (record, slot) => { codes[record] = u32(slot) },
  )
  Column { codes, code_limit: u32(table.slot_limit()) }
}

fn Search.remove_rare_pairs(
  self,
  edit table: CountTable,
  edit common: BitSet,
  counted: BitSet,
  first: Column,
  second: Column,
) {
  keys = PairKeys(first, second)
  @remove_rare(edit table, edit common, counted, keys.limit, record => keys.of(record))
}

// Counts the keys of the records in `counted`, and removes those with a rare one from `common`.
inline fn Search.remove_rare(
  self,
  edit table: CountTable,
  edit common: BitSet,
  counted: BitSet,
  key_limit: Int,
  key_of: fn(Int) -> u64,
) {
  min_count = @policy.min_count
  table.reset(key_limit, u32(counted.count()))
  table.add_each(counted, key_of, (_, _) => {})
  if table.has_count_below(min_count) {
    common.remove_all(table.select(counted, key_of, count => count < min_count))
  }
}

// What a record shows in these fields is rare unless it's known to be common.
fn Search.add_finding(self, edit findings: List<Finding>, take fields: List<Size>, common: BitSet) {
  var records = copy @shown[fields[0]]
  for field in fields[1..] { records.retain_all(@shown[field]) }
  records.remove_all(common)
  if not records.is_empty() { findings.push(Finding { fields, records }) }
}
