// Finds the rare combinations of answers: first single answers, then pairs, and then triples.
//
// A combination can't occur more often than any part of it. So a record's combination is counted
// only if all of its parts are common, and is otherwise known to be rare. Whether it's skipped
// depends on the answers alone, so the counts that are made are exact.
import bitset { BitSet }
import parallel
import ./column { Column }
import ./count_table { CountTable }

pub type MinCount = Int where it >= 1
pub type CombinationSize = Int where 1 <= it <= 3

// A combination of up to `max_size` answers is rare if fewer than `min_count` records show it.
pub data Policy { min_count: MinCount, max_size: CombinationSize }

// Each of these records shows a rare combination in these fields.
pub data Finding { fields: List<Size>, records: BitSet }

// Returns a Finding for each set of fields that has a rare combination.
pub fn find_rare(columns: [Column], policy: Policy) -> List<Finding> {
  search = Search { columns, policy, shown: parallel.map(columns, Column.answered) }
  common_singles = parallel.filled_by(columns.size, field => search.common_singles(field))
  var findings = List<Finding>()
  for field, common in common_singles { search.add_finding(edit findings, [field], common) }
  if policy.max_size == 1 { return findings }

  pairs = field_pairs(columns.size)
  common_pairs = parallel.map(pairs, ((a, b)) => search.common_pairs(a, b, common_singles))
  for at, (a, b) in pairs { search.add_finding(edit findings, [a, b], common_pairs[at]) }
  if policy.max_size == 2 { return findings }

  for found in take parallel.map(pairs, ((a, b)) => search.rare_triples(a, b, common_pairs)) {
    findings.append(found)
  }

  findings
}

// `shown` has the records that are searched in each field.
type Search { columns: [Column], policy: Policy, shown: List<BitSet> }

// Returns the records whose answer in this field is common.
fn Search.common_singles(self, field: Size) -> BitSet {
  Column { codes, code_limit } = @columns[field]
  var table = CountTable.new()
  @keep_common(edit table, copy @shown[field], code_limit, record => Int(codes[record]))
}

// Returns the records whose pair of answers in these fields is common.
fn Search.common_pairs(self, a: Size, b: Size, common_singles: [BitSet]) -> BitSet {
  var table = CountTable.new(), candidates = copy common_singles[a]
  candidates.retain_all(common_singles[b])
  @keep_common_in(edit table, candidates, @columns[a], @columns[b])
}

// Searches the triples that are made of these two fields and a later one.
fn Search.rare_triples(self, a: Size, b: Size, common_pairs: [BitSet]) -> List<Finding> {
  var findings = List<Finding>(), table = CountTable.new()
  if b + 1 == @columns.size { return findings }

  common_in_both = common_pairs[pair_index(a, b)]
  both = merge(edit table, common_in_both, @columns[a], @columns[b])
  for c in b + 1..@columns.size {
    var candidates = copy common_in_both
    candidates.retain_all(common_pairs[pair_index(a, c)])
    candidates.retain_all(common_pairs[pair_index(b, c)])
    common = @keep_common_in(edit table, candidates, both, @columns[c])
    @add_finding(edit findings, [a, b, c], common)
  }

  findings
}

// Returns a column that has a code for each of these records' pairs of answers. A triple's key is
// packed from that code and a third, so it fits however many different answers there are.
fn merge(edit table: CountTable, records: BitSet, first: Column, second: Column) -> Column {
  var codes = List.filled(first.codes.size, column.blank)
  table.reset(first.code_limit * second.code_limit, u32(records.count()))
  records.each_in(0, codes.size, record => {
    codes[record] = u32(table.add(u64(pair_key(first, second, record))))
  })

  Column { codes, code_limit: table.slot_limit() }
}

fn Search.keep_common_in(
  self,
  edit table: CountTable,
  take records: BitSet,
  first: Column,
  second: Column,
) -> BitSet {
  key_limit = first.code_limit * second.code_limit
  @keep_common(edit table, records, key_limit, record => pair_key(first, second, record))
}

inline fn pair_key(first: Column, second: Column, record: Int) -> Int {
  column.pack(first.codes[record], second.codes[record], second.code_limit)
}

// Counts these records' keys, and returns the records whose key is common.
inline fn Search.keep_common(
  self,
  edit table: CountTable,
  take records: BitSet,
  key_limit: Int,
  key_of: fn(Int) -> Int,
) -> BitSet {
  table.reset(key_limit, u32(records.count()))
  records.each_in(0, column.max_records, record => { table.add(u64(key_of(record))) })

  var common = copy records
  records.each_in(0, column.max_records, record => {
    if table.count(u64(key_of(record))) < @policy.min_count { common.remove(record) }
  })

  common
}

// What a record shows in these fields is rare unless it was counted and found to be common.
fn Search.add_finding(self, edit findings: List<Finding>, take fields: List<Size>, common: BitSet) {
  var records = copy @shown[fields[0]]
  for field in fields[1..] { records.retain_all(@shown[field]) }
  records.remove_all(common)
  if not records.is_empty() { findings.push(Finding { fields, records }) }
}

// Lists each (a, b) with a < b, at the position that `pair_index` gives.
fn field_pairs(field_count: Size) -> List<(Size, Size)> {
  var pairs = List<(Size, Size)>()
  for b in 0..field_count {
    for a in 0..b { pairs.push((a, b)) }
  }

  pairs
}

fn pair_index(a: Size, b: Size) -> Int { b * (b - 1) / 2 + a }
