// Counts a pair of fields, and the triples that the Plan gives to it.
import parallel
import ./codes { Code, Codes, blank }
import ./column { Column }
import ./counters { Counters, Lanes, lane_count }
import ./cube
import ./key_table { KeyTable, Slots }
import ./marks { block_size }
import ./plan { LaneUse, Member, PairPlan, Plan, pair_lane }
import ./ranked_set { RankedSet }

// Some records' codes in each field, and for each of the Plan's groups, the lanes of their answers.
pub data Sheet { fields: List<read Codes>, lanes: List<List<Lanes>> }

pub fn Sheet.new(take fields: List<read Codes>, layout: Plan) -> Sheet {
  from fields

  var lanes = List<List<Lanes>>()
  for group, members in layout.groups {
    var of_group = List.filled(fields[0].size(), Lanes(0))
    of_group.parallel_chunks(1 << 15, (start, edit part) => {
      if group == 0 { part.fill(pair_lane) }
      for member in members {
        set_lanes(edit part, fields[member.field].low_bytes()[start..], member)
      }
    })

    lanes.push(of_group)
  }

  Sheet { fields, lanes }
}

simd fn set_lanes(edit lanes: [Lanes], bytes: [u8], member: Member) {
  if member.lanes == 0 { return }
  before_first = member.lanes.trailing_zeros() - 1
  for at, code in bytes[..lanes.size] {
    lanes[at] |= if code == 0 { 0 } else { Lanes(1) << (before_first + code) }
  }
}

// Says which row each pair of answers has. Row 0 stands for the pairs that are skipped.
//
// If there are few possible pairs, a pair's key is its row. Otherwise the pairs are counted first,
// and only those that reach a floor get a row, which is what skips the extensions of a rare pair.
// Then `ranks` leads from a slot to its row, and `row_slots` leads back.
pub type Rows {
  slots: Slots,
  pub readonly limit: u32,
  pub readonly skips_rare: Bool = false,
  ranks: RankedSet? = none,
  row_slots: List<u32> = [],
}

// Gives every key a row.
pub fn Rows.direct(sheet: Sheet, pair: PairPlan) -> Rows {
  (first, second) = (sheet.fields[pair.first], sheet.fields[pair.second])
  Rows { slots: Slots.direct(second.limit), limit: first.limit * second.limit }
}

pub fn Rows.new(sheet: Sheet, pair: PairPlan, floor: Int, edit table: KeyTable) -> Rows {
  (first, second) = (sheet.fields[pair.first], sheet.fields[pair.second])
  key_limit = Int(first.limit) * second.limit
  row_bytes = lane_count * pair.lane_uses.size
    + pair.others.sum(third => Int(sheet.fields[third.field].limit))

  // A row for every key saves a pass over the records, but only pays while the table is small.
  if key_limit <= 4 * first.size() / row_bytes { return Rows.direct(sheet, pair) }

  table.reset(first.limit, second.limit, first.size())
  count_pairs(first, second, edit table)

  reached = table.counters.between(floor, Int.max_value())
  var row_slots: List<u32> = [0]
  counters.each_slot(reached, slot => row_slots.push(u32(slot)))
  ranks = RankedSet.of_bits(reached)
  skips_rare = floor > 1 and table.counters.between(1, floor - 1).any(lanes => lanes != 0)
  Rows { slots: table.slots, limit: u32(row_slots.size), skips_rare, ranks, row_slots }
}

simd fn count_pairs(first: Codes, second: Codes, edit table: KeyTable) {
  var firsts = [blank; block_size], seconds = [blank; block_size]
  for start in 0..first.size() by block_size {
    size = min(block_size, first.size() - start)
    first.load(start, edit firsts[..size])
    second.load(start, edit seconds[..size])
    table.add(size, at => (firsts[at], seconds[at]))
  }
}

spec fn Rows.row_in(self, slot: Int) -> Int {
  if @ranks is some(ranks) { ranks.rank(slot) } else { slot }
}

// The row comes from the pair's slot.
pub spec fn Rows.leads_to(self, first: Int, second: Int, row: Int) -> Bool {
  any slot: u32 {
    @slots.leads_to(first, second, slot) and row == @row_in(slot)
  }
}

// Two triples have the same key only if they're the same. That leaves out row 0, and any row whose
// slot is free, which only a pair that was never counted could lead to.
pub proof fn rows_keep_triples_apart(
  rows: Rows,
  a: [Code; 3],
  b: [Code; 3],
  row_a: u32,
  row_b: u32,
  third_limit: u32,
) {
  require rows.leads_to(a[0], a[1], row_a), rows.leads_to(b[0], b[1], row_b)
  require max(a[1], b[1]) < rows.slots.second_limit, max(a[2], b[2]) < third_limit
  require row_a != 0, every slot: u32 { rows.row_in(slot) != row_a or rows.slots.is_taken(slot) }
  require key_table.pack(row_a, a[2], third_limit) == key_table.pack(row_b, b[2], third_limit)
  claim a == b

  prove every x: u32 {
    every y: u32 {
      if rows.slots.leads_to(a[0], a[1], x)
          and rows.slots.leads_to(b[0], b[1], y)
          and rows.row_in(x) == row_a
          and rows.row_in(y) == row_a {
        a[0] == b[0] and a[1] == b[1]
      }
    }
  } by {
    if rows.ranks is some(ranks) { ranked_set.ranks_differ(ranks, x, y) }
  }
}

// Finds the rows of up to a block of records, from `start` on.
pub simd fn Rows.find(self, sheet: Sheet, pair: PairPlan, start: Size, edit rows: [u32]) {
  require rows.size <= block_size
  claim every at, row in rows {
    @leads_to(
      sheet.fields[pair.first].code(start + at),
      sheet.fields[pair.second].code(start + at),
      row,
    )
  }

  (first, second) = (sheet.fields[pair.first], sheet.fields[pair.second])
  if first.fit_in_bytes() and second.fit_in_bytes() and @slots.are_direct() {
    (firsts, seconds) =
      (first.low_bytes()[start..][..rows.size], second.low_bytes()[start..][..rows.size])
    @slots.find_bytes(firsts, seconds, edit rows)
  } else {
    var firsts = [blank; block_size], seconds = [blank; block_size]
    first.load(start, edit firsts[..rows.size])
    second.load(start, edit seconds[..rows.size])
    @slots.find(firsts[..rows.size], seconds[..rows.size], edit rows)
  }

  if @ranks is some(ranks) { ranks.rank_each(edit rows) }
}

// Returns the pair of codes that has this row.
pub inline fn Rows.pair_in(self, row: Size) -> (Code, Code) {
  @slots.pair_in(if @ranks is none { row } else { @row_slots[row] })
}

inline fn Rows.each_block(self, sheet: Sheet, pair: PairPlan, visit: fn(Size, [u32])) {
  var rows = [u32(0); block_size]
  record_count = sheet.fields[pair.first].size()
  for start in 0..record_count by block_size {
    edit block = rows[..min(block_size, record_count - start)]
    @find(sheet, pair, start, edit block)
    visit(start, block)
  }
}

// The records whose pair of answers isn't skipped, and the row of each.
pub type Showing { pub readonly records: List<u32> = [], pub readonly rows: List<u32> = [] }

pub fn Showing.new() -> Showing { Showing {} }

pub simd fn Showing.refill(edit self, rows: Rows, sheet: Sheet, pair: PairPlan) {
  @records.clear()
  @rows.clear()
  @records.reserve(sheet.fields[pair.first].size())
  @rows.reserve(sheet.fields[pair.first].size())
  var kept_records = [u32(0); block_size], kept_rows = [u32(0); block_size]
  rows.each_block(sheet, pair, (start, block) => {
    var kept = 0
    for at, row in block {
      (kept_records[kept], kept_rows[kept]) = (u32(start + at), row)
      kept += Int(row != 0)
    }

    @records.extend(kept_records[..kept])
    @rows.extend(kept_rows[..kept])
  })
}

// Visits the records a block at a time, with their rows and their codes in a third field.
pub inline fn Showing.each_block(self, third: Codes, visit: fn([u32], [u32], [Code])) {
  var thirds = [blank; block_size]
  for start in 0..@records.size by block_size {
    records = @records[start..].first_items(block_size)
    third.gather(records, edit thirds[..records.size])
    visit(records, @rows[start..][..records.size], thirds[..records.size])
  }
}

// Counts the pair's triples with a field that isn't in a group.
pub simd fn Showing.count_third(self, row_limit: u32, third: Codes, edit table: KeyTable) {
  table.reset(row_limit, third.limit, @records.size)
  if third.fit_in_bytes() {
    (records, rows, bytes) = (@records[..], @rows[..@records.size], third.low_bytes())
    table.add(records.size, at => (rows[at], bytes[records[at]]))
  } else {
    @each_block(third, (_, rows, thirds) => table.add(rows.size, at => (rows[at], thirds[at])))
  }
}

// A pair's rows and the counts for its `lane_uses`, in which row 0 means nothing. If the pair has
// `others`, `showing` is filled in for them, and `table` is there to be reused.
pub data Counted {
  rows: Rows,
  groups: List<Counters>,
  showing: Showing = Showing.new(),
  table: KeyTable = KeyTable.new(),
}

// Counts all the Plan's pairs, on all cores, and returns what `finish` makes of each. Pairs of
// large fields that don't reach the floor are skipped.
pub fn count_all<R: Owned>(
  columns: [Column],
  sheet: Sheet,
  layout: Plan,
  floor: Int,
  finish: pure fn(PairPlan, take Counted) -> R,
) -> List<R> {
  by_job = parallel.map(layout.jobs, job => {
    pairs = layout.pairs[job.start..job.end]
    var finished = List<R>()
    if job.is_cube {
      for at, groups in take cube.count(sheet.fields, pairs) {
        finished.push(finish(pairs[at], Counted { rows: Rows.direct(sheet, pairs[at]), groups }))
      }
    } else {
      var table = KeyTable.new(), showing = Showing.new()
      rows = Rows(sheet, pairs[0], floor, edit table)
      groups = count_lanes(rows, sheet, pairs[0], is_sparse(columns, pairs[0]), edit showing)
      finished.push(finish(pairs[0], Counted { rows, groups, showing, table }))
    }

    finished
  })

  var all = List<R>()
  for finished in take by_job { all.append(finished) }
  all
}

// Says whether so many records lack the pair that it's quicker to list the rest before counting.
fn is_sparse(columns: [Column], pair: PairPlan) -> Bool {
  answers = min(columns[pair.first].answer_count(), columns[pair.second].answer_count())
  2 * answers < columns[pair.first].size()
}

// Returns the counts for each of the pair's `lane_uses`, and fills `showing` if it has `others`.
pub fn count_lanes(
  rows: Rows,
  sheet: Sheet,
  pair: PairPlan,
  is_listed: Bool,
  edit showing: Showing,
) -> List<Counters> {
  var counts = pair.lane_uses.map(_ => Counters.new(lane_count * Int(rows.limit)))
  if is_listed or not pair.others.is_empty() {
    showing.refill(rows, sheet, pair)
    for at, LaneUse { group, lanes, .. } in pair.lane_uses {
      add_listed(edit counts[at], showing.rows, showing.records, sheet.lanes[group], lanes)
    }
  } else {
    rows.each_block(sheet, pair, (start, block) => {
      for at, LaneUse { group, lanes, .. } in pair.lane_uses {
        add_in_order(edit counts[at], block, sheet.lanes[group][start..][..block.size], lanes)
      }
    })
  }

  counts
}

// These two are called from a function that isn't `simd`, so that each gets a version for AVX-512.
simd fn add_listed(
  edit counts: Counters,
  rows: [u32],
  records: [u32],
  lanes: [Lanes],
  wanted: Lanes,
) {
  require records.size == rows.size

  counts.add_lanes(rows, wanted, at => lanes[records[at]])
}

simd fn add_in_order(edit counts: Counters, rows: [u32], lanes: [Lanes], wanted: Lanes) {
  require lanes.size == rows.size

  counts.add_lanes(rows, wanted, at => lanes[at])
}
