// Counts a pair of fields, and the triples that the Plan gives to it.
import ./codes { Code, Codes, blank }
import ./column { Column }
import ./counters { Counters, Lanes, lane_count }
import ./key_table { KeyTable, Slots }
import ./marks { block_size }
import ./plan { LaneUse, Member, PairPlan, Plan, pair_lane }

// Some records' codes in each field, and for each of the Plan's groups, the lanes of their answers.
pub data Sheet { fields: List<read Codes>, lanes: List<List<Lanes>> }

pub fn Sheet.new(take fields: List<read Codes>, layout: Plan) -> Sheet {
  from fields

  var lanes = List<List<Lanes>>()
  for group, members in layout.groups {
    var of_group = List.filled(fields[0].size(), Lanes(0))
    of_group.parallel_chunks(1 << 15, (start, edit part) => {
      if group == 0 { part.fill(pair_lane) }
      for member in members {
        set_lanes(edit part, fields[member.field].low_bytes()[start..], member)
      }
    })

    lanes.push(of_group)
  }

  Sheet { fields, lanes }
}

simd fn set_lanes(edit lanes: [Lanes], bytes: [u8], member: Member) {
  if member.lanes == 0 { return }
  before_first = member.lanes.trailing_zeros() - 1
  for at, code in bytes[..lanes.size] {
    lanes[at] |= if code == 0 { 0 } else { Lanes(1) << (before_first + code) }
  }
}

// Says which row each pair of answers has. Row 0 stands for the pairs that are skipped.
//
// If there are few possible pairs, a pair's key is its row. Otherwise the pairs are counted first,
// and only those that reach a floor get a row, which is what skips the extensions of a rare pair.
// Then `ranks` has a word for every 32 slots, with a bit for each that has a row, and above those
// the first one's row. `row_slots` has each row's slot.
pub type Rows {
  slots: Slots,
  pub readonly limit: u32,
  pub readonly skips_rare: Bool = false,
  ranks: List<u64> = [],
  row_slots: List<u32> = [],
}

pub fn Rows.new(sheet: Sheet, pair: PairPlan, floor: Int, edit table: KeyTable) -> Rows {
  (first, second) = (sheet.fields[pair.first], sheet.fields[pair.second])
  key_limit = Int(first.limit) * second.limit
  row_bytes = lane_count * pair.lane_uses.size
    + pair.others.sum(third => Int(sheet.fields[third.field].limit))

  // A row for every key saves a pass over the records, but only pays while the table is small.
  if key_limit <= first.size() / row_bytes {
    return Rows { slots: Slots.direct(second.limit), limit: u32(key_limit) }
  }

  table.reset(first.limit, second.limit, first.size())
  each_block(first, second, (_, firsts, seconds) => table.add(firsts, seconds))

  reached = table.counters.between(floor, Int.max_value())
  var row_slots: List<u32> = [0]
  ranks = List.filled_by(reached.size, at => {
    rank = (u64(row_slots.size) << 32) | reached[at]
    marks.each_bit(reached[at], bit => row_slots.push(u32(32 * at + bit)))
    rank
  })

  skips_rare = floor > 1 and table.counters.between(1, floor - 1).any(lanes => lanes != 0)
  Rows { slots: table.slots, limit: u32(row_slots.size), skips_rare, ranks, row_slots }
}

// Finds the row of each pair of codes.
pub simd fn Rows.find(self, firsts: [Code], seconds: [Code], edit rows: [u32]) {
  require firsts.size == rows.size, seconds.size == rows.size

  @slots.find(firsts, seconds, edit rows)
  if @ranks.is_empty() {
    for at, edit row in rows {
      row = if min(firsts[at], seconds[at]) == blank { 0 } else { row }
    }

    return
  }

  ranks = @ranks[..]
  for edit row in rows {
    rank = ranks[row / 32]
    up_to_slot = u32.wrap(rank) <<% Int(31 - row % 32)
    row = u32((rank >> 32) + u64(up_to_slot.count_ones()) - 1) * (up_to_slot >> 31)
  }
}

// Returns the pair of codes that has this row.
pub inline fn Rows.pair_in(self, row: Size) -> (Code, Code) {
  @slots.pair_in(if @ranks.is_empty() { row } else { @row_slots[row] })
}

inline fn each_block(first: Codes, second: Codes, visit: fn(Size, [Code], [Code])) {
  var firsts = [blank; block_size], seconds = [blank; block_size]
  for start in 0..first.size() by block_size {
    size = min(block_size, first.size() - start)
    first.load(start, edit firsts[..size])
    second.load(start, edit seconds[..size])
    visit(start, firsts[..size], seconds[..size])
  }
}

inline fn Rows.each_block(self, sheet: Sheet, pair: PairPlan, visit: fn(Size, [u32])) {
  var rows = [u32(0); block_size]
  each_block(sheet.fields[pair.first], sheet.fields[pair.second], (start, firsts, seconds) => {
    @find(firsts, seconds, edit rows[..firsts.size])
    visit(start, rows[..firsts.size])
  })
}

// The records whose pair of answers isn't skipped, and the row of each.
pub type Showing { records: List<u32> = [], rows: List<u32> = [] }

pub fn Showing.new() -> Showing { Showing {} }
pub fn Showing.size(self) -> Size { @records.size }

pub simd fn Showing.refill(edit self, rows: Rows, sheet: Sheet, pair: PairPlan) {
  @records.clear()
  @rows.clear()
  var kept_records = [u32(0); block_size], kept_rows = [u32(0); block_size]
  rows.each_block(sheet, pair, (start, block) => {
    var kept = 0
    for at, row in block {
      (kept_records[kept], kept_rows[kept]) = (u32(start + at), row)
      kept += Int(row != 0)
    }

    @records.extend(kept_records[..kept])
    @rows.extend(kept_rows[..kept])
  })
}

// Visits the records a block at a time, with their rows and their codes in a third field.
pub inline fn Showing.each_block(self, third: Codes, visit: fn([u32], [u32], [Code])) {
  var thirds = [blank; block_size]
  for start in 0..@records.size by block_size {
    records = @records[start..].first_items(block_size)
    third.gather(records, edit thirds[..records.size])
    visit(records, @rows[start..][..records.size], thirds[..records.size])
  }
}

// Visits the records' rows a block at a time, with those of their lanes that are wanted.
pub inline fn Showing.each_block_of_lanes(
  self,
  lanes: [Lanes],
  wanted: Lanes,
  visit: fn([u32], [Lanes]),
) {
  var block = [Lanes(0); block_size]
  for start in 0..@records.size by block_size {
    records = @records[start..].first_items(block_size)
    for at, record in records { block[at] = lanes[record] & wanted }
    visit(@rows[start..][..records.size], block[..records.size])
  }
}

// Counts the pair's triples with a field that isn't in a group.
pub fn Showing.count_third(self, rows: Rows, third: Codes, edit table: KeyTable) {
  table.reset(rows.limit, third.limit, @size())
  @each_block(third, (_, block_rows, thirds) => table.add(block_rows, thirds))
}

// Says whether so many records lack the pair that it's quicker to list the rest before counting.
pub fn is_sparse(columns: [Column], pair: PairPlan) -> Bool {
  answers = min(columns[pair.first].answer_count(), columns[pair.second].answer_count())
  2 * answers < columns[pair.first].size()
}

// Returns the counts for each of the pair's `lane_uses`. If it has `others`, this fills `showing`
// for them.
pub simd fn count_lanes(
  rows: Rows,
  sheet: Sheet,
  pair: PairPlan,
  is_listed: Bool,
  edit showing: Showing,
) -> List<Counters> {
  var counts = pair.lane_uses.map(_ => Counters.new(lane_count * Int(rows.limit)))
  if is_listed or not pair.others.is_empty() {
    showing.refill(rows, sheet, pair)
    for at, LaneUse { group, lanes, .. } in pair.lane_uses {
      showing.each_block_of_lanes(sheet.lanes[group], lanes, (block_rows, block_lanes) => {
        counts[at].add_lanes(block_rows, block_lanes)
      })
    }

    return counts
  }

  var block_lanes = [Lanes(0); block_size]
  rows.each_block(sheet, pair, (start, block_rows) => {
    for at, LaneUse { group, lanes, .. } in pair.lane_uses {
      all_lanes = sheet.lanes[group][start..][..block_rows.size]
      for k, row in block_rows {
        block_lanes[k] = all_lanes[k] & (if row == 0 { 0 } else { lanes })
      }

      counts[at].add_lanes(block_rows, block_lanes[..block_rows.size])
    }
  })

  counts
}
