// Counts every record, and finds the rare combinations of answers.
//
// A combination can't occur more often than any part of it. So rare single answers are left out of
// the tables, as are the rare pairs of large fields, and their extensions are known to be rare.
// Whether one is skipped depends on the answers alone, so the counts that are made are exact.
import parallel
import ./blanked_answers { BlankedAnswers }
import ./choice { FieldSet }
import ./codes { Code, Codes }
import ./column { Column, is_blanked_copy }
import ./counters { Lanes, lane_count }
import ./key_table { KeyTable, Slots }
import ./marks { Marks, block_size, both, either, nobody, without }
import ./pair_table { Counted, Rows, Sheet, Showing }
import ./plan { PairPlan, Plan, Third, pair_lane }
import ./ranking { Rare }
import ./record_set { RecordSet }
import ./targets { Targets, range_blocks, range_size }

pub type MinCount = Int where it >= 1
pub type CombinationSize = Int where 1 <= it <= 3

// A combination of up to `max_size` answers is rare if fewer than `min_count` records show it.
pub data Policy { min_count: MinCount, max_size: CombinationSize }

// A verdict is quicker to read for several blocks in a row. So a core looks at as many blocks at
// once as can't have more than this many Rare sets between them.
const max_rare = 8192

// Runs one round of blanking, and returns what it blanked. The first `settled` fields have nothing
// rare among themselves, and lose nothing.
pub fn blank_rare(edit columns: [Column], settled: Size, policy: Policy) -> BlankedAnswers {
  claim is_blanked_copy(columns, old columns)

  shown = drop_rare_answers(edit columns, policy)
  chosen = Findings(columns, shown, policy).judge(settled)
  blanked_answers.blank_targets(edit columns, chosen)
}

// Returns the records that were answered in each field before.
fn drop_rare_answers(edit columns: [Column], policy: Policy) -> List<List<Marks>> {
  claim is_blanked_copy(columns, old columns)

  shown = columns.map(answers => copy answers.answered)
  columns.parallel_each((_, edit answers) => answers.keep_from(policy.min_count))
  shown
}

fn Findings.judge(self, settled: Size) -> Targets {
  field_count = @columns.size
  ranges = parallel.filled_by(@range_count(), range => {
    var chosen = Targets(field_count)
    @each_block_in(range, (block, take rare) => chosen.judge(block, rare, settled))
    chosen
  })

  Targets.join(ranges, field_count)
}

// Some fields in rising order, and how many records show a rare combination of exactly those.
pub data RareSet { fields: List<Size>, records: Int }

// Returns the smallest set of fields that has a rare combination, or the earliest in a tie.
pub fn smallest_rare_set(take columns: List<Column>, policy: Policy) -> RareSet? {
  shown = drop_rare_answers(edit columns, policy)
  findings = Findings(columns, shown, policy)
  ranges = parallel.filled_by(findings.range_count(), range => {
    var smallest: RareSet? = none
    findings.each_block_in(range, (_, take rare) => {
      for found in rare {
        var fields = found.fields[..].map(field => Size(field)).sorted()
        fields.dedup()
        keep_smallest(edit smallest, RareSet { fields, records: marks.count([found.records]) })
      }
    })

    smallest
  })

  var smallest: RareSet? = none
  for of_range in take ranges {
    if of_range is some(found) { keep_smallest(edit smallest, found) }
  }

  smallest
}

// `found` counts other records than `smallest` does, so the same set's counts add up.
fn keep_smallest(edit smallest: RareSet?, take found: RareSet) {
  if edit smallest is some(known) {
    if known.fields == found.fields { known.records += found.records }
    if (known.fields.size, known.fields[..]) <= (found.fields.size, found.fields[..]) { return }
  }

  smallest = found
}

// What the tables say, in a form that's far smaller than they were. The records in `shown` that
// the columns lack have a rare answer. There's a Verdict for each of the Plan's pairs.
type Findings {
  columns: [Column],
  shown: [List<Marks>],
  layout: Plan,
  sheet: Sheet,
  verdicts: List<Verdict>,
}

// `groups` follows the pair's `lane_uses`. For each of its `others`, there are the records that
// were counted in a rare triple.
type Verdict { rows: Rows, groups: List<RareLanes>, others: List<RecordSet> }

// `by_row` is empty if no row has a rare lane.
type RareLanes { by_row: List<Lanes>, in_any_row: Lanes }

fn Findings.new(columns: [Column], shown: [List<Marks>], policy: Policy) -> Findings {
  layout = Plan(columns.map(answers => answers.codes.limit), policy.max_size, columns[0].size())
  sheet = Sheet(columns.map(answers => answers.codes), layout)
  verdicts = pair_table.count_all(
    columns,
    sheet,
    layout,
    policy.min_count,
    (pair, take counted) => { judge_pair(sheet, pair, counted, policy.min_count) },
  )

  Findings { columns, shown, layout, sheet, verdicts }
}

fn judge_pair(sheet: Sheet, pair: PairPlan, take counted: Counted, min_count: MinCount) -> Verdict {
  rows = take counted.rows
  var groups = List<RareLanes>()
  for at, counts in take counted.groups {
    var by_row = counts.between(1, min_count - 1), in_any_row: Lanes = 0
    by_row[0] = if at == 0 and rows.skips_rare { pair_lane } else { 0 }
    for lanes in by_row { in_any_row |= lanes }
    groups.push(RareLanes { by_row: if in_any_row == 0 { [] } else { by_row }, in_any_row })
  }

  others = pair.others.map(third => {
    counted.showing.count_third(rows.limit, sheet.fields[third.field], edit counted.table)
    rare_records(counted.showing, sheet.fields[third.field], counted.table, min_count)
  })

  Verdict { rows, groups, others }
}

simd fn rare_records(
  showing: Showing,
  third: Codes,
  table: KeyTable,
  min_count: MinCount,
) -> RecordSet {
  var found = RecordSet(third.size())
  rare_slots = table.counters.between(1, min_count - 1)
  if rare_slots.all(lanes => lanes == 0) { return found }

  if third.fit_in_bytes() {
    bytes = third.low_bytes()
    for start in 0..showing.records.size by block_size {
      records = showing.records[start..].first_items(block_size)
      rows = showing.rows[start..][..records.size]
      mark_rare(edit found, records, table.slots, rare_slots, at => (rows[at], bytes[records[at]]))
    }
  } else {
    showing.each_block(third, (records, rows, thirds) => {
      mark_rare(edit found, records, table.slots, rare_slots, at => (rows[at], thirds[at]))
    })
  }

  found
}

// It takes up to a block of records. The rare ones are listed first, which needs no branch.
inline fn mark_rare(
  edit found: RecordSet,
  records: [u32],
  slots: Slots,
  rare_slots: [Lanes],
  pair_at: fn(Size) -> (Code, Code),
) {
  var rare = [u32(0); block_size], count = 0
  slots.each(records.size, pair_at, (at, slot) => {
    rare[count] = records[at]
    count += Int((rare_slots[slot / lane_count] >> (slot % lane_count)) & 1)
  })

  found.extend(rare[..count])
}

fn Findings.range_count(self) -> Size { @shown[0].size.ceil_div(range_blocks) }

// Visits a range's blocks in order, each with its number and its rare combinations.
inline fn Findings.each_block_in(self, range: Size, visit: fn(Size, take List<Rare>)) {
  at_once = (max_rare / @layout.sets.size).clamp(1, range_blocks)
  end = min((range + 1) * range_blocks, @shown[0].size)
  for first in range * range_blocks..end by at_once {
    for k, rare in take @rare_in(first, min(at_once, end - first)) { visit(first + k, rare) }
  }
}

// For each of these blocks, returns the sets of fields in which its records show a rare
// combination.
simd fn Findings.rare_in(self, first_block: Size, block_count: Size) -> List<List<Rare>> {
  var blocks = List.filled_by(block_count, k => @start_block(first_block + k))
  has_rare_answers = blocks.any(block => not block.rare.is_empty())
  var rows = [u32(0); block_size], rare_lanes = [Lanes(0); block_size]
  for at, pair in @layout.pairs {
    verdict = @verdicts[at]
    has_rare_lanes = verdict.groups.any(group => group.in_any_row != 0)
    if not (has_rare_lanes
        or has_rare_answers
        or verdict.others.any(found => not found.is_empty())) {
      continue
    }

    for edit block in blocks {
      start = block.number * block_size
      edit block_rows = rows[..min(block_size, @columns[0].size() - start)]
      if has_rare_lanes { verdict.rows.find(@sheet, pair, start, edit block_rows) }
      @add_pair(edit block, pair, verdict, block_rows, edit rare_lanes)
    }
  }

  var found = List<List<Rare>>()
  for block in take blocks { found.push(take block.rare) }
  found
}

// For each field, which of a block's records are answered, and which of those answers are rare.
type Block { number: Size, shown: List<Marks>, rare_answers: List<Marks>, rare: List<Rare> }

fn Findings.start_block(self, number: Size) -> Block {
  shown = @shown.map(blocks => blocks[number])
  rare_answers =
    List.filled_by(shown.size, field => without(shown[field], @columns[field].answered[number]))
  var rare = List<Rare>()
  for field, records in rare_answers { add_rare(edit rare, @layout.sets[field], records) }
  Block { number, shown, rare_answers, rare }
}

// Adds a pair and its triples to the block's rare sets. `rare_lanes` is scratch space.
inline fn Findings.add_pair(
  self,
  edit block: Block,
  pair: PairPlan,
  verdict: Verdict,
  rows: [u32],
  edit rare_lanes: [Lanes; block_size],
) {
  shows_pair = both(block.shown[pair.first], block.shown[pair.second])
  var rare_pair = either(block.rare_answers[pair.first], block.rare_answers[pair.second])
  for at, lane_use in pair.lane_uses {
    RareLanes { by_row, in_any_row } = verdict.groups[at]
    if in_any_row != 0 {
      lanes = @sheet.lanes[lane_use.group][block.number * block_size..][..rows.size]
      for k, row in rows { rare_lanes[k] = by_row[row] & lanes[k] }
    }

    if lane_use.group == 0 {
      rare_pair = either(rare_pair, with_any_of(rare_lanes, in_any_row & pair_lane))
      add_rare(edit block.rare, @layout.sets[pair.set], both(shows_pair, rare_pair))
    }

    for third in lane_use.thirds {
      counted = with_any_of(rare_lanes, in_any_row & third.lanes)
      @add_triple(edit block, third, shows_pair, either(rare_pair, counted))
    }
  }

  for at, third in pair.others {
    counted = verdict.others[at].in_block(block.number)
    @add_triple(edit block, third, shows_pair, either(rare_pair, counted))
  }
}

// A triple is rare if it's `known` to be, or if its third answer is.
inline fn Findings.add_triple(
  self,
  edit block: Block,
  third: Third,
  shows_pair: Marks,
  known: Marks,
) {
  records = either(known, block.rare_answers[third.field])
  add_rare(
    edit block.rare,
    @layout.sets[third.set],
    both(records, both(shows_pair, block.shown[third.field])),
  )
}

// Marks the records that have any of the wanted lanes.
inline fn with_any_of(lanes: [Lanes; block_size], wanted: Lanes) -> Marks {
  if wanted == 0 { return nobody }
  var records = nobody
  for at, edit word in records { word = marks.nonzero_words(k => lanes[64 * at + k] & wanted) }

  records
}

inline fn add_rare(edit rare: List<Rare>, fields: FieldSet, records: Marks) {
  if marks.has_any(records) { rare.push(Rare { fields, records }) }
}
