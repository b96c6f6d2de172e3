// Keeps a pair's counts from round to round, and says which combinations have become rare.
import ./codes { Code }
import ./counters { Counters, Lanes, lane_count }
import ./key_table { KeyTable }
import ./pair_table { Counted, Rows, Sheet, Showing }
import ./plan { LaneUse, PairPlan, Third }
import ./search { Lead }

// Nothing is skipped here, so a rare pair's extensions are found like any other triple. `groups`
// and `others` follow the pair's `lane_uses` and `others`.
pub type Tally { rows: Rows, groups: List<Counters>, others: List<KeyTable> }

pub fn Tally.new(sheet: Sheet, pair: PairPlan, take counted: Counted) -> Tally {
  others = pair.others.map(third => {
    counted.showing.count_third(counted.rows.limit, sheet.fields[third.field], edit counted.table)
    counted.table.compacted()
  })

  Tally { rows: take counted.rows, groups: take counted.groups, others }
}

// Returns all the combinations that are rare.
pub fn Tally.rare(self, pair: PairPlan, min_count: Int) -> List<Lead> {
  var leads = List<Lead>()
  for at, counts in @groups {
    counters.each_slot(counts.between(1, min_count - 1), slot => {
      if slot >= lane_count { leads.push(lane_lead(@rows, pair, pair.lane_uses[at], slot)) }
    })
  }

  for at, table in @others {
    counters.each_slot(table.counters.between(1, min_count - 1), slot => {
      leads.push(other_lead(@rows, pair.others[at], table, slot))
    })
  }

  leads
}

// Takes back what a round has blanked, and returns the combinations that are now rare. For each
// field, `sheets` has the records that lost it, as they were just before.
pub fn Tally.remove(edit self, pair: PairPlan, sheets: [Sheet], min_count: Int) -> List<Lead> {
  var showing = Showing.new()
  var fallen_lanes = @groups.map(_ => List<Int>()), fallen_others = @others.map(_ => List<Int>())
  for field, sheet in sheets {
    is_of_pair = field == pair.first or field == pair.second
    if sheet.fields[0].size() == 0 or not (is_of_pair or pair.has_third(field)) { continue }

    showing.refill(@rows, sheet, pair)
    for at, lane_use in pair.lane_uses {
      lost = if is_of_pair { lane_use.lanes } else { lanes_of(field, lane_use) }
      if lost == 0 { continue }
      remove_lanes(
        edit @groups[at],
        showing,
        sheet.lanes[lane_use.group],
        lost,
        min_count,
        edit fallen_lanes[at],
      )
    }

    for at, third in pair.others {
      if not is_of_pair and third.field != field { continue }
      showing.each_block(sheet.fields[third.field], (_, rows, thirds) => {
        @others[at].remove(rows, thirds, min_count, edit fallen_others[at])
      })
    }
  }

  // A combination that fell all the way to zero is no longer shown.
  var leads = List<Lead>()
  for at, counts in @groups {
    for slot in fallen_lanes[at] {
      if counts.is_used(slot) { leads.push(lane_lead(@rows, pair, pair.lane_uses[at], slot)) }
    }
  }

  for at, table in @others {
    for slot in fallen_others[at] {
      if table.counters.is_used(slot) {
        leads.push(other_lead(@rows, pair.others[at], table, slot))
      }
    }
  }

  leads
}

simd fn remove_lanes(
  edit counts: Counters,
  showing: Showing,
  lanes: [Lanes],
  lost: Lanes,
  min_count: Int,
  edit fallen: List<Int>,
) {
  (records, rows) = (showing.records[..], showing.rows[..showing.records.size])
  counts.remove_lanes(rows, lost, min_count, edit fallen, at => lanes[records[at]])
}

fn lanes_of(field: Size, lane_use: LaneUse) -> Lanes {
  lane_use.thirds.first_where(third => third.field == field)?.lanes else 0
}

fn lane_lead(rows: Rows, pair: PairPlan, lane_use: LaneUse, slot: Size) -> Lead {
  (first, second) = rows.pair_in(slot / lane_count)
  lane = slot % lane_count
  third = lane_use.thirds.first_where(member => (member.lanes >> lane) & 1 == 1)
    else return Lead { set: pair.set, codes: [first, second, second] }
  Lead { set: third.set, codes: [first, second, Code(lane - third.lanes.trailing_zeros() + 1)] }
}

fn other_lead(rows: Rows, third: Third, table: KeyTable, slot: Size) -> Lead {
  (row, code) = table.slots.pair_in(slot)
  (first, second) = rows.pair_in(row)
  Lead { set: third.set, codes: [first, second, code] }
}
