// Collects a round's targets, which are the records that it's going to blank in each field.
import parallel
import ./choice
import ./marks { block_size }
import ./ranking { Rare }

// One core judges this many blocks of records at a time.
pub const range_blocks = 32
pub const range_size = range_blocks * block_size

// Each field's records are in order.
pub data Targets { by_field: List<List<u32>> }

pub fn Targets.new(field_count: Size) -> Targets {
  Targets { by_field: List.filled(field_count, []) }
}

pub fn Targets.count(self) -> Int { @by_field.sum(records => records.size) }

// Adds the blanks that break a block's rare combinations, sparing the first `settled` fields.
pub fn Targets.judge(edit self, block: Size, take rare: List<Rare>, settled: Size) {
  if rare.is_empty() { return }
  if settled > 0 {
    for edit found in rare { found.fields = choice.within_level(found.fields, settled) }
  }

  for field, chosen in ranking.choose_blanks(rare, @by_field.size) {
    edit records = @by_field[field]
    marks.each(chosen, offset => records.push(u32(block * block_size + offset)))
  }
}

// Joins the targets of each range of records.
pub fn Targets.join(ranges: [Targets], field_count: Size) -> Targets {
  by_field = parallel.filled_by(field_count, field => {
    var records = List<u32>()
    records.reserve_exact(ranges.sum(range => range.by_field[field].size))
    for range in ranges { records.extend(range.by_field[field]) }
    records
  })

  Targets { by_field }
}
