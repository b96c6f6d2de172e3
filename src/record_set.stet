// Some of a survey's records. A few take four bytes each, and many take a bit for every record.
import ./marks { Marks, block_size, nobody }

// A listed record takes as much room as this many marks.
const listed_bits = 32

// The records move from `listed` to `by_block` once that's the smaller.
pub type RecordSet { record_count: Size, listed: List<u32> = [], by_block: List<Marks> = [] }

pub fn RecordSet.new(record_count: Size) -> RecordSet { RecordSet { record_count } }

// Records have to be added in order.
pub inline fn RecordSet.extend(edit self, records: [u32]) {
  if @by_block.is_empty() {
    if listed_bits * (@listed.size + records.size) <= @record_count {
      @listed.extend(records)
      return
    }

    @by_block = List.filled(@record_count.ceil_div(block_size), nobody)
    marks.add_listed(edit @by_block, replace(edit @listed, []))
  }

  marks.add_listed(edit @by_block, records)
}

pub inline fn RecordSet.is_empty(self) -> Bool { @listed.is_empty() and @by_block.is_empty() }

pub inline fn RecordSet.in_block(self, block: Size) -> Marks {
  if not @by_block.is_empty() { return @by_block[block] }

  var records = nobody
  for record in @listed[@listed.partition_point(earlier => earlier / block_size < block)..] {
    if record / block_size > block { break }
    marks.add(edit records, record % block_size)
  }

  records
}

test "each block has its records, however many there are" {
  (record_count, step): (Size, Size) = (3 * block_size + 1, each(1, 31, 32, 33, 511, 512, 1025))
  var set = RecordSet(record_count)
  expect set.is_empty()
  for record in 0..record_count by step { set.extend([u32(record)]) }

  expect not set.is_empty() and set.by_block.is_empty() == (step > listed_bits)
  for record in 0..record_count {
    expect marks.has(set.in_block(record / block_size), record % block_size) == (record % step == 0)
  }
}
