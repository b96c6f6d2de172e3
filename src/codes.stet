// A list of small numbers that takes only as many bytes for each as the largest needs.
import ./marks { FlatMarks, Marks, block_size }

// Equal answers have equal codes.
pub type Code = u32
pub const blank: Code = 0

// The first plane has the lowest byte of each code, and so on. Most fields need just one plane.
pub type Codes { planes: List<List<u8>>, pub readonly limit: u32 } where 0 < planes.size <= 4
  claim 0 < @limit <= 1 << (8 * @planes.size)
  claim every plane in @planes { plane.size == @planes[0].size }
  claim every record in 0..@planes[0].size { spelled(@planes, record) < @limit }

// The record's code, or blank if there's no such record.
pub spec fn Codes.code(self, record: Int) -> Int {
  opaque

  claim 0 <= result < @limit
  claim 0 <= record < @size() or result == blank

  spelled(@planes, record)
}

// How many records have this code.
pub spec fn Codes.count_of(self, code: Int) -> Int { @count_before(@size(), code) }

pub spec fn Codes.count_before(self, end: Int, code: Int) -> Int {
  range_list(0, end).count(record => @code(record) == code)
}

spec fn spelled(planes: [List<u8>], record: Int) -> Int { low_part(planes, record, 4) }

// The number that the record's first few bytes spell.
spec fn low_part(planes: [List<u8>], record: Int, count: Int) -> Int {
  byte_at(planes, 0, record)
    + (if count > 1 { 0x100 * byte_at(planes, 1, record) } else { 0 })
    + (if count > 2 { 0x1_0000 * byte_at(planes, 2, record) } else { 0 })
    + (if count > 3 { 0x100_0000 * byte_at(planes, 3, record) } else { 0 })
}

spec fn byte_at(planes: [List<u8>], place: Int, record: Int) -> Int {
  if 0 <= place < planes.size and 0 <= record < planes[place].size {
    planes[place][record]
  } else {
    0
  }
}

pub fn Codes.all_blank(size: Size, limit: u32) -> Codes {
  require limit > 0
  claim result.size() == size and result.limit == limit
  claim every record: Int { result.code(record) == blank }

  plane_count = 1 + Int(limit > 1 << 8) + Int(limit > 1 << 16) + Int(limit > 1 << 24)
  Codes { planes: List.filled_by(plane_count, _ => List.filled(size, u8(0))), limit }
}

pub fn Codes.of(list: [Code], limit: u32) -> Codes {
  require list.all(code => code < limit)
  claim result.size() == list.size and result.limit == limit
  claim every record, code in list { result.code(record) == code }

  var codes = Codes.all_blank(list.size, limit)
  codes.store(0, list)
  codes
}

pub inline fn Codes.size(self) -> Size { @planes[0].size }

pub inline fn Codes.low_bytes(self) -> [u8] {
  claim result.size == @size()
  claim if @fit_in_bytes() {
    every record, byte in result { byte == @code(record) }
  }

  @planes[0]
}

// Says whether the low bytes are enough to tell any two codes apart.
pub inline fn Codes.fit_in_bytes(self) -> Bool { @planes.size == 1 }

pub inline fn Codes.at(self, record: Int) -> Code {
  claim 0 <= record < @size() and result == @code(record)

  var code = Code(@planes[0][record])
  for place in 1..@planes.size { code = with_byte(code, place, @planes[place][record]) }

  code
}

inline fn with_byte(code: Code, place: Int, byte: u8) -> Code {
  claim if place == 1 and code < 0x100 { result == code + 0x100 * byte }
  claim if place == 2 and code < 0x1_0000 { result == code + 0x1_0000 * byte }
  claim if place == 3 and code < 0x100_0000 { result == code + 0x100_0000 * byte }

  code | (Code(byte) << (8 * place))
}

// Reads the codes from `start` on.
pub inline fn Codes.load(self, start: Size, edit into: [Code]) {
  claim every at, code in into { code == @code(start + at) }

  for at, byte in @planes[0][start..][..into.size] { into[at] = byte }
  for place in 1..@planes.size {
    invariant every k, code in into { code == low_part(@planes, start + k, place) }

    for at, byte in @planes[place][start..][..into.size] {
      into[at] = with_byte(into[at], place, byte)
    }
  }
}

// Visits the codes a block at a time, with the first one's position.
pub inline fn Codes.each_block(self, visit: fn(Size, [Code])) {
  var buffer = [blank; block_size]
  for start in 0..@size() by block_size {
    edit block = buffer[..min(block_size, @size() - start)]
    @load(start, edit block)
    visit(start, block)
  }
}

// Reads these records' codes.
pub inline fn Codes.gather(self, records: [u32], edit into: [Code]) {
  require into.size == records.size
  claim every at, code in into { code == @code(records[at]) }

  low = @planes[0][..]
  for at, record in records { into[at] = low[record] }
  for place in 1..@planes.size {
    invariant every k, code in into { code == low_part(@planes, records[k], place) }

    plane = @planes[place][..]
    for at, record in records { into[at] = with_byte(into[at], place, plane[record]) }
  }
}

pub inline fn Codes.store(edit self, start: Size, codes: [Code]) {
  proved require every code in codes { code < @limit }
  claim @size() == old @size() and @limit == old @limit
  claim every record in 0..@size() {
    @code(record)
      == if start <= record < start + codes.size {
        codes[record - start]
      } else {
        (old self).code(record)
      }
  }

  for place in 0..@planes.size { store_bytes(edit @planes[place], start, codes, place) }
}

inline fn store_bytes(edit plane: [u8], start: Size, codes: [Code], place: Int) {
  proved require 0 <= place < 4
  claim every record, byte in plane {
    byte
      == if start <= record < start + codes.size {
        byte_of_code(codes[record - start], place)
      } else {
        (old plane)[record]
      }
  }

  edit bytes = plane[start..][..codes.size]
  for at, code in codes { bytes[at] = u8.wrap(code >> (8 * place)) }
}

spec fn byte_of_code(code: Int, place: Int) -> Int {
  match place {
    0 => code % 0x100
    1 => code / 0x100 % 0x100
    2 => code / 0x1_0000 % 0x100
    else => code / 0x100_0000 % 0x100
  }
}

// Stores another list's codes from `start` on, each with the new code that's listed for it.
pub simd fn Codes.store_renumbered(edit self, start: Size, source: Codes, new_codes: [Code]) {
  require start + source.size() <= @size()
  require source.limit <= new_codes.size, new_codes.all(code => code < @limit)
  claim @size() == old @size() and @limit == old @limit
  claim every record in 0..@size() {
    @code(record)
      == if start <= record < start + source.size() {
        new_codes[source.code(record - start)]
      } else {
        (old self).code(record)
      }
  }

  var buffer = [blank; block_size]
  for number in 0..source.size().ceil_div(block_size) {
    invariant every record in 0..@size() {
      @code(record)
        == if start <= record < start + min(block_size * number, source.size()) {
          new_codes[source.code(record - start)]
        } else {
          (old self).code(record)
        }
    }

    done = block_size * number
    edit block = buffer[..min(block_size, source.size() - done)]
    source.load(done, edit block)
    for edit code in block { code = new_codes[code] }
    @store(start + done, block)
  }
}

pub inline fn Codes.blank_out(edit self, record: Size) {
  claim @size() == old @size() and @limit == old @limit
  claim every other in 0..@size() {
    @code(other) == if other == record { blank } else { (old self).code(other) }
  }

  claim every code: Int {
    @count_of(code)
      == (old self).count_of(code) - Int(code == (old self).code(record)) + Int(code == blank)
  } by {
    count_differs_at(
      range_list(0, @size()),
      record,
      other => @code(other) == code,
      other => (old self).code(other) == code,
    )
  }

  for edit plane in @planes { plane[record] = 0 }
}

// Returns a list of just these records' codes.
pub fn Codes.select(self, records: [u32]) -> Codes {
  Codes { planes: @planes.map(plane => select_bytes(plane, records)), limit: @limit }
}

pub fn select_bytes(bytes: [u8], records: [u32]) -> List<u8> {
  records.map(record => bytes[record])
}

// Returns the records that have this code.
pub simd fn Codes.matching(self, code: Code) -> FlatMarks {
  var found = List.filled(@size().ceil_div(64), u64.max_value())
  for place, plane in @planes {
    marks.merge_equal(edit found, plane, u8.wrap(code >> (8 * place)), (word, bits) => word & bits)
  }

  found
}

// Returns the records that aren't blank, by block.
pub simd fn Codes.answered(self) -> List<Marks> {
  claim result.size == @size().ceil_div(block_size)
  claim every record: Int { marks.includes(result, record) == (@code(record) != blank) }

  List.filled_by(@size().ceil_div(block_size), block => @answered_in(block))
}

inline fn Codes.answered_in(self, block: Size) -> Marks {
  proved require block_size * block < @size()
  claim every at in 0..block_size {
    marks.is_marked(result, at) == (@code(block_size * block + at) != blank)
  }

  var records = marks.of_nonzero(@planes[0].chunk_up_to(block, block_size))
  for place in 1..@planes.size {
    invariant every at in 0..block_size {
      marks.is_marked(records, at) == (low_part(@planes, block_size * block + at, place) != 0)
    }

    records = marks.either(records, marks.of_nonzero(@planes[place].chunk_up_to(block, block_size)))
  }

  records
}

// Returns the number of records that have each code.
pub fn Codes.counts(self) -> List<u32> {
  claim result.size == @limit
  claim every code, count in result { count == @count_of(code) }

  if @fit_in_bytes() { return count_bytes(@planes[0])[..@limit].list() }

  var counts = List.filled(@limit, u32(0)), buffer = [blank; block_size]
  for number in 0..@size().ceil_div(block_size) {
    start = block_size * number
    edit block = buffer[..min(block_size, @size() - start)]
    @load(start, edit block)
    for at, found in block {
      invariant every code, count in counts { count == @count_before(start + at, code) }

      counts[found] += 1
    }
  }

  counts
}

// Neighbors often have the same answer, so they're counted apart, and don't wait for each other.
fn count_bytes(bytes: [u8]) -> [u32; 256] {
  claim every byte in 0..256 { result[byte] == occurrences(bytes, bytes.size, byte) }

  var counts = [[u32(0); 256]; 8]
  for at in 0..bytes.size / 8 {
    invariant every byte in 0..256 { total(counts, byte) == occurrences(bytes, 8 * at, byte) }

    eight = bytes[8 * at..][..8]
    for k in 0..8 {
      invariant every byte in 0..256 { total(counts, byte) == occurrences(bytes, 8 * at + k, byte) }

      counts[k][eight[k]] += 1
    }
  }

  for at in bytes.size / 8 * 8..bytes.size {
    invariant every byte in 0..256 { total(counts, byte) == occurrences(bytes, at, byte) }

    counts[0][bytes[at]] += 1
  }

  var totals = [u32(0); 256]
  for byte in 0..256 {
    invariant every done in 0..byte { totals[done] == total(counts, done) }

    for k in 0..8 { totals[byte] += counts[k][byte] }
  }

  totals
}

spec fn occurrences(bytes: [u8], end: Int, byte: Int) -> Int {
  range_list(0, end).count(at => bytes.get(at) is some(found) and found == byte)
}

spec fn total(counts: [[u32; 256]; 8], byte: Int) -> Int {
  require 0 <= byte < 256

  counts[0][byte]
    + counts[1][byte]
    + counts[2][byte]
    + counts[3][byte]
    + counts[4][byte]
    + counts[5][byte]
    + counts[6][byte]
    + counts[7][byte]
}
