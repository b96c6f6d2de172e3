// A list of small numbers that takes only as many bytes for each as the largest needs.
import ./marks { Marks, block_size }

// Equal answers have equal codes.
pub type Code = u32
pub const blank: Code = 0

// All the codes are below `limit`. The first plane has the lowest byte of each, and so on. Most
// fields need just one plane.
pub type Codes { planes: List<List<u8>>, pub readonly limit: u32 } where planes.size > 0

pub fn Codes.all_blank(size: Size, limit: u32) -> Codes {
  require limit > 0

  plane_count = max(1, (limit - 1).bit_width().ceil_div(8))
  Codes { planes: List.filled_by(plane_count, _ => List.filled(size, u8(0))), limit }
}

pub fn Codes.of(list: [Code], limit: u32) -> Codes {
  var codes = Codes.all_blank(list.size, limit)
  codes.store(0, list)
  codes
}

pub inline fn Codes.size(self) -> Size { @planes[0].size }
pub inline fn Codes.low_bytes(self) -> [u8] { @planes[0] }

// Says whether the low bytes are enough to tell any two codes apart.
pub inline fn Codes.fit_in_bytes(self) -> Bool { @planes.size == 1 }

pub inline fn Codes.at(self, record: Int) -> Code {
  var code = blank
  for plane in reverse @planes { code = (code << 8) | plane[record] }
  code
}

// Reads the codes from `start` on.
pub inline fn Codes.load(self, start: Size, edit into: [Code]) {
  for at, byte in @planes[0][start..][..into.size] { into[at] = byte }
  for place in 1..min(@planes.size, 4) {
    for at, byte in @planes[place][start..][..into.size] { into[at] |= Code(byte) << (8 * place) }
  }
}

// Visits the codes a block at a time, with the first one's position.
pub inline fn Codes.each_block(self, visit: fn(Size, [Code])) {
  var buffer = [blank; block_size]
  for start in 0..@size() by block_size {
    edit block = buffer[..min(block_size, @size() - start)]
    @load(start, edit block)
    visit(start, block)
  }
}

// Reads these records' codes.
pub inline fn Codes.gather(self, records: [u32], edit into: [Code]) {
  require into.size == records.size

  low = @planes[0][..]
  for at, record in records { into[at] = low[record] }
  for place in 1..min(@planes.size, 4) {
    plane = @planes[place][..]
    for at, record in records { into[at] |= Code(plane[record]) << (8 * place) }
  }
}

pub inline fn Codes.store(edit self, start: Size, codes: [Code]) {
  for place in 0..min(@planes.size, 4) {
    edit bytes = @planes[place][start..][..codes.size]
    for at, code in codes { bytes[at] = u8.wrap(code >> (8 * place)) }
  }
}

// Stores another list's codes from `start` on, each with the new code that's listed for it.
pub simd fn Codes.store_renumbered(edit self, start: Size, source: Codes, new_codes: [Code]) {
  var buffer = [blank; block_size]
  for done in 0..source.size() by block_size {
    edit block = buffer[..min(block_size, source.size() - done)]
    source.load(done, edit block)
    for edit code in block { code = new_codes[code] }
    @store(start + done, block)
  }
}

pub fn Codes.blank_out(edit self, records: [u32]) {
  for edit plane in @planes {
    for record in records { plane[record] = 0 }
  }
}

// Returns a list of just these records' codes.
pub fn Codes.select(self, records: [u32]) -> Codes {
  Codes { planes: @planes.map(plane => select_bytes(plane, records)), limit: @limit }
}

pub fn select_bytes(bytes: [u8], records: [u32]) -> List<u8> {
  records.map(record => bytes[record])
}

// Returns the records that aren't blank, by block.
pub simd fn Codes.answered(self) -> List<Marks> {
  var answered = List.filled(@size().ceil_div(block_size), marks.nobody)
  for plane in @planes {
    for block, edit records in answered {
      found = marks.of_items(plane.chunk_up_to(block, block_size), byte => byte != 0)
      records = marks.either(records, found)
    }
  }

  answered
}

// Returns the number of records that have each code.
pub fn Codes.counts(self) -> List<u32> {
  if @fit_in_bytes() { return count_bytes(@planes[0])[..@limit].list() }

  var counts = List.filled(@limit, u32(0))
  @each_block((_, block) => {
    for code in block { counts[code] += 1 }
  })

  counts
}

// Neighbors often have the same answer, so they're counted apart, and don't wait for each other.
fn count_bytes(bytes: [u8]) -> [u32; 256] {
  var counts = [[u32(0); 256]; 8]
  for at in 0..bytes.size / 8 {
    eight = bytes[8 * at..][..8]
    for k in 0..8 { counts[k][eight[k]] += 1 }
  }

  for byte in bytes[bytes.size / 8 * 8..] { counts[0][byte] += 1 }
  for k in 1..8 {
    for byte in 0..256 { counts[0][byte] += counts[k][byte] }
  }

  counts[0]
}
