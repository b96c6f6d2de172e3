// A flat array of exact counts that takes about a byte for each.
//
// Nearly all counts are small, and small tables stay in the cache. So the array has only each
// count's lowest byte, and the few counts that pass 255 carry into a Map.
import hint
import masks
import ./marks

// This many neighboring counters make a row, which one vector instruction can add to. Each of them
// is a lane, and a `Lanes` has a bit for each.
pub const lane_count = 32
pub type Lanes = u32

// A slot's count is its byte of `low`, plus 256 for each of its `carries`.
pub type Counters { low: List<u8> = [], carries: Map<Int, Int> = Map() }

pub fn Counters.new(slot_limit: Size) -> Counters {
  Counters { low: List.filled(slot_limit.round_up(lane_count), 0) }
}

// Sets every count to zero, and keeps the memory.
pub fn Counters.reset(edit self, slot_limit: Size) {
  @low.clear()
  @low.grow_to(slot_limit.round_up(lane_count), 0)
  @carries.clear()
}

pub fn Counters.count(self, slot: Int) -> Int { 256 * (@carries.get(slot) else 0) + @low[slot] }

pub inline fn Counters.is_used(self, slot: Int) -> Bool { @low[slot] != 0 or @count(slot) != 0 }

pub fn Counters.set(edit self, slot: Int, count: Size) {
  @low[slot] = u8(count % 256)
  if count >= 256 or @carries.has(slot) { @carries[slot] = count / 256 }
}

// Adds each amount to its slot.
pub fn Counters.add(edit self, slots: [u32], amounts: [u8]) {
  require amounts.size == slots.size

  edit low = @low[..]
  for at, slot in slots {
    sum = low[slot] +% amounts[at]
    low[slot] = sum
    if sum < amounts[at] { carry(edit @carries, slot) }
  }
}

// Adds one to the given lanes of each row.
pub simd fn Counters.add_lanes(edit self, rows: [u32], lanes: [Lanes]) {
  require lanes.size == rows.size

  edit low = @low[..]
  for at, row in rows {
    first = lane_count * Int(row)
    edit bytes = low[first..first + lane_count]
    step = minus_one_in(lanes[at])
    var sums = [u8(0); lane_count]
    for k in 0..lane_count { sums[k] = bytes[k] -% step[k] }
    for k in 0..lane_count { bytes[k] = sums[k] }

    wrapped = masks.bitmask_x32(k => sums[k] == 0) & lanes[at]
    if wrapped != 0 { carry_lanes(edit @carries, first, wrapped) }
  }
}

// Subtracts each amount, which is 0 or 1, from its slot. A slot is added to `fallen` at the moment
// when its count drops below the floor.
pub fn Counters.remove(edit self, slots: [u32], amounts: [u8], floor: Int, edit fallen: List<Int>) {
  require amounts.size == slots.size, floor > 0

  edit low = @low[..]
  below = u8((floor - 1) % 256)
  for at, slot in slots {
    left = low[slot] -% amounts[at]
    low[slot] = left
    if (amounts[at] != 0) & ((left == below) | (left == 255)) {
      settle(edit @carries, slot, left, floor, edit fallen)
    }
  }
}

// Subtracts one from the given lanes of each row, and fills `fallen` as `remove` does.
pub simd fn Counters.remove_lanes(
  edit self,
  rows: [u32],
  lanes: [Lanes],
  floor: Int,
  edit fallen: List<Int>,
) {
  require lanes.size == rows.size, floor > 0

  edit low = @low[..]
  below = u8((floor - 1) % 256)
  for at, row in rows {
    first = lane_count * Int(row)
    edit bytes = low[first..first + lane_count]
    step = minus_one_in(lanes[at])
    var left = [u8(0); lane_count]
    for k in 0..lane_count { left[k] = bytes[k] +% step[k] }
    for k in 0..lane_count { bytes[k] = left[k] }

    unsettled = masks.bitmask_x32(k => (left[k] == below) | (left[k] == 255)) & lanes[at]
    marks.each_bit(unsettled, lane => {
      settle(edit @carries, first + lane, low[first + lane], floor, edit fallen)
    })
  }
}

// For each row, returns the lanes whose count is from `least` to `most`.
pub simd fn Counters.between(self, least: Int, most: Int) -> List<Lanes> {
  require least > 0

  var found = List.filled(@low.size / lane_count, Lanes(0))
  if least <= min(most, 255) {
    (lowest, span) = (u8(least), u8(min(most, 255) - least))
    low = @low[..]
    for row, edit lanes in found {
      bytes = low[lane_count * row..][..lane_count]
      lanes = masks.bitmask_x32(k => bytes[k] -% lowest <= span)
    }
  }

  for slot, carried in @carries {
    lane = Lanes(1) << (slot % lane_count)
    edit lanes = found[slot / lane_count]
    lanes = if least <= 256 * carried + @low[slot] <= most { lanes | lane } else { lanes & ~lane }
  }

  found
}

// Visits the slots in an answer from `between`.
pub inline fn each_slot(found: [Lanes], visit: fn(Size)) {
  for row, lanes in found {
    marks.each_bit(lanes, lane => visit(lane_count * row + lane))
  }
}

// Written this way, it takes four vector instructions.
inline fn minus_one_in(lanes: Lanes) -> [u8; lane_count] {
  bytes = lanes.le_bytes()
  var step = [u8(0); lane_count]
  for k in 0..lane_count {
    bit = u8(1) << (k % 8)
    step[k] = if bytes[k / 8] & bit == bit { 255 } else { 0 }
  }

  step
}

fn carry(edit carries: Map<Int, Int>, slot: Int) {
  hint.no_inline()
  carries.increment(slot)
}

fn carry_lanes(edit carries: Map<Int, Int>, first: Int, lanes: Lanes) {
  hint.no_inline()
  marks.each_bit(lanes, lane => carries.increment(first + lane))
}

// Finishes a subtraction that left this byte, and may have to borrow.
fn settle(edit carries: Map<Int, Int>, slot: Int, left: u8, floor: Int, edit fallen: List<Int>) {
  hint.no_inline()
  if left == 255 { carries[slot] -= 1 }
  if 256 * (carries.get(slot) else 0) + left == floor - 1 { fallen.push(slot) }
}
