// A flat array of exact counts that takes about a byte for each.
//
// Nearly all counts are small, and small tables stay in the cache. So the array has only each
// count's lowest byte, and the few counts that pass 255 carry into a small table.
import masks
import ./carries { Carries }
import ./marks

// This many neighboring counters make a row, which one vector instruction can add to. Each of them
// is a lane, and a `Lanes` has a bit for each.
pub const lane_count = 64
pub type Lanes = u64

// A slot's count is its byte of `low`, plus 256 for each of its `carries`.
pub type Counters { low: List<u8> = [], carries: Carries = Carries.new() }

pub fn Counters.new(slot_limit: Size) -> Counters {
  Counters { low: List.filled(slot_limit.round_up(lane_count), 0) }
}

// Sets every count to zero, and keeps the memory.
pub fn Counters.reset(edit self, slot_limit: Size) {
  @low.clear()
  @low.grow_to(slot_limit.round_up(lane_count), 0)
  @carries = Carries.new()
}

pub fn Counters.count(self, slot: Int) -> Int { 256 * @carries.of(slot) + @low[slot] }

pub inline fn Counters.is_used(self, slot: Int) -> Bool { @low[slot] != 0 or @count(slot) != 0 }

// The slot's count has to be zero.
pub fn Counters.set(edit self, slot: Int, count: Size) {
  @low[slot] = u8(count % 256)
  if count >= 256 { @carries.add(slot, u32(count / 256)) }
}

// Adds an amount to a slot, for each number below `count`.
pub inline fn Counters.add(edit self, count: Size, slot_and_amount: fn(Size) -> (Int, u8)) {
  edit low = @low[..]
  for at in 0..count {
    (slot, amount) = slot_and_amount(at)
    sum = low[slot] +% amount
    low[slot] = sum
    if sum < amount { carry(edit @carries, slot) }
  }
}

// Adds one to some lanes of each row: those that `lanes_of` gives for the row's place in the list,
// if they're wanted.
pub inline fn Counters.add_lanes(
  edit self,
  rows: [u32],
  wanted: Lanes,
  lanes_of: fn(Size) -> Lanes,
) {
  edit low = @low[..]
  wanted_bits = spread(wanted)
  for at, row in rows {
    first = lane_count * Int(row)
    edit bytes = low[first..first + lane_count]
    step = ones_in(lanes_of(at), wanted_bits)
    var sums = [u8(0); lane_count]
    for k in 0..lane_count { sums[k] = bytes[k] +% step[k] }
    for k in 0..lane_count { bytes[k] = sums[k] }

    wrapped = masks.bitmask_x64(k => sums[k] < step[k])
    if wrapped != 0 { carry_lanes(edit @carries, first, wrapped) }
  }
}

// Subtracts each amount, which is 0 or 1, from its slot. A slot is added to `fallen` at the moment
// when its count drops below the floor.
pub fn Counters.remove(edit self, slots: [u32], amounts: [u8], floor: Int, edit fallen: List<Int>) {
  require amounts.size == slots.size, floor > 0

  edit low = @low[..]
  below = u8((floor - 1) % 256)
  for at, slot in slots {
    left = low[slot] -% amounts[at]
    low[slot] = left
    if (amounts[at] != 0) & ((left == below) | (left == 255)) {
      settle(edit @carries, slot, left, floor, edit fallen)
    }
  }
}

// Subtracts one from some lanes of each row, and fills `fallen` as `remove` does.
pub inline fn Counters.remove_lanes(
  edit self,
  rows: [u32],
  wanted: Lanes,
  floor: Int,
  edit fallen: List<Int>,
  lanes_of: fn(Size) -> Lanes,
) {
  require floor > 0

  edit low = @low[..]
  below = u8((floor - 1) % 256)
  wanted_bits = spread(wanted)
  for at, row in rows {
    // These tables have gone cold since the last round.
    if rows.get(at + 8) is some(later) { low.prefetch(lane_count * Int(later)) }
    first = lane_count * Int(row)
    edit bytes = low[first..first + lane_count]
    lanes = lanes_of(at)
    step = ones_in(lanes, wanted_bits)
    var left = [u8(0); lane_count]
    for k in 0..lane_count { left[k] = bytes[k] -% step[k] }
    for k in 0..lane_count { bytes[k] = left[k] }

    unsettled = masks.bitmask_x64(k => (left[k] == below) | (left[k] == 255)) & lanes & wanted
    marks.each_bit(unsettled, lane => {
      settle(edit @carries, first + lane, low[first + lane], floor, edit fallen)
    })
  }
}

// For each row, returns the lanes whose count is from `least` to `most`.
pub simd fn Counters.between(self, least: Int, most: Int) -> List<Lanes> {
  require least > 0

  var found = List.filled(@low.size / lane_count, Lanes(0))
  if least <= min(most, 255) {
    (lowest, span) = (u8(least), u8(min(most, 255) - least))
    low = @low[..]
    for row, edit lanes in found {
      bytes = low[lane_count * row..][..lane_count]
      lanes = masks.bitmask_x64(k => bytes[k] -% lowest <= span)
    }
  }

  @carries.each((slot, carried) => {
    lane = Lanes(1) << (slot % lane_count)
    edit lanes = found[slot / lane_count]
    lanes = if least <= 256 * carried + @low[slot] <= most { lanes | lane } else { lanes & ~lane }
  })

  found
}

// Visits the slots in an answer from `between`.
pub inline fn each_slot(found: [Lanes], visit: fn(Size)) {
  for row, lanes in found {
    marks.each_bit(lanes, lane => visit(lane_count * row + lane))
  }
}

// Gives each lane a byte, which has just that lane's bit of a Lanes, or else is 0.
inline fn spread(lanes: Lanes) -> [u8; lane_count] {
  bytes = lanes.le_bytes()
  var bits = [u8(0); lane_count]
  for k in 0..lane_count { bits[k] = bytes[k / 8] & (u8(1) << (k % 8)) }
  bits
}

// Written this way, it takes four vector instructions.
inline fn ones_in(lanes: Lanes, wanted_bits: [u8; lane_count]) -> [u8; lane_count] {
  bytes = lanes.le_bytes()
  var ones = [u8(0); lane_count]
  for k in 0..lane_count { ones[k] = min(bytes[k / 8] & wanted_bits[k], 1) }
  ones
}

fn carry(edit carried: Carries, slot: Int) { carried.add(slot, 1) }

fn carry_lanes(edit carried: Carries, first: Int, lanes: Lanes) {
  marks.each_bit(lanes, lane => carried.add(first + lane, 1))
}

// Finishes a subtraction that left this byte, and may have to borrow.
fn settle(edit carried: Carries, slot: Int, left: u8, floor: Int, edit fallen: List<Int>) {
  if left == 255 { carried.borrow(slot) }
  if 256 * carried.of(slot) + left == floor - 1 { fallen.push(slot) }
}
