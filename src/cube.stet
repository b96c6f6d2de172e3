// Counts one field with several small ones at once.
//
// A cube is a table with a slot for every way to answer all of its fields. It takes one addition
// for each record, and the counts of its pairs and triples are then sums of its slots.
import ./codes { Codes, blank }
import ./counters { Counters, lane_count }
import ./key_table
import ./marks { block_size }
import ./plan { PairPlan, max_cube_size }

// A slot's number is the sum of each code times its field's stride. The first field's stride is 1.
type Stride = u32 where it <= max_cube_size
data Axis { stride: Stride, limit: u32 }

// The pairs have the same first field, and no thirds but each other's second fields. For each pair,
// this returns the counts for its `lane_uses`, in a row for every key.
pub fn count(fields: [read Codes], pairs: [PairPlan]) -> List<List<Counters>> {
  first = fields[pairs[0].first]
  var axes = Map<Size, Axis>(), size = first.limit
  for pair in pairs {
    axes[pair.second] = Axis { stride: size, limit: fields[pair.second].limit }
    size *= fields[pair.second].limit
  }

  cube = count_slots(first, fields, axes, size)
  pairs.map(pair => pair.lane_uses.map(lane_use => {
    second = axes[pair.second]
    var counts = Counters.new(lane_count * Int(first.limit) * second.limit)
    if lane_use.group == 0 {
      set_lane(
        edit counts,
        sum_slots(cube, first.limit, second, Axis { stride: size, limit: 1 }),
        first.limit,
        second.limit,
        0,
      )
    }

    for third in lane_use.thirds {
      sums = sum_slots(cube, first.limit, second, axes[third.field])
      for code in 1..Int(axes[third.field].limit) {
        lane = third.lanes.trailing_zeros() + code - 1
        set_lane(
          edit counts,
          sums.chunk(code, Int(first.limit) * second.limit),
          first.limit,
          second.limit,
          lane,
        )
      }
    }

    counts
  }))
}

simd fn count_slots(
  first: Codes,
  fields: [read Codes],
  axes: Map<Size, Axis>,
  size: u32,
) -> List<u32> {
  var cube = List.filled(size, u32(0)), buffer = [blank; block_size]
  for start in 0..first.size() by block_size {
    edit slots = buffer[..min(block_size, first.size() - start)]
    first.load(start, edit slots)
    for field, Axis { stride, .. } in axes {
      for at, code in fields[field].low_bytes()[start..][..slots.size] {
        slots[at] += u32(code) * stride
      }
    }

    for slot in slots { cube[slot] += 1 }
  }

  cube
}

// Returns the counts of a triple, by its third code, then its second, and then its first.
simd fn sum_slots(cube: [u32], first_limit: u32, second: Axis, third: Axis) -> List<u32> {
  var sums = List.filled(Int(first_limit) * second.limit * third.limit, u32(0))
  for run in 0..cube.size / first_limit {
    start = u32(run * first_limit)
    place = third.code_in(start) * second.limit + second.code_in(start)
    edit totals = sums.chunk(place, first_limit)
    for code, more in cube.chunk(run, first_limit) { totals[code] += more }
  }

  sums
}

inline fn Axis.code_in(self, slot: u32) -> u32 { slot / @stride % @limit }

// `sums` goes by the pair's second code and then its first. Pairs with a blank are left out.
fn set_lane(edit counts: Counters, sums: [u32], first_limit: u32, second_limit: u32, lane: Int) {
  for second in 1..second_limit {
    for first in 1..first_limit {
      row = Int(key_table.pack(first, second, second_limit))
      counts.set(lane_count * row + lane, sums[second * first_limit + first])
    }
  }
}
