import ./model

type Limit = u32 where 1 <= it <= 70

test "every set of fields is counted once, and no two answers share a lane" (
  all_limits: List<Limit>,
  max_size: model.SetSize,
  record_count: u16,
) {
  limits = all_limits.first_items(9).map(limit => u32(limit))
  plan = Plan(limits, max_size, record_count)
  var counted = List.filled_by(limits.size, field => [Size(field)].list())
  for pair in plan.jobs.flat_map(job => plan.pairs[job.start..job.end].list()) {
    counted.push([pair.first, pair.second].sorted())
    for third in pair.lane_uses.flat_map(lane_use => lane_use.thirds) + pair.others {
      expect plan.sets[third.set] == [u32(pair.first), u32(pair.second), u32(third.field)]
      counted.push([pair.first, pair.second, third.field].sorted())
    }
  }

  expect counted.sorted() == model.field_sets(limits.size, max_size).sorted()
  for group, members in plan.groups {
    var taken = if group == 0 { pair_lane } else { 0 }
    for member in members {
      expect member.lanes & taken == 0 and member.lanes.count_ones() == limits[member.field] - 1
      taken |= member.lanes
    }
  }
}

test "small fields are grouped, unless one would be alone" {
  groups = Plan([3, 60, 30, 31, 61, 100, 100, 14], 3, 0).groups
  expect groups.map(members => members.map(member => member.field)) == [[0, 7, 2]]
  expect Plan([33, 33, 33, 50, 50], 3, 0).groups[1].map(member => member.lanes)
    == [0xffff_ffff, 0xffff_ffff_0000_0000]
}
