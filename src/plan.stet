// Lays out the tables that count every combination of the fields.
//
// The fields are put in order of how many answers they have. A pair of fields has a table with a
// row for each pair of answers, and a triple is counted in the rows of its two largest fields.
// Fields with few answers are grouped, with a lane of the row for each answer, so that one addition
// counts a triple for every field in the group. The first group's first lane counts the pair
// itself.
import ./counters { Lanes, lane_count }
import ./ranking { FieldSet }

pub const pair_lane: Lanes = 1

// A field of a group. Its codes from 1 up have these lanes, in order.
pub data Member { field: Size, lanes: Lanes }

// A field that makes a triple with a pair. `set` is the triple's place in the Plan's `sets`, and
// there are no `lanes` unless the field is in a group.
pub data Third { field: Size, set: u32, lanes: Lanes = 0 }

// The part of a group that a pair counts.
pub data LaneUse { group: Size, lanes: Lanes, thirds: List<Third> }

// Each of the `others` has too many answers for a group, and gets a table of its own.
pub data PairPlan {
  first: Size,
  second: Size,
  set: u32,
  lane_uses: List<LaneUse>,
  others: List<Third>,
}

pub fn PairPlan.has_third(self, field: Size) -> Bool {
  @others.any(third => third.field == field)
    or @lane_uses.any(lane_use => lane_use.thirds.any(third => third.field == field))
}

// `sets` starts with the single fields, in their own order. The slowest pairs come first.
pub data Plan { groups: List<List<Member>>, pairs: List<PairPlan>, sets: List<FieldSet> }

// Each field's codes are below its limit.
pub fn Plan.new(limits: [u32], max_size: Int) -> Plan {
  fields = List.filled_by(limits.size, field => Size(field))
  var sets: List<FieldSet> = fields.map(field => [u32(field); 3]), pairs = List<PairPlan>()
  if max_size == 1 { return Plan { groups: [], pairs, sets } }

  order = fields.sorted_by(field => limits[field])
  groups = group_fields(if max_size == 3 { order[..max(order.size - 2, 0)] } else { [] }, limits)
  for b in reverse 0..order.size {
    for a in reverse b + 1..order.size {
      thirds = order[..if max_size == 3 { b } else { 0 }]
      pairs.push(plan_pair(order[a], order[b], thirds, groups, edit sets))
    }
  }

  Plan { groups, pairs, sets }
}

// Groups the first of these fields, for as long as at least two fit in a row.
fn group_fields(fields: [Size], limits: [u32]) -> List<List<Member>> {
  var groups: List<List<Member>> = [[]], used = pair_lane.count_ones()
  for at, field in fields {
    answers = Int(limits[field]) - 1
    if answers >= lane_count { break }
    if used + answers > lane_count {
      next = fields.get(at + 1) else break
      if answers + limits[next] - 1 > lane_count { break }
      groups.push([])
      used = 0
    }

    groups[groups.size - 1].push(Member { field, lanes: ((Lanes(1) << answers) - 1) <<% used })
    used += answers
  }

  groups
}

// The groups hold the first of the `thirds`, in the same order.
fn plan_pair(
  first: Size,
  second: Size,
  thirds: [Size],
  groups: [List<Member>],
  edit sets: List<FieldSet>,
) -> PairPlan {
  set = u32(sets.size)
  sets.push([u32(first), u32(second), u32(second)])
  for third in thirds { sets.push([u32(first), u32(second), u32(third)]) }

  var lane_uses = List<LaneUse>(), done = 0
  for group, members in groups {
    if group > 0 and done == thirds.size { break }
    var lane_use = LaneUse { group, lanes: if group == 0 { pair_lane } else { 0 }, thirds: [] }
    for member in members.first_items(thirds.size - done) {
      done += 1
      lane_use.lanes |= member.lanes
      lane_use.thirds.push(Third { field: member.field, set: set + u32(done), lanes: member.lanes })
    }

    lane_uses.push(lane_use)
  }

  var others = List<Third>()
  for at in done..thirds.size {
    others.push(Third { field: thirds[at], set: set + u32(at + 1) })
  }

  PairPlan { first, second, set, lane_uses, others }
}
