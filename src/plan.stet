// Lays out the tables that count every combination of the fields.
//
// The fields are put in order of how many answers they have. A pair of fields has a table with a
// row for each pair of answers, and a triple is counted in the rows of its two largest fields.
// Fields with few answers are grouped, with a lane of the row for each answer, so that one addition
// counts a triple for every field in the group. The first group's first lane counts the pair
// itself.
import ./choice { FieldSet }
import ./counters { Lanes, lane_count }

pub const pair_lane: Lanes = 1

// The most slots in a cube, and the most ways to answer its small fields.
pub const max_cube_size = 1 << 19
const max_cube_runs = 1 << 13

// A field of a group. Its codes from 1 up have these lanes, in order.
pub data Member { field: Size, lanes: Lanes }

// A field that makes a triple with a pair. `set` is the triple's place in the Plan's `sets`, and
// there are no `lanes` unless the field is in a group.
pub data Third { field: Size, set: u32, lanes: Lanes = 0 }

// The part of a group that a pair counts.
pub data LaneUse { group: Size, lanes: Lanes, thirds: List<Third> }

// Each of the `others` has too many answers for a group, and gets a table of its own.
pub data PairPlan {
  first: Size,
  second: Size,
  set: u32,
  lane_uses: List<LaneUse>,
  others: List<Third>,
}

pub fn PairPlan.has_third(self, field: Size) -> Bool {
  @others.any(third => third.field == field)
    or @lane_uses.any(lane_use => lane_use.thirds.any(third => third.field == field))
}

// One core counts the pairs from `start` to `end`. There's just one, unless they make a cube.
pub data Job { start: Size, end: Size, is_cube: Bool }

// `sets` starts with the single fields, in their own order. The slowest jobs come first.
pub data Plan {
  groups: List<List<Member>>,
  pairs: List<PairPlan>,
  jobs: List<Job>,
  sets: List<FieldSet>,
}

// Each field's codes are below its limit.
pub fn Plan.new(limits: [u32], max_size: Int, record_count: Size) -> Plan {
  fields = List.filled_by(limits.size, field => Size(field))
  var layout = Plan { groups: [], pairs: [], jobs: [], sets: fields.map(field => [u32(field); 3]) }
  if max_size == 1 { return layout }

  order = fields.sorted_by(field => limits[field])
  layout.groups =
    group_fields(if max_size == 3 { order[..max(order.size - 2, 0)] } else { [] }, limits)

  // A cube's pairs have no thirds outside the groups.
  most_in_cube = if max_size == 3 {
    layout.groups.sum(members => members.size) + 1
  } else {
    order.size
  }

  in_cube = List.filled_by(order.size, a => {
    cube_width(
      limits[order[a]],
      order[..min(a, most_in_cube)].map(field => limits[field]),
      record_count,
    )
  })

  for b in reverse 0..order.size {
    for a in reverse b + 1..order.size {
      if b >= in_cube[a] { layout.add_job(order, a, b, b + 1, max_size, is_cube: false) }
    }
  }

  for a in reverse 0..order.size {
    if in_cube[a] > 0 {
      layout.add_job(order, a, 0, in_cube[a], max_size, is_cube: true)
    }
  }

  layout
}

// Pairs the field at `a` in the order with each of those from `start` to `end`.
fn Plan.add_job(
  edit self,
  order: [Size],
  a: Size,
  start: Size,
  end: Size,
  max_size: Int,
  is_cube: Bool,
) {
  @jobs.push(Job { start: @pairs.size, end: @pairs.size + end - start, is_cube })
  for b in start..end {
    thirds = order[..if max_size == 3 { b } else { 0 }]
    @pairs.push(plan_pair(order[a], order[b], thirds, @groups, edit @sets))
  }
}

// Returns how many of the small fields can share a cube with a larger one. The cube has to stay in
// the cache, and both it and its pairs' tables have to be quicker to go through than the records.
fn cube_width(first_limit: u32, small_limits: [u32], record_count: Size) -> Size {
  var size = Int(first_limit)
  for at, limit in small_limits {
    size *= limit
    fits = limit <= 256
      and size <= min(max_cube_size, record_count / 2)
      and size / first_limit <= max_cube_runs
    if not fits or Int(first_limit) * limit > record_count / 16 { return at }
  }

  small_limits.size
}

// Groups the first of these fields, for as long as at least two fit in a row.
fn group_fields(fields: [Size], limits: [u32]) -> List<List<Member>> {
  var groups: List<List<Member>> = [[]], used = pair_lane.count_ones()
  for at, field in fields {
    answers = Int(limits[field]) - 1
    if answers >= lane_count { break }
    if used + answers > lane_count {
      next = fields.get(at + 1) else break
      if answers + limits[next] - 1 > lane_count { break }
      groups.push([])
      used = 0
    }

    groups[groups.size - 1].push(Member { field, lanes: ((Lanes(1) << answers) - 1) <<% used })
    used += answers
  }

  groups
}

// The groups hold the first of the `thirds`, in the same order.
fn plan_pair(
  first: Size,
  second: Size,
  thirds: [Size],
  groups: [List<Member>],
  edit sets: List<FieldSet>,
) -> PairPlan {
  set = u32(sets.size)
  sets.push([u32(first), u32(second), u32(second)])
  for third in thirds { sets.push([u32(first), u32(second), u32(third)]) }

  var lane_uses = List<LaneUse>(), done = 0
  for group, members in groups {
    if group > 0 and done == thirds.size { break }
    var lane_use = LaneUse { group, lanes: if group == 0 { pair_lane } else { 0 }, thirds: [] }
    for member in members.first_items(thirds.size - done) {
      done += 1
      lane_use.lanes |= member.lanes
      lane_use.thirds.push(Third { field: member.field, set: set + u32(done), lanes: member.lanes })
    }

    lane_uses.push(lane_use)
  }

  var others = List<Third>()
  for at in done..thirds.size {
    others.push(Third { field: thirds[at], set: set + u32(at + 1) })
  }

  PairPlan { first, second, set, lane_uses, others }
}

// Returns the number of ways to choose up to `max_size` of the fields.
pub fn set_count(field_count: Size, max_size: Int) -> Int {
  var total = 0, of_size = 1
  for size in 1..=max_size {
    of_size = of_size * (field_count - size + 1) / size
    total += of_size
  }

  total
}

expect set_count(18, 3) == 987 and set_count(2, 3) == 3 and set_count(5, 1) == 5
