import random
import ./pair_table { Rows, Sheet, Showing }
import ./plan { Plan }

test "a cube gives the counts that its pairs get one at a time" (seed: u64) {
  var rng = random.new(seed)
  limits = List.filled_by(2 + rng.below(3), _ => u32(1 + rng.below(4)))
  fields = limits.map(limit => Codes.of(List.filled_by(600, _ => u32(rng.below(limit))), limit))
  layout = Plan(limits, 2 + rng.below(2), 600)
  sheet = Sheet(fields.map(field => field), layout)
  expect layout.jobs.all(job => job.is_cube)

  for job in layout.jobs {
    pairs = layout.pairs[job.start..job.end]
    for at, found in count(sheet.fields, pairs) {
      var showing = Showing.new()
      rows = Rows.direct(sheet, pairs[at])
      expected = pair_table.count_lanes(rows, sheet, pairs[at], true, edit showing)[0]
      for slot in 0..lane_count * Int(rows.limit) {
        expect found[0].count(slot) == expected.count(slot)
      }
    }
  }
}
