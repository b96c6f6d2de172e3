// The pair is the last two fields. The first field is in a group, and the second is too large.
test "a pair's rows count it and its triples, and skip what's blank or rare" {
  (copies, limit, skips_rare): (Size, u32, Bool) =
    each((1, 71, true), (1, 100_000, true), (40, 71, false))
  records: List<[Code; 4]> = [[1, 9, 5, 6], [2, 9, 5, 6], [0, 0, 5, 6], [1, 9, 7, 6], [1, 9, 0, 6]]
  limits: List<u32> = [3, 70, limit, limit + 1]
  fields = List.filled_by(4, field => {
    Codes.of(records.map(record => record[field]).repeat(copies), limits[field])
  })

  layout = Plan(limits, 3, 0)
  (sheet, pair) = (Sheet(fields.map(field => field), layout), layout.pairs[0])
  var table = KeyTable.new(), showing = Showing.new(), found = [u32(9); 5]
  rows = Rows(sheet, pair, 2, edit table)
  rows.find(sheet, pair, 0, edit found)
  expect rows.skips_rare == skips_rare and (found[3] == 0) == skips_rare and found[4] == 0
  expect rows.pair_in(found[0]) == (6, 5)

  lanes = count_lanes(rows, sheet, pair, false, edit showing)[0]
  expect List.filled_by(3, lane => lanes.count(64 * Int(found[0]) + lane) / copies) == [3, 1, 1]

  showing.count_third(rows.limit, fields[1], edit table)
  table.slots.find([found[0]], [9], edit found[4..])
  expect table.counters.count(found[4]) == 2 * copies
}
