import random
import ./codes { Codes }

const sets: List<FieldSet> = [[0, 0, 0], [2, 2, 2], [1, 0, 0], [2, 1, 1], [0, 2, 2], [2, 0, 1]]

// The last field has codes that differ only above their low byte.
fn sample_columns(record_count: Size) -> List<Column> {
  var rng = random.new(1)
  [(40, 1), (3, 1), (30, 128)].map(((spread, step)) => {
    list = List.filled_by(record_count, _ => Code(rng.below(rng.below(spread) + 1) * step + 1))
    Column(Codes.of(list, u32(spread * step + 1)))
  })
}

fn codes_of(columns: [Column], fields: FieldSet, record: Int) -> [Code; 3] {
  [
    columns[fields[0]].codes.at(record),
    columns[fields[1]].codes.at(record),
    columns[fields[2]].codes.at(record),
  ]
}

test "it finds the records that show a lead, whether or not its anchor is listed" {
  var columns = sample_columns(each(40, 3000)), index = Index(3)
  for record in 0..12 {
    leads = List.filled_by(sets.size, set => {
      Lead { set: u32(set), codes: codes_of(columns, sets[set], record) }
    })

    by_field = Buckets.of([leads[..]], 3, lead => anchor_field(lead, sets, columns))
    found = index.find_sightings([by_field], sets, columns).flat_map(batch => copy batch.items)
    for lead in leads {
      fields = sets[lead.set]
      shown =
        found.filter(sighting => sighting.set == lead.set).map(sighting => Int(sighting.record))
      expect shown == List
        .filled_by(columns[0].size(), other => other)
        .filter(other => { codes_of(columns, fields, other) == lead.codes })
    }

    var chosen = Targets(3)
    chosen.by_field[record % 3].push(u32(record))
    index.forget(chosen)
    columns[record % 3].blank_out([u32(record)])
  }
}

test "matches are found at the edges of words and stretches" {
  size = each(1, 63, 64, 65, stretch_size - 1, stretch_size, stretch_size + 1, stretch_size + 70)
  edges = [0, 62, 63, 64, stretch_size - 1, stretch_size, size - 2, size - 1]
  expected = Set.of(edges).keys().sorted().filter(at => 0 <= at < size)
  var list = List.filled(size, Code(1))
  for at in expected { list[at] = 2 }

  // With no records listed, the whole column is searched.
  listing = Listing { starts: [0, 0, 0, 0] }
  found =
    listing.sightings(0, [Lead { set: 0, codes: [2, 2, 2] }], sets, [Column(Codes.of(list, 3))])
  expect found.map(sighting => Int(sighting.record)) == expected
}
