import random
import ./codes { Codes }

const sets: List<FieldSet> = [[0, 0, 0], [2, 2, 2], [1, 0, 0], [2, 1, 1], [0, 2, 2], [2, 0, 1]]

// The last field has codes that differ only above their low byte.
fn sample_columns(record_count: Size) -> List<Column> {
  var rng = random.new(1)
  [(40, 1), (3, 1), (30, 128)].map(((spread, step)) => {
    list = List.filled_by(record_count, _ => Code(rng.below(rng.below(spread) + 1) * step + 1))
    Column(Codes.of(list, u32(spread * step + 1)))
  })
}

test "it finds the records that show a lead, whether or not its anchor is listed" {
  var columns = sample_columns(each(40, 3000)), index = Index(3)
  for record in 0..12 {
    leads = List.filled_by(sets.size, set => {
      Lead { set: u32(set), codes: arrays.map(sets[set], field => columns[field].codes.at(record)) }
    })

    by_field = Buckets.of([leads[..]], 3, lead => anchor_field(lead, sets, columns))
    found = index.follow([by_field], sets, columns).flat_map(batch => copy batch.items)
    for lead in leads {
      fields = sets[lead.set]
      shown = found
        .filter(sighting => sighting.set == lead.set)
        .map(sighting => Int(sighting.record))
        .filter(other => fields.all(field => columns[field].is_answered(other)))
      expect shown == List.filled_by(columns[0].size(), other => other).filter(other => {
        arrays.map(fields, field => columns[field].codes.at(other)) == lead.codes
      })
    }

    columns[record % 3].blank_out([u32(record)])
  }
}

test "matches are found at the edges of words and stretches" {
  stretch = 64 * stretch_words
  size = each(0, 1, 63, 64, 65, 128, stretch - 1, stretch, stretch + 1, stretch + 64, stretch + 70)
  expected = Set.of([0, 62, 63, 64, stretch - 1, stretch, size - 2, size - 1])
    .keys()
    .sorted()
    .filter(at => 0 <= at < size)
  var bytes = List.filled(size, u8(0)), found = List<Int>()
  for at in expected { bytes[at] = 7 }
  var matches = [Match { at: 0, bits: 0 }; stretch_words + 1]
  find_matches(bytes, bytes, 7, 7, edit matches, at => found.push(at))
  expect found == expected
}
