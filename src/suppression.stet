// Blanks answers until no combination is rare.
//
// A blank lowers the counts of the record's other combinations, which can make them rare in other
// records. So the work goes in rounds. Every record in a round is judged by the same counts, so the
// result doesn't depend on the order of the records, or on the number of cores.
import bitset { BitSet }
import parallel
import ./choice
import ./column { Column }
import ./rarity { Finding, Policy }
import ./suspects { Suspects }

// Records are handled this many at a time, which is one cache line of each Finding.
const block_size = 512

data Cell { field: Size, record: Size }

// The columns are the chosen fields of the same records.
pub fn suppress(edit columns: [Column], policy: Policy) {
  claim is_blanked_copy(columns, old columns)

  var suspected = Suspects.everyone
  loop {
    losers = choose_losers(rarity.find_rare(columns, policy, suspected), columns)
    if losers.all(BitSet.is_empty) { break }

    suspected = Suspects.of_round(columns, losers, with_pairs: policy.max_size > 1)
    for field, records in losers {
      for record in records.iter() { columns[field].codes[record] = column.blank }
    }
  }

  // A slip in the suspects would publish someone's answers, so count everyone once more.
  if not rarity.find_rare(columns, policy, :everyone).is_empty() {
    panic("a rare combination was left after the last round")
  }
}

// Every record is still in its place, and each of its answers is unchanged or blank.
spec fn is_blanked_copy(published: [Column], original: [Column]) -> Bool {
  published.size == original.size and every field in 0..original.size {
    published[field].codes.size == original[field].codes.size
      and every record, code in published[field].codes {
        code == original[field].codes[record] or code == column.blank
      }
  }
}

// Returns the records to blank in each field.
fn choose_losers(findings: [Finding], columns: [Column]) -> List<BitSet> {
  var losers = columns.map(_ => BitSet.new())
  if findings.is_empty() { return losers }

  blocks = parallel.filled_by(columns[0].codes.size.ceil_div(block_size), block => {
    cells_in_block(findings, columns.size, block * block_size)
  })

  for cells in blocks {
    for cell in cells { losers[cell.field].add(cell.record) }
  }

  losers
}

fn cells_in_block(findings: [Finding], field_count: Size, start: Size) -> List<Cell> {
  var rare_by_record = List.filled_by(block_size, _ => List<[Size]>())
  for finding in findings {
    finding.records.each_in(start, start + block_size, record => {
      rare_by_record[record - start].push(finding.fields)
    })
  }

  var cells = List<Cell>()
  for offset, rare in take rare_by_record {
    for field in choice.fields_to_blank(rare, field_count) {
      cells.push(Cell { field, record: start + offset })
    }
  }

  cells
}
