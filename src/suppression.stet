// Blanks answers until no combination is rare.
//
// A blank lowers the counts of the record's other combinations, which can make them rare in other
// records. So the work goes in rounds. Every record in a round is judged by the same counts, so the
// result doesn't depend on the order of the records, or on the number of cores.
import parallel
import ./choice
import ./column { Column }
import ./rarity { Finding, Policy }

// Records are handled this many at a time, which is one cache line of each Finding.
const block_size = 512

data Cell { field: Size, record: Size }

// The columns are the chosen fields of the same records.
pub fn suppress(edit columns: [Column], policy: Policy) {
  loop {
    findings = rarity.find_rare(columns, policy)
    if findings.is_empty() { return }
    for cell in cells_to_blank(findings, columns.size, columns[0].codes.size) {
      columns[cell.field].codes[cell.record] = column.blank
    }
  }
}

fn cells_to_blank(findings: [Finding], field_count: Size, record_count: Size) -> List<Cell> {
  parallel
    .filled_by(record_count.ceil_div(block_size), block => {
      cells_in_block(findings, field_count, block * block_size)
    })
    .flatten()
}

fn cells_in_block(findings: [Finding], field_count: Size, start: Size) -> List<Cell> {
  var rare_by_record = List.filled_by(block_size, _ => List<[Size]>())
  for finding in findings {
    finding.records.each_in(start, start + block_size, record => {
      rare_by_record[record - start].push(finding.fields)
    })
  }

  var cells = List<Cell>()
  for offset, rare in take rare_by_record {
    for field in choice.fields_to_blank(rare, field_count) {
      cells.push(Cell { field, record: start + offset })
    }
  }

  cells
}
