// Blanks answers until no combination is rare.
//
// A blank lowers the counts of the record's other combinations, which can make them rare in other
// records. So the work goes in rounds. Every record in a round is judged by the same counts, so the
// result doesn't depend on the order of the records, or on the number of cores.
import bitset { BitSet }
import parallel
import ./column { Column }
import ./marks { Marks, block_size, block_words }
import ./ranking { Rare }
import ./rarity { Finding, Policy }
import ./suspects { Suspects }

// The columns are the chosen fields of the same records.
pub fn suppress(edit columns: [Column], policy: Policy) {
  tested claim is_blanked_copy(columns, old columns)

  var suspected = Suspects.everyone
  loop {
    losers = choose_losers(rarity.find_rare(columns, policy, suspected), columns)
    if losers.all(BitSet.is_empty) { break }

    suspected = Suspects.of_round(columns, losers, with_pairs: policy.max_size > 1)
    for field, records in losers {
      for record in records.iter() { columns[field].codes[record] = column.blank }
    }
  }

  // A slip in the suspects would publish someone's answers, so count everyone once more.
  if not rarity.find_rare(columns, policy, :everyone).is_empty() {
    panic("a rare combination was left after the last round")
  }
}

// Every record is still in its place, and each of its answers is unchanged or blank.
spec fn is_blanked_copy(published: [Column], original: [Column]) -> Bool {
  published.size == original.size and every field in 0..original.size {
    published[field].codes.size == original[field].codes.size
      and every record, code in published[field].codes {
        code == original[field].codes[record] or code == column.blank
      }
  }
}

// Returns the records to blank in each field.
fn choose_losers(findings: [Finding], columns: [Column]) -> List<BitSet> {
  blocks = parallel.filled_by(columns[0].codes.size.ceil_div(block_size), block => {
    ranking.choose_losers(findings.filter_map(finding => rare_in(finding, block)), columns.size)
  })

  List.filled_by(
    columns.size,
    field => BitSet.of_words(blocks.flat_map(losers => losers[field].list())),
  )
}

fn rare_in(finding: Finding, block: Size) -> Rare? {
  var records = marks.nobody
  for k in 0..block_words {
    records[k] = finding.records.key().get(block_words * block + k) else 0
  }

  if not marks.has_any(records) { return none }
  last = finding.fields.size - 1
  fields = [u32(finding.fields[0]), u32(finding.fields[min(1, last)]), u32(finding.fields[last])]
  Rare { fields, records }
}
