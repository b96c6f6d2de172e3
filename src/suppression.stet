// Blanks answers until no combination is rare.
//
// A blank lowers the counts of the record's other combinations, which can make them rare in other
// records. So the work goes in rounds. Every record in a round is judged by the same counts, so the
// result doesn't depend on the order of the records, or on the number of cores.
import ./codes { blank }
import ./column { Column }
import ./rarity { Policy }

// The columns are the chosen fields of the same records.
pub fn suppress(edit columns: [Column], policy: Policy) {
  tested claim is_blanked_copy(columns, old columns)

  while rarity.blank_rare(edit columns, policy) > 0 {}
}

// Every record is still in its place, and each of its answers is unchanged or blank.
spec fn is_blanked_copy(published: [Column], original: [Column]) -> Bool {
  published.size == original.size and every field in 0..original.size {
    published[field].size() == original[field].size()
      and every record in 0..original[field].size() {
        published[field].answer(record) == original[field].answer(record)
          or published[field].answer(record) == blank
      }
  }
}
