// One field's answers, with a small number in place of each answer's text.
import ./codes { Code, Codes, blank }
import ./marks { Marks, block_size }

// With this many records, a table's slots still fit in 32 bits, and a triple's key in 63.
pub const max_records = 500_000_000

// `counts` says how many records have each code, and `answered` marks those that aren't blank.
// Codes change as answers die out, and `labels` has the one that each started with.
pub type Column {
  pub readonly codes: Codes,
  pub readonly counts: List<u32>,
  pub readonly answered: List<Marks>,
  labels: List<Code>,
}

pub fn Column.new(take field: Codes) -> Column {
  labels = List.filled_by(field.limit, code => Code(code))
  Column { counts: field.counts(), answered: field.answered(), labels, codes: field }
}

pub fn Column.size(self) -> Size { @codes.size() }
pub fn Column.answer_count(self) -> Int { @size() - @counts[blank] }
pub fn Column.category_count(self) -> Int { @counts[1..].count(count => count > 0) }

pub inline fn Column.is_answered(self, record: Size) -> Bool {
  marks.has(@answered[record / block_size], record % block_size)
}

// Returns the code that the record's answer had when the column was made, or else blank.
pub fn Column.answer(self, record: Int) -> Code { @labels[@codes.at(record)] }

// None of the records may be blank already.
pub fn Column.blank_out(edit self, records: [u32]) {
  for record in records {
    @counts[@codes.at(record)] -= 1
    marks.remove(edit @answered[record / block_size], record % block_size)
  }

  @counts[blank] += u32(records.size)
  @codes.blank_out(records)
}

// Blanks the answers that fewer records show than the floor. The rest are numbered with no gaps,
// which keeps the tables small.
pub fn Column.keep_from(edit self, floor: Int) {
  if @counts[1..].all(count => count >= floor) { return }

  var new_codes = List.filled(@counts.size, blank)
  var labels: List<Code> = [blank], counts: List<u32> = [@counts[blank]]
  for code in 1..@counts.size {
    if @counts[code] < floor {
      counts[blank] += @counts[code]
    } else {
      new_codes[code] = Code(labels.size)
      labels.push(@labels[code])
      counts.push(@counts[code])
    }
  }

  var renumbered = Codes.all_blank(@size(), u32(labels.size))
  renumbered.store_renumbered(0, @codes, new_codes)
  self = Column { answered: renumbered.answered(), codes: renumbered, counts, labels }
}

// Counts the answers afresh, without trusting the running totals.
pub fn Column.recount(edit self) {
  @counts = @codes.counts()
  @answered = @codes.answered()
}
