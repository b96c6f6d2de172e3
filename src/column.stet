// One field's answers, with a small number in place of each answer's text.
import ./codes { Code, Codes, blank }
import ./marks { Marks, block_size }

// With this many records, a table's slots still fit in 32 bits, and a triple's key in 63.
pub const max_records = 500_000_000

// `counts` says how many records have each code, and `answered` marks those that aren't blank.
// Codes change as answers die out, and `labels` has the one that each started with.
pub type Column {
  pub readonly codes: Codes,
  pub readonly counts: List<u32>,
  pub readonly answered: List<Marks>,
  labels: List<Code>,
}
  claim @counts.size == @codes.limit and @labels.size == @codes.limit
  claim every code, count in @counts { count == @codes.count_of(code) }
  claim @answered.size == @codes.size().ceil_div(block_size)
  claim every record: Int {
    marks.includes(@answered, record) == (@codes.code(record) != blank)
  }

  // No two codes stand for the same answer.
  claim @labels[blank] == blank and are_rising(@labels)

spec fn are_rising(labels: [Code]) -> Bool {
  every later in 0..labels.size {
    every earlier in 0..later { labels[earlier] < labels[later] }
  }
}

pub fn Column.new(take field: Codes) -> Column {
  claim result.size() == (old field).size()
  claim every record: Int { result.shows(record) == (old field).code(record) }

  labels = List.filled_by(field.limit, code => Code(code))
  Column { counts: field.counts(), answered: field.answered(), labels, codes: field }
}

pub fn Column.size(self) -> Size { @codes.size() }

pub fn Column.answer_count(self) -> Int {
  claim result == range_list(0, @size()).count(record => @shows(record) != blank)

  @size() - @counts[blank]
}

pub fn Column.category_count(self) -> Int {
  claim result == @categories_below(1 << 32)

  proof categories_are_counted(self, @counts.size)
  @counts[1..].count(count => count > 0)
}

// Some record shows this answer.
pub spec fn Column.has_category(self, label: Int) -> Bool {
  any record in 0..@size() { @shows(record) == label }
}

pub spec fn Column.categories_below(self, end: Int) -> Int {
  range_list(1, end).count(label => @has_category(label))
}

// Each code that's in use stands for one category, and no category lies between two codes' labels.
proof fn categories_are_counted(answers: Column, end: Int) {
  require 0 < end <= answers.counts.size
  decreases end
  claim every bound: Int {
    if answers.labels[end - 1] < bound
        and (end == answers.labels.size or bound <= answers.labels[end]) {
      answers.categories_below(bound) == answers.counts[1..end].count(count => count > 0)
    }
  }

  if end > 1 { categories_are_counted(answers, end - 1) }
  label = answers.labels[end - 1]
  next = if end == answers.labels.size { 1 << 32 } else { Int(answers.labels[end]) }
  count_range(range_list(0, answers.size()), record => answers.codes.code(record) == end - 1)
  prove answers.has_category(label) == (answers.counts[end - 1] > 0)
  prove every other: Int {
    if label < other and (end == answers.labels.size or other < next) {
      not answers.has_category(other)
    }
  }

  prove every bound: Int {
    if label < bound and (end == answers.labels.size or bound <= next) {
      answers.categories_below(bound) == answers.categories_below(label + 1)
    }
  } by {
    range_list_join(1, label + 1, bound)
  }
}

pub inline fn Column.is_answered(self, record: Size) -> Bool {
  marks.has(@answered[record / block_size], record % block_size)
}

// Returns the records that show no answer, by block.
pub fn Column.blanks(self) -> List<Marks> {
  claim every record: Int { marks.includes(result, record) == @is_blank(record) }

  var blocks = @answered.map(records => marks.all_but(records))
  for spare in @size()..block_size * blocks.size {
    invariant blocks.size == @answered.size and every record: Int {
      marks.includes(blocks, record)
        == (@is_blank(record) or spare <= record < block_size * blocks.size)
    }

    marks.remove(edit blocks[spare / block_size], spare % block_size)
  }

  blocks
}

// The code that the record's answer had when the column was made, or else blank.
pub spec fn Column.shows(self, record: Int) -> Int { @labels.get(@codes.code(record)) else blank }

pub fn Column.answer(self, record: Int) -> Code {
  claim result == @shows(record)

  @labels[@codes.at(record)]
}

// Every record is still in its place, and its answer is unchanged or blank.
pub spec fn Column.is_blanked_copy_of(self, original: Column) -> Bool {
  @size() == original.size() and every record in 0..@size() {
    @shows(record) == original.shows(record) or @shows(record) == blank
  }
}

// There's such a record, and it shows no answer.
pub spec fn Column.is_blank(self, record: Int) -> Bool {
  0 <= record < @size() and @shows(record) == blank
}

// The record gave an answer, and no longer shows it.
pub spec fn Column.has_lost(self, original: Column, record: Int) -> Bool {
  original.shows(record) != blank and @shows(record) == blank
}

// `answered` marks just the records that show an answer.
pub proof fn marks_agree(answers: Column) {
  claim every record: Int {
    marks.includes(answers.answered, record) == (answers.shows(record) != blank)
  }
}

// The same, of each field.
pub spec fn is_blanked_copy(published: [Column], original: [Column]) -> Bool {
  published.size == original.size
    and every field in 0..original.size { published[field].is_blanked_copy_of(original[field]) }
}

pub fn Column.blank_out(edit self, records: [u32]) {
  claim @is_blanked_copy_of(old self)
  claim every record in 0..@size() {
    @shows(record)
      == if records.any(lost => lost == record) { blank } else { (old self).shows(record) }
  }

  for record in records { @blank_one(record) }
}

inline fn Column.blank_one(edit self, record: Size) {
  claim @size() == old @size() and @labels == old @labels
  claim every other in 0..@size() {
    @codes.code(other) == if other == record { blank } else { (old @codes).code(other) }
  }

  @counts[@codes.at(record)] -= 1
  @counts[blank] += 1
  marks.remove(edit @answered[record / block_size], record % block_size)
  @codes.blank_out(record)
}

// Blanks the answers that fewer records show than the floor. The rest are numbered with no gaps,
// which keeps the tables small.
pub fn Column.keep_from(edit self, floor: Int) {
  claim @is_blanked_copy_of(old self)
  claim every record in 0..@size() {
    @shows(record)
      == if (old @codes).count_of((old @codes).code(record)) < floor {
        blank
      } else {
        (old self).shows(record)
      }
  }

  if @counts[1..].all(count => count >= floor) { return }

  var new_codes = List.filled(@counts.size, blank), labels: List<Code> = [blank]
  for code in 1..@counts.size {
    invariant every each, new_code in new_codes {
      new_code < labels.size
        and labels[new_code]
          == if each < code and @counts[each] >= floor { @labels[each] } else { blank }
    }

    if @counts[code] >= floor {
      new_codes[code] = Code(labels.size)
      labels.push(@labels[code])
    }
  }

  var renumbered = Codes.all_blank(@size(), u32(labels.size))
  renumbered.store_renumbered(0, @codes, new_codes)
  counts = merged_counts(self, new_codes, proof_only(renumbered), labels.size)
  self = Column { answered: renumbered.answered(), codes: renumbered, counts, labels }
}

// Works out the counts of the renumbered codes, without going through the records.
fn merged_counts(
  field: Column,
  new_codes: [Code],
  renumbered: ProofOnly<Codes>,
  limit: Size,
) -> List<u32> {
  proved require new_codes.size == field.counts.size and renumbered.size() == field.size()
  proved require every record in 0..field.size() {
    renumbered.code(record) == new_codes[field.codes.code(record)]
  }

  claim result.size == limit
  claim every code, count in result { count == renumbered.count_of(code) }

  var counts = List.filled(limit, u32(0))
  for done, more in field.counts {
    invariant every code, count in counts {
      count == moved_count(field.codes, renumbered, field.size(), done, code)
    }

    proof moved_counts_grow(field.codes, renumbered, field.size(), done, new_codes[done])
    counts[new_codes[done]] += more
  }

  counts
}

// How many of the records before `end` had a code below `bound`, and now have this one.
spec fn moved_count(was: Codes, now: Codes, end: Int, bound: Int, code: Int) -> Int {
  range_list(0, end).count(record => was.code(record) < bound and now.code(record) == code)
}

proof fn moved_counts_grow(was: Codes, now: Codes, end: Size, from: Int, to: Int) {
  require every record in 0..end { was.code(record) != from or now.code(record) == to }
  claim every code: Int {
    moved_count(was, now, end, from + 1, code)
      == moved_count(was, now, end, from, code)
        + if code == to { was.count_before(end, from) } else { 0 }
  }

  if end > 0 { moved_counts_grow(was, now, end - 1, from, to) }
}
