// Says what each field lost. It gives only numbers, since the rare answers are what's being hidden.
import unicode
import ./codes { blank }
import ./column { Column, is_blanked_copy }
import ./marks { Marks, block_size }
import ./priority { Priority }

// `answers` counts the cells that weren't blank in the survey, and `categories` the different ones.
// A category is lost if the copy doesn't show it at all.
pub data FieldSummary { answers: Int, blanked: Int, categories: Int, categories_lost: Int }

// `changed` counts the records that lost an answer.
pub data Report { summaries: List<FieldSummary>, records: Size, changed: Int }

// What the report needs to know of a field from before it was blanked.
pub type Original {
  answered: List<Marks>,
  answers: Int,
  categories: Int,
  pub readonly field: ProofOnly<Column>,
}
  claim @answered == @field.answered
  claim @answers == range_list(0, @field.size()).count(record => @field.shows(record) != blank)
  claim @categories == @field.categories_below(1 << 32)

pub fn Original.of(field: Column) -> Original {
  claim identical(result.field, field)

  Original {
    answered: field.answered,
    answers: field.answer_count(),
    categories: field.category_count(),
    field: proof_only(field),
  }
}

// Returns the records that lost their answer, by block.
pub fn Original.blanked_in(self, published: Column) -> List<Marks> {
  claim result.size == @field.size().ceil_div(block_size)
  claim every record: Int {
    marks.includes(result, record) == published.has_lost(@field, record)
  }

  List.filled_by(
    @answered.size,
    block => marks.without(@answered[block], published.answered[block]),
  )
}

// Each of the report's numbers is what counting the records one at a time would give.
pub spec fn Report.is_exact(self, original: [Column], published: [Column]) -> Bool {
  original.size == published.size == @summaries.size
    and original.size > 0
    and @records == original[0].size()
    and @changed
      == range_list(0, @records).count(record => { is_changed(original, published, record) })
    and every field, summary in @summaries { summary.is_exact(original[field], published[field]) }
}

spec fn is_changed(original: [Column], published: [Column], record: Int) -> Bool {
  any field in 0..min(original.size, published.size) {
    published[field].has_lost(original[field], record)
  }
}

spec fn FieldSummary.is_exact(self, original: Column, published: Column) -> Bool {
  records = range_list(0, original.size())
  labels = range_list(1, 1 << 32)
  @answers == records.count(record => original.shows(record) != blank)
    and @blanked == records.count(record => published.has_lost(original, record))
    and @categories == labels.count(label => original.has_category(label))
    and @categories_lost
      == labels.count(label => original.has_category(label) and not published.has_category(label))
}

// Compares the chosen fields of the survey with those of its copy.
pub fn Report.of(before: [Original], published: [Column]) -> Report {
  require published.size > 0, published.all(field => field.size() == published[0].size())
  spec original = before.map(known => known.field)
  proved require is_blanked_copy(published, original)
  claim result.is_exact(original, published)

  var changed = before[0].answered.map(_ => marks.nobody)
  for field, known in before {
    invariant changed.size == published[0].size().ceil_div(block_size)
    invariant every record: Int {
      marks.includes(changed, record)
        == any done in 0..field { published[done].has_lost(original[done], record) }
    }

    add_all(edit changed, known.blanked_in(published[field]))
  }

  prove marks.marked_before(changed, block_size * changed.size)
      == range_list(0, published[0].size())
        .count(record => is_changed(original, published, record)) by {
    count_range(
      range_list(published[0].size(), block_size * changed.size),
      record => marks.includes(changed, record),
    )
    count_same(
      range_list(0, published[0].size()),
      record => marks.includes(changed, record),
      record => is_changed(original, published, record),
    )
  }

  Report {
    summaries: List.filled_by(before.size, field => measure(before[field], published[field])),
    records: published[0].size(),
    changed: marks.count(changed),
  }
}

fn add_all(edit blocks: [Marks], more: [Marks]) {
  require more.size == blocks.size
  claim every record: Int {
    marks.includes(blocks, record)
      == (marks.includes(old blocks, record) or marks.includes(more, record))
  }

  for block, records in more { blocks[block] = marks.either(blocks[block], records) }
}

fn measure(original: Original, published: Column) -> FieldSummary {
  proved require published.is_blanked_copy_of(original.field)
  claim result.is_exact(original.field, published)

  proof count_difference(
    range_list(1, 1 << 32),
    label => original.field.has_category(label),
    label => published.has_category(label),
  )
  FieldSummary {
    answers: original.answers,
    blanked: original.answers - published.answer_count(),
    categories: original.categories,
    categories_lost: original.categories - published.category_count(),
  }
}

proof fn count_difference(items: [Int], was: fn(Int) -> Bool, still_is: fn(Int) -> Bool) {
  require every item in items { was(item) or not still_is(item) }
  claim items.count(was) - items.count(still_is)
    == items.count(item => was(item) and not still_is(item))
}

// There's a column of priorities only if some field was given one.
pub fn Report.describe(self, names: [Text], priorities: [Priority]) -> Text {
  require names.size == @summaries.size, priorities.size == @summaries.size

  var rows: List<List<Text>> = [["field", "answers", "blanked", "share", "categories", "lost"]]
  for field, summary in @summaries {
    rows.push([
      names[field],
      "{summary.answers}",
      "{summary.blanked}",
      percentage(summary.blanked, summary.answers),
      "{summary.categories}",
      "{summary.categories_lost}",
    ])
  }

  if priorities.any(given => given is not :unranked) {
    rows[0].insert(1, "priority")
    for field, given in priorities { rows[field + 1].insert(1, priority.label_of(given)) }
  }

  grid = unicode.format_table(rows, [:left, :right, :right, :right, :right, :right, :right])
  "{grid}\n{@changed} of {@records} records lost an answer.\n"
}

// It rounds to the nearest tenth, except that 0.0% always means that nothing was lost.
fn percentage(part: Int, whole: Int) -> Text {
  if whole == 0 { return "-" }
  tenths = tenths_of_percent(part, whole)
  if tenths == 0 and part > 0 { return "<0.1%" }
  "{tenths / 10}.{tenths % 10}%"
}

fn tenths_of_percent(part: Int, whole: Int) -> Int {
  require part >= 0, whole > 0
  claim 2 * (result * whole - 1000 * part) <= whole and 2 * (1000 * part - result * whole) < whole

  (1000 * part + whole / 2) / whole
}
