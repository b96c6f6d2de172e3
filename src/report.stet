// Says what each field lost. It gives only numbers, since the rare answers are what's being hidden.
import bitset { BitSet }
import unicode
import ./column { Column }

// `answers` counts the cells that weren't blank in the survey, and `categories` the different ones.
// A category is lost if the copy doesn't show it at all.
data Loss { answers: Int, blanked: Int, categories: Int, categories_lost: Int }

// Compares the chosen fields of the survey with those of its copy.
pub fn describe(names: [Text], original: [Column], published: [Column]) -> Text {
  require names.size > 0, original.size == names.size, published.size == names.size

  var rows: List<List<Text>> = [["field", "answers", "blanked", "share", "categories", "lost"]]
  var changed = BitSet.new()
  for field, name in names {
    loss = measure(original[field], published[field])
    rows.push([
      name,
      "{loss.answers}",
      "{loss.blanked}",
      percentage(loss.blanked, loss.answers),
      "{loss.categories}",
      "{loss.categories_lost}",
    ])

    var blanked = original[field].answered()
    blanked.remove_all(published[field].answered())
    changed.add_all(blanked)
  }

  grid = unicode.format_table(rows, [:left, :right, :right, :right, :right, :right])
  "{grid}\n{changed.count()} of {original[0].codes.size} records lost an answer.\n"
}

fn measure(original: Column, published: Column) -> Loss {
  answers = original.codes.count(code => code != column.blank)
  categories = category_count(original)
  Loss {
    answers,
    blanked: answers - published.codes.count(code => code != column.blank),
    categories,
    categories_lost: categories - category_count(published),
  }
}

fn category_count(answers: Column) -> Int {
  var seen = BitSet.new()
  for code in answers.codes {
    if code != column.blank { seen.add(code) }
  }

  seen.count()
}

// It rounds to the nearest tenth, except that 0.0% always means that nothing was lost.
fn percentage(part: Int, whole: Int) -> Text {
  if whole == 0 { return "-" }
  tenths = (1000 * part + whole / 2) / whole
  if tenths == 0 and part > 0 { return "<0.1%" }
  "{tenths / 10}.{tenths % 10}%"
}
