// Says what each field lost. It gives only numbers, since the rare answers are what's being hidden.
import unicode
import ./column { Column }
import ./marks { Marks }

// `answers` counts the cells that weren't blank in the survey, and `categories` the different ones.
// A category is lost if the copy doesn't show it at all.
data Loss { answers: Int, blanked: Int, categories: Int, categories_lost: Int }

// What the report needs to know of a field from before it was blanked.
pub data Original { answered: List<Marks>, answers: Int, categories: Int }

pub fn Original.of(field: Column) -> Original {
  Original {
    answered: field.answered,
    answers: field.answer_count(),
    categories: field.category_count(),
  }
}

// Returns the records that lost their answer, by block.
pub fn Original.blanked_in(self, published: Column) -> List<Marks> {
  List.filled_by(
    @answered.size,
    block => marks.without(@answered[block], published.answered[block]),
  )
}

// Compares the chosen fields of the survey with those of its copy.
pub fn describe(names: [Text], original: [Original], published: [Column]) -> Text {
  require names.size > 0, original.size == names.size, published.size == names.size

  var rows: List<List<Text>> = [["field", "answers", "blanked", "share", "categories", "lost"]]
  var changed = original[0].answered.map(_ => marks.nobody)
  for field, name in names {
    loss = measure(original[field], published[field])
    rows.push([
      name,
      "{loss.answers}",
      "{loss.blanked}",
      percentage(loss.blanked, loss.answers),
      "{loss.categories}",
      "{loss.categories_lost}",
    ])

    for block, records in original[field].blanked_in(published[field]) {
      changed[block] = marks.either(changed[block], records)
    }
  }

  grid = unicode.format_table(rows, [:left, :right, :right, :right, :right, :right])
  "{grid}\n{changed.sum(marks.count)} of {published[0].size()} records lost an answer.\n"
}

fn measure(original: Original, published: Column) -> Loss {
  Loss {
    answers: original.answers,
    blanked: original.answers - published.answer_count(),
    categories: original.categories,
    categories_lost: original.categories - published.category_count(),
  }
}

// It rounds to the nearest tenth, except that 0.0% always means that nothing was lost.
fn percentage(part: Int, whole: Int) -> Text {
  if whole == 0 { return "-" }
  tenths = (1000 * part + whole / 2) / whole
  if tenths == 0 and part > 0 { return "<0.1%" }
  "{tenths / 10}.{tenths % 10}%"
}
