// Helpers for the tests that compare a run with the model.
import ../model { Sample }
import ../priority { Priority }

// Puts an id that isn't chosen in front of the fields, and writes those in reverse order.
pub fn as_csv(rows: model.Rows, names: [Text]) -> Text {
  var text = "id,{names.reversed().join(",")}\n"
  for id, row in rows { text.add("{id},{row.reversed().join(",")}\n") }
  text
}

pub fn names_of(sample: Sample) -> List<Text> {
  List.filled_by(sample.field_count, field => "q{field}")
}

// The command line, without --out. --keep and --priority are in the opposite order to --fields.
pub fn arguments_for(sample: Sample, priorities: [Priority]) -> Text {
  names = names_of(sample)
  var kept = List<Text>(), ranked = List<Text>()
  for field, given in reverse priorities {
    if given is :keep { kept.push(names[field]) }
    if given is :ranked(rank) { ranked.push("{names[field]}={rank}") }
  }

  var arguments = "sample -f {names.join(",")} -k {sample.min_count} --max-size {sample.max_size}"
  if not kept.is_empty() { arguments.add(" --keep {kept.join(",")}") }
  if not ranked.is_empty() { arguments.add(" --priority {ranked.join(",")}") }
  arguments
}
