// rarecheck SURVEY --fields A,B,C --min-count N --out COPY
//
// Writes a copy of a survey in which no combination of the chosen fields' answers is rare, and
// prints a report of what each field lost.
import cli
import cores
import file_details
import io
import system
import ./clash
import ./column { Column }
import ./command_line { Options, parse_field_names, parse_placeholder, parse_priorities }
import ./failure { Failure }
import ./output { write_copy }
import ./priority { Priority, kept_level }
import ./rarity { Policy }
import ./release { Release }
import ./source { Source, read_survey }

// Only write_copy changes a file. It's called only with the blanks that the claims of
// Release.prepare are about, and only once --out has been found not to be the survey.
claim never uses files except [files.read, write_copy]

claim before write_copy(_, _, _, blanks) {
  last Release.prepare returned prepared and prepared.blanks == blanks
}

claim before write_copy(_, _, _, _) { io.is_same_file returned false }

fn refuse_rare_kept_fields(
  columns: [Column],
  names: [Text],
  priorities: [Priority],
  policy: Policy,
) {
  kept = priority.fields_in(priorities, kept_level, kept_level + 1)
  if kept.is_empty() { return }
  rare = rarity.smallest_rare_set(kept.map(field => copy columns[field]), policy) else return
  listed = rare.fields.map(at => names[kept[at]]).join("+")
  fail Failure.too_rare("kept fields are too rare: {listed} (records: {rare.records})")
}

fn run(options: Options) {
  // The audit is of the fields that were asked for, at the minimum and size that were asked for.
  claim before parse_field_names(list) { list == options.fields }
  claim before read_survey(_, chosen, _) {
    any parse_field_names returned listed { listed == chosen }
  }

  claim before Release.prepare(audited, _, applied, _) {
    applied == Policy { min_count: options.min_count, max_size: options.max_size }
      and any read_survey returned input { input.columns == audited }
  }

  // The levels are the ones that were asked for.
  claim before parse_priorities(chosen, kept, ranked) {
    kept == options.keep
      and ranked == options.priority
      and any parse_field_names returned listed { listed == chosen }
  }

  claim before Release.prepare(_, given, _, _) {
    any parse_priorities returned parsed { parsed == given }
  }

  // The empty cells are marked just when there's a placeholder to write in them.
  claim before Release.prepare(_, _, _, has_placeholder) {
    any read_survey(_, _, text) returned _ { has_placeholder == (text != "") }
  }

  // No copy is written with a placeholder that was refused.
  claim before write_copy(_, _, copied, _) {
    any clash.refuse(lookalikes, _, _) returned _ { lookalikes == copied.has_lookalike }
  }

  // The copy is of that same survey, and doesn't replace it.
  claim before write_copy(copy_path, copied_from, copied, _) {
    (any read_survey(source, _, _) returned input {
      identical(source, copied_from) and input.original == copied
    })
      and any Source.open(survey_path) returned source {
        identical(source, copied_from) and io.is_same_file(survey_path, copy_path) returned false
      }
  }

  // Nor does it replace any file that a piped survey could have come from.
  claim before write_copy(copy_path, _, _, _) {
    any Source.open(survey_path) returned _ {
      (any file_details.metadata(path, _) returned found {
        identical(path, survey_path) and found?.kind != :pipe
      }) or any io.stat(path) returned found { identical(path, copy_path) and found?.kind != :file }
    }
  }

  names = parse_field_names(options.fields)
  priorities = parse_priorities(names, options.keep, options.priority)
  placeholder = parse_placeholder(options.blank_as)
  policy = Policy { min_count: options.min_count, max_size: options.max_size }
  source = Source.open(options.survey.path())
  (original, Release { blanks, report }) = {
    input = read_survey(source, names, placeholder)
    output.refuse_overwriting(options.out.path(), options.survey.path(), source)
    refuse_rare_kept_fields(input.columns, names, priorities, policy)

    var published = take input.columns
    prepared = Release.prepare(edit published, priorities, policy, placeholder != "")
    clash.refuse(input.original.has_lookalike, published, names)
    (take input.original, prepared)
  } catch failure {
    // A half-written survey can seem to have any fault.
    source.refuse_if_changed([])
    fail failure
  }

  output.save(options.out.path(), source, original, blanks)
  io.write_stdout(report.describe(names, priorities)) catch e {
    fail Failure.write_failed("the copy was written, but its report wasn't: {e}")
  }
}

// Prints the message on standard error, with any control characters escaped.
fn report_error(exit_code: u8, message: Str) -> u8 {
  io.report(exit_code, "rarecheck: {system.unquoted_line(message)}")
}

fn main() -> u8 {
  cores.use_huge_pages()

  // If a second --fields replaced the first, those fields would be published unchecked.
  options = cli.read<Options>("rarecheck", reject_repeats: true) catch e {
    if command_line.has_swallowed_option() { return report_error(2, command_line.swallowed_option) }
    return cli.report(e)
  }

  run(options) catch failure {
    return match failure {
      :bad_survey(message) => report_error(1, message)
      :bad_options(message) => report_error(2, message)
      :write_failed(message) => report_error(3, message)
      :too_rare(message) => report_error(4, message)
    }
  }

  0
}
