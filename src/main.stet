// rarecheck SURVEY --fields A,B,C --min-count N --out COPY
//
// Writes a copy of a survey in which no combination of the chosen fields' answers is rare, and
// prints a report of what each field lost.
import cli
import csv
import io
import system
import ./rarity { CombinationSize, MinCount, Policy }
import ./report
import ./suppression
import ./survey { Survey }

// Copies a survey's CSV file, and blanks answers until no combination of them is rare.
data Options {
  survey: cli.File,
  fields: Text,  // the fields to check, with commas between. Ties blank the later one
  min_count: MinCount,  // how many records have to show each combination
  max_size: CombinationSize = 3,  // the most fields in a combination
  out: cli.File,  // where to write the copy
}

Options is cli.Cli {
  survey as "SURVEY",
  fields as "-f --fields NAMES",
  min_count as "-k --min-count N",
  out as "-o --out COPY"
}

// Each way that a run can fail holds the message for the user.
type Failure = bad_survey(Text) | bad_options(Text) | write_failed(Text)

// The list is a row of CSV, so a name that has a comma can be quoted as it is in the header.
fn parse_field_names(list: Str) -> List<Text> {
  malformed = Failure.bad_options("--fields needs names with commas between them")
  [names] = (csv.rows(list, ',') catch _ { fail malformed }) else fail malformed
  if names.has("") { fail malformed }
  for at, name in names {
    if names[..at].has(name) { fail Failure.bad_options("--fields has \"{name}\" twice") }
  }

  names
}

fn read_survey(text: Str, names: [Text]) -> Survey {
  Survey.read(text, names) catch e {
    fail Failure.bad_survey(match e {
      csv.ParseError(reason) => "the survey isn't valid CSV: {reason}"
      survey.Problem(:no_header) => "the survey has no header row"
      survey.Problem(:unknown_field(name)) => "the survey has no field \"{name}\""
      survey.Problem(:too_many_records) => "the survey has more than 500 million records"
    })
  }
}

fn run(options: Options) {
  names = parse_field_names(options.fields)
  text = io.read_text(options.survey.path()) catch e { fail Failure.bad_survey("{e}") }
  overwrites_survey = io.is_same_file(options.survey.path(), options.out.path()) catch e {
    fail Failure.write_failed("the copy wasn't written: {e}")
  }

  if overwrites_survey { fail Failure.bad_options("--out is the survey itself") }

  original = read_survey(text, names)
  policy = Policy { min_count: options.min_count, max_size: options.max_size }
  var published = copy original.columns
  suppression.suppress(edit published, policy)

  io.save_with(options.out.path(), add => original.write_copy(published, add)) catch e {
    fail Failure.write_failed("the copy wasn't written: {e}")
  }

  io.write_stdout(
    report.describe(names, original.columns.map(report.Original.of), published)
  ) catch e {
    fail Failure.write_failed("the copy was written, but its report wasn't: {e}")
  }
}

// Prints the message on standard error, with any control characters escaped, and returns the code.
fn report_error(exit_code: u8, message: Str) -> u8 {
  io.report(exit_code, "rarecheck: {system.unquoted_line(message)}")
}

fn main() -> u8 {
  // If a second --fields replaced the first, those fields would be published unchecked.
  options = cli.read<Options>("rarecheck", reject_repeats: true) catch e { return cli.report(e) }
  run(options) catch failure {
    return match failure {
      :bad_survey(message) => report_error(1, message)
      :bad_options(message) => report_error(2, message)
      :write_failed(message) => report_error(3, message)
    }
  }

  0
}
