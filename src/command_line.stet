// Declares the command's options, and reads the ones that cli leaves as text.
import cli
import csv
import system
import ./failure { Failure }
import ./priority { Priority, Rank }
import ./rarity { CombinationSize, MinCount }

pub const swallowed_option = "--blank-as needs a code, and what it was given looks like an option"

// Copies a survey's CSV file, and blanks answers until no combination of them is rare.
//
// Kept fields come first, then ranked ones, and then the rest. No field loses an answer for the
// sake of a later one. For example, this keeps every province, and favors birthplace, then age:
// -f province,birthplace,age,job --keep province --priority birthplace=1,age=2
//
// A blank is an empty cell, unless it's given a code. For example, this writes -9 for each age or
// job that's blanked or was already empty: -f age,job --blank-as -9
pub data Options {
  survey: cli.File,
  fields: Text,  // the fields to check, with commas between. Ties blank the later one
  min_count: MinCount,  // how many records have to show each combination
  max_size: CombinationSize = 3,  // the most fields in a combination
  keep: Text?,  // the fields that may lose nothing. If they alone are too rare, it exits with 4
  priority: Text?,  // ranks fields from 1 to 99. The smallest matters most, and the unranked least
  blank_as: cli.AnyText?,  // what to write for every blank in the chosen fields
  out: cli.File,  // where to write the copy
}

Options is cli.Cli {
  survey as "SURVEY",
  fields as "-f --fields NAMES",
  min_count as "-k --min-count N",
  keep as "--keep NAMES",
  priority as "--priority NAME=N,...",
  blank_as as "--blank-as CODE",
  out as "-o --out COPY"
}

// The list is a row of CSV, so a name that has a comma can be quoted as it is in the header.
fn parse_list(option: Str, list: Str) -> List<Text> {
  malformed = Failure.bad_options("{option} needs names with commas between them")
  [names] = (csv.rows(list, ',') catch _ { fail malformed }) else fail malformed
  if names.has("") { fail malformed }
  names
}

pub fn parse_field_names(list: Str) -> List<Text> {
  names = parse_list("--fields", list)
  for at, name in names {
    if names[..at].has(name) { fail given_twice("--fields", name) }
  }

  names
}

// Returns a priority for each of the chosen fields.
pub fn parse_priorities(names: [Text], kept: Text?, ranked: Text?) -> List<Priority> {
  // Every name in --keep is kept, whatever --priority says.
  claim if succeeds and kept is some(list) {
    parse_list("--keep", list) returns listed and every name in listed {
      names.find(name) is some(field) and field < result.size and result[field] is :keep
    }
  }

  var priorities = names.map(_ => Priority.unranked)
  if kept is some(list) {
    for name in parse_list("--keep", list) {
      field = chosen_field("--keep", name, names)
      if priorities[field] is :keep { fail given_twice("--keep", name) }
      priorities[field] = :keep
    }
  }

  if ranked is some(list) {
    for entry in parse_list("--priority", list) {
      (name, rank) = parse_ranking(entry)
      field = chosen_field("--priority", name, names)
      priorities[field] = match priorities[field] {
        :unranked => :ranked(rank)
        :ranked(_) => fail given_twice("--priority", name)
        :keep => fail Failure.bad_options("--keep and --priority both have \"{name}\"")
      }
    }
  }

  priorities
}

// Splits an entry such as age=2. The name may have an = of its own.
fn parse_ranking(entry: Str) -> (Str, Rank) {
  bad_number = Failure.bad_options(
    "--priority has \"{entry}\", which doesn't end with = and a whole number from 1 to 99"
  )
  (name, some(digits)) = entry.cut_last('=') else fail bad_number
  if name.is_empty() {
    fail Failure.bad_options("--priority has \"{entry}\", which has no name")
  }

  number = digits.parse_digits(10) else fail bad_number
  (name, Rank.of(number) else fail bad_number)
}

expect parse_ranking("age=07") == ("age", 7) and parse_ranking("a=1=99") == ("a=1", 99)

fn chosen_field(option: Str, name: Str, names: [Text]) -> Size {
  names.find(name) else fail Failure.bad_options("{option} has \"{name}\", which isn't in --fields")
}

fn given_twice(option: Str, name: Str) -> Failure { :bad_options("{option} has \"{name}\" twice") }

// The placeholder is the text that the copy has for a blank. It's exactly as it was typed, or else
// empty. Users know it as a code, but in this program that word means an answer's number.
pub fn parse_placeholder(given: cli.AnyText?) -> Text {
  typed = given else return ""
  if looks_like_option(typed.text()) { fail Failure.bad_options(swallowed_option) }
  system.raw_name_bytes(typed.text()).into_text()
    else fail Failure.bad_options("--blank-as isn't UTF-8 text")
}

fn looks_like_option(argument: Str) -> Bool {
  argument.bytes is ['-', '-', third, ..] and third.is_letter()
}

// If --blank-as swallows an option, the parser may stop at that option's value or its absence.
pub fn has_swallowed_option() -> Bool {
  arguments = Env.args().map(argument => "{argument}")
  at = arguments.find("--blank-as") else return false
  arguments.get(at + 1) is some(next) and looks_like_option(next)
}
