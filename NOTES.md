# Notes

## Open questions about the spec
None.

## Rules that must always hold
1. In the copy, any one, two or three answers that a record shows in the chosen fields are shown by
   at least the required number of records, whatever the priorities.
2. An answer is either as it was given or blank. No record is added, dropped or moved, and the
   fields that weren't chosen stay as they were.
3. An answer is blanked only when it's part of a rare combination with fields of its own level or
   earlier ones. Within a record and a level, the field that's in the most rare combinations goes
   first. Without `--keep` or `--priority`, all the fields are one level.
4. The report says exactly how many answers each field lost, and never quotes one of them.
5. A copy comes from just one version of my survey, which no run ever changes. A run that fails or
   is told to stop leaves no half-written copy. One that's refused prints no report, and leaves an
   earlier copy as it was.
6. A kept field never loses an answer. If the kept fields alone show a rare combination, there's no
   copy and no report, and the message never quotes an answer.
7. A field comes out exactly as it would if all later levels' fields were left out of the options.
8. With a `--blank-as` code, the copy has no empty cell in a chosen field. The code is just a way of
   writing a blank, so the report is the same as without it.

## Other rules
- All of a record's rare combinations decide what's blanked first, and not just the smallest. If its
  age is rare, so is its age with its region, and that counts as one more for both fields. One that
  includes an earlier level's field counts too.
- A blank doesn't stand for any answer. A record counts toward a combination only if it shows all of
  its values.
- A pattern of blanks isn't a combination, so a record may be the only one that lacks certain fields.
- A blank may be possible to work out. If a yes-or-no field has one yes, the copy shows only noes and
  one blank, and the report says that the field lost one answer and one category.
- Answers are compared exactly. Case and spaces matter, and codes such as NA or 99 are ordinary
  answers. Quoting doesn't matter.
- All the records in a round are judged by the same counts, so their order doesn't affect the result.
  A blank is never taken back.
- The copy keeps the survey's byte-order mark, and ends every row as the survey's header row ends. It
  quotes a cell only where CSV needs that. An empty line isn't a record, and is left out, even in a
  survey of one field.
- A survey is refused if its header repeats a name, or a row has the wrong number of cells.
- A survey that has changed is reported as that, even if what was read of it would be refused for
  another reason. It fails a run with `--out /dev/null` too.
- Until it's whole, the copy is a hidden file beside `--out`. A crash, `kill -9` or a power cut can
  leave that file, and the next run with the same `--out` removes it.
- A survey may have up to 500 million records, which keeps the tables' slots within 32 bits.
- A repeated option, a field that's chosen twice, or an `--out` that is the survey is refused.
  `--out` can't be a pipe, but it can be /dev/null, to get just the report.
- `--out` is checked once the survey has been read, so a pipe is read to its end first, and a bad
  survey is reported before an `--out` that's the survey or already exists.
- A name that has a comma is quoted in `--fields` and `--keep` as it is in CSV. In `--priority` the
  quotes go around its number too, and the number is what follows the last `=`.
- A priority may have leading zeros, so 07 is 7, but no sign or spaces.
- `--keep` and `--priority` are refused if a name isn't in `--fields` or is given twice, in one of
  them or across both, if a number is missing or bad, or if a list or a name is empty.
- Kept fields that are too rare are reported only if the survey and the options are good. The message
  names the smallest set of them that has a rare combination, up to `--max-size`. In a tie, it's the
  set whose first field is earliest in `--fields`, then its second, and then its third.
- The `--blank-as` code is written for the answers that the run blanks, and for the chosen fields'
  cells that were already empty, in kept fields too. It's one piece of text, written as it's given.
  An empty code is the same as none.
- A code that isn't UTF-8 is refused, since the copy is UTF-8.
- A cell that already holds the code is an ordinary answer. A code is refused, with exit code 2 and
  no copy or report, if a chosen field has it or an equal plain number as an answer in the survey,
  and also has a blank in the copy. The message names the first such field in `--fields`. Kept
  fields that are too rare are reported before this.
- Only ordinary spaces are ignored around a plain number, and not tabs or no-break spaces.
- The report's share is rounded to the nearest tenth of a percent, but a loss never shows as 0.0%.
