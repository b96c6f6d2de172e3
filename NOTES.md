# Notes

## Open questions about the spec
None.

## Rules that must always hold
1. In the copy, any one, two or three answers that a record shows in the chosen fields are shown by
   at least the required number of records, whatever the priorities.
2. An answer is either as it was given or blank. No record is added, dropped or moved, and the
   fields that weren't chosen stay as they were.
3. An answer is blanked only when it's part of a rare combination with fields of its own level or
   earlier ones, and a field comes out exactly as it would if all later levels' fields were left out
   of the options. Within a record and a level, the field that's in the most rare combinations goes
   first. Without `--keep` or `--priority`, all the fields are one level.
4. The report says exactly how many answers each field lost, and never quotes one of them.
5. A copy comes from just one version of my survey, which no run ever changes. A run that fails, or
   is told to stop by SIGINT, SIGTERM, SIGHUP or SIGQUIT, leaves no half-written copy. One that's
   refused prints no report, and leaves an earlier copy as it was.
6. A kept field never loses an answer. If the kept fields alone show a rare combination, the run is
   refused, and the message never quotes an answer.
7. With a `--blank-as` code, the copy has no empty cell in a chosen field. The code is just a way of
   writing a blank, so the report is the same as without it.

## Other rules
### Counting and blanking
- All of a record's rare combinations decide what's blanked first, and not just the smallest. If its
  age is rare, so is its age with its region, and that counts as one more for both fields. One that
  includes an earlier level's field counts too.
- A blank doesn't stand for any answer, and a record counts toward a combination only if it shows
  all of its values. So a record may be the only one that lacks certain fields.
- A blank may be possible to work out. If a yes-or-no field has one yes, the copy shows only noes
  and one blank, and the report says that the field lost one answer and one category.
- All the records in a round are judged by the same counts, so their order doesn't affect the
  result. A blank is never taken back.

### The survey
- A survey is refused if its header repeats a name, a row has the wrong number of cells, or it has
  more than 500 million records. That limit keeps the tables' slots within 32 bits.
- An empty line isn't a record, and is left out of the copy, even in a survey of one field.
- A cell has the same answer whether or not it's quoted.

### The options
- A repeated option, a field that's chosen twice, an empty list or name, and a `--blank-as` code
  that isn't UTF-8 are all refused.
- A priority needs its number, which may have leading zeros, so 07 is 7, but no sign or spaces.
- `--out` can't be the survey or a pipe, but it can be /dev/null, to get just the report.

### The copy and the report
- The copy keeps the survey's byte-order mark, and ends every row as the survey's header row ends.
  It quotes a cell only where CSV needs that.
- Until it's whole, the copy is a hidden file beside `--out`. Only rule 5's four signals count as
  being told to stop. Any other that ends the run, such as SIGKILL, SIGXCPU, SIGUSR1 or SIGALRM, can
  leave that file, as can a crash or a power cut. The next run with the same `--out` removes it.
- The report's share is rounded to the nearest tenth of a percent, but a loss never shows as 0.0%.

### Which fault is reported
- A run reports the first of these: bad options, a bad survey, an `--out` that is or could be the
  survey, kept fields that are too rare, and a code that clashes with an answer. So a pipe is read
  to its end before `--out` is checked.
- A survey that has changed is reported as that, even if what was read of it would be refused for
  another reason. It fails a run with `--out /dev/null` too.
- If several sets of kept fields tie as the smallest with a rare combination, up to `--max-size`,
  the message names the one whose first field is earliest in `--fields`, then its second, and then
  its third. If a code clashes in several fields, it names the first in `--fields`.
