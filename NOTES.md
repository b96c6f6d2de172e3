# Notes

## Open questions about the spec
- **Which rare combinations decide what's blanked first?** All of them. If a record's age is rare,
  so is its age with its region, and that counts as one more for both fields, although the tables
  skip it. The other reading is to rank by the smallest rare combinations only. It would be as safe,
  and would sometimes blank a different field.
- **Can a blank stand for any answer?** No. A record counts toward a combination only if it shows
  all of its values, since the spec speaks of visible values. Some agencies let a blank match
  anything, which blanks less.
- **Is a pattern of blanks a combination?** No, as a blank isn't a visible value. So a record may be
  the only one that lacks certain fields, and a reader can guess that its answers were unusual.
- **May a blank be possible to work out?** It may. If a yes-or-no field has one yes, the copy shows
  only noes and one blank, and the report says that the field lost one answer and one category.
  Hiding that would take blanks in common answers too, which the spec doesn't ask for.
- **Is an empty line a record in a survey of one field?** No, it's left out, as in any survey. Some
  programs write a lone blank answer that way, and the copy of such a file has fewer rows.

## Rules that must always hold
1. In the copy, any one, two or three answers that a record shows in the chosen fields are shown by
   at least the required number of records.
2. An answer is either as it was given or blank. No record is added, dropped or moved, and the
   fields that weren't chosen stay as they were.
3. An answer is blanked only when it's part of a rare combination, and within a record the field
   that's in the most rare combinations goes first.
4. The report says exactly how many answers each field lost, and never quotes one of them.
5. My survey file is never changed, and a run that fails or is told to stop leaves no half-written
   copy.

## Other rules
- Answers are compared exactly. Case and spaces matter, and codes such as NA or 99 are ordinary
  answers. Quoting doesn't matter.
- All the records in a round are judged by the same counts, so their order doesn't affect the result.
  A blank is never taken back.
- The copy keeps the survey's byte-order mark, and ends every row as the survey's header row ends. It
  quotes a cell only where CSV needs that. An empty line isn't a record, and is left out.
- A survey is refused if its header repeats a name, or a row has the wrong number of cells.
- The survey is read twice. If a record that was checked has changed by the second time, the run
  fails and writes no copy. Rows that were appended meanwhile are left out, and the header is copied
  as it was first read. A change during the first reading starts that again.
- Until it's whole, the copy is a hidden file beside `--out`. A crash, `kill -9` or a power cut can
  leave that file, and the next run with the same `--out` removes it.
- A survey may have up to 500 million records, which keeps the tables' slots within 32 bits.
- A repeated option, a field that's chosen twice, or an `--out` that is the survey is refused.
  `--out` can't be a pipe, but it can be /dev/null, to get just the report.
- A name that has a comma is quoted in `--fields` as it is in CSV.
- The report's share is rounded to the nearest tenth of a percent, but a loss never shows as 0.0%.
