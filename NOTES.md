# Notes

## Open questions about the spec
- **Which rare combinations decide what's blanked first?** All of them. If a record's age is rare,
  so is its age with its region, and that counts as one more for both fields, although the tables
  skip it. The other reading is to rank by the smallest rare combinations only. It would be as safe,
  and would sometimes blank a different field.
- **Can a blank stand for any answer?** No. A record counts toward a combination only if it shows
  all of its values, since the spec speaks of visible values. Some agencies let a blank match
  anything, which blanks less.
- **Is a pattern of blanks a combination?** No, as a blank isn't a visible value. So a record may be
  the only one that lacks certain fields, and a reader can guess that its answers were unusual.

## Rules that must always hold
1. In the copy, any one, two or three answers that a record shows in the chosen fields are shown by
   at least the required number of records.
2. An answer is either as it was given or blank. No record is added, dropped or moved, and the
   fields that weren't chosen stay as they were.
3. An answer is blanked only when it's part of a rare combination, and within a record the field
   that's in the most rare combinations goes first.
4. The report says exactly how many answers each field lost, and never reveals one of them.
5. My survey file is never changed, and a run that fails leaves no half-written copy.
