# rarecheck

Copies a survey's CSV file, and blanks answers until every combination of one, two or three chosen
fields that a record shows is shown by at least a required number of records. It prints a report of
what each field lost.

    stet build -o tmp/rarecheck
    tmp/rarecheck sample.csv --fields age,province,job --min-count 2 --out tmp/public.csv

```text
field     answers  blanked  share  categories  lost
age             9        0   0.0%           2     0
province        9        1  11.1%           3     1
job             9        2  22.2%           3     1

3 of 9 records lost an answer.
```

The nurse in NU loses the province, and the astronaut loses the job. So does the only nurse in ON.
In the report, `answers` counts the cells that weren't already blank, `categories` counts the
different answers, and `lost` counts the categories that no longer appear at all.

| Option | Meaning |
|-|-|
| `-f`, `--fields` | The fields to check, named as in the header. List the most valuable first, since a tie blanks the later one. **Other fields are copied unchecked.** |
| `-k`, `--min-count` | How many records have to show each combination |
| `--max-size` | The most fields in a combination: 1, 2 or the default of 3 |
| `-o`, `--out` | Where to write the copy, which is replaced whole or not at all |

The survey is UTF-8 CSV with a header row, and an empty cell is a blank. The exit code is 1 for a
survey that can't be read or lacks a chosen field, 2 for bad options, and 3 if the copy or the report
can't be written.

## How it works
Each answer gets a small code, and a combination's codes are packed into one integer key. Flat
tables count single answers, then pairs, then triples, and skip any that has a rare part. In each
record, the field that's in the most rare combinations is blanked, and then the next, until none is
left. That can make other records' combinations rare, so the ones that lost a record are counted
again, round after round. A field with many small categories can lose most of them this way, so
group those first.

It uses all cores, and holds the survey in memory. These times are for skewed synthetic answers,
with `--min-count 5` on four cores:

| Records | Chosen fields | Combinations of fields | Time | Memory |
|-:|-:|-:|-:|-:|
| 1,000,000 | 10 | 175 | 1.7 s | 210 MB |
| 10,000,000 | 8 | 92 | 8 s | 1.1 GB |
| 1,000,000 | 20 | 1,350 | 18 s | 450 MB |
| 100,000 | 50 | 20,875 | 15 s | 430 MB |

## What's proved, checked and tested
**Proved:**
- The blanking rounds leave each answer's code unchanged or blank, and in its place. Turning CSV into
  codes and writing the copy are only tested.
- Given a record's rare combinations, the fields that are chosen for blanking break every one of
  them, and no field is in more of them than the first that's chosen. Finding those combinations is
  only tested.
- Two different pairs of codes that are within their field's range never pack into the same key. A
  triple packs its first pair's slot with a third code, and that slots are unique is only tested.

**Checked on every run:** before it writes the copy, it counts all the records again, and stops if
any combination is rare. That uses the same counting code as the rounds.

**Only tested:** the counting, that nothing more is blanked than the rule calls for, and the report.
They're compared with a slow, plain version on generated surveys, and a script audits the copy of
200,000 records with separate code. Simulated crashes and disk failures test that the copy is never
left half-written.
