# rarecheck

Copies a survey's CSV file, and blanks answers until every combination of one, two or three chosen
fields that a record shows is shown by at least a required number of records. It prints a report of
what each field lost.

    stet build -o tmp/rarecheck
    tmp/rarecheck sample.csv --fields age,province,job --min-count 2 --out tmp/public.csv

```text
field     answers  blanked  share  categories  lost
age             9        0   0.0%           2     0
province        9        1  11.1%           3     1
job             9        2  22.2%           3     1

3 of 9 records lost an answer.
```

The nurse in NU loses the province, and the astronaut loses the job. So does the only nurse in ON.
In the report, `answers` counts the cells that weren't already blank, `categories` counts the
different answers, and `lost` counts the categories that no longer appear at all.

| Option | Meaning |
|-|-|
| `-f`, `--fields` | The fields to check, named as in the header. List the most valuable first, since a tie blanks the later one. **Other fields are copied unchecked.** |
| `-k`, `--min-count` | How many records have to show each combination |
| `--max-size` | The most fields in a combination: 1, 2 or the default of 3 |
| `-o`, `--out` | Where to write the copy, which is replaced whole or not at all |

The survey is UTF-8 CSV with a header row, and an empty cell is a blank. The exit code is 1 for a
survey that can't be read, changes during the run or lacks a chosen field, 2 for bad options, and 3
if the copy or the report can't be written.

## How it works
Each answer gets a small code, and a combination's codes are packed into one integer key. Flat
tables count the keys, in about a byte each. They skip the extensions of a rare answer, and of a rare
pair in fields with many answers. In each record, the field that's in the most rare combinations is
blanked, and then the next, until none is left. That can make other records' combinations rare, so
it goes on, round after round. A field with many small categories can lose most of them this way, so
group those first.

| Job | Modules in src/ |
|-|-|
| Read the CSV in pieces, and again for the copy | survey, piece, dictionary, column, codes |
| Count every combination | plan, pair_table, cube, key_table, counters |
| Run a round that judges every record | rarity |
| Run the later rounds, by subtracting each blank and looking up what has become rare | cascade, tally, search |
| Choose what a record loses | ranking, which is tested against choice |

It uses all cores. It keeps only the chosen fields' codes in memory, unless the survey is a pipe or
has line breaks inside its cells. These times are for skewed synthetic answers, with `--min-count 5`
on four cores:

| Records | Chosen fields | Combinations of fields | Time | Memory |
|-:|-:|-:|-:|-:|
| 1,000,000 | 8 | 92 | 0.1 to 0.4 s | 50 to 100 MB |
| 1,000,000 | 18 | 987 | 1.1 s | 170 MB |
| 10,000,000 | 8 | 92 | 1.1 s | 350 MB |
| 100,000 | 50 | 20,875 | 1.2 s | 85 MB |

The first two rows are for this census-like survey of 90 MB:

    python3 slow/census.py 1000000 tmp/census.csv
    time PROGRAM=tmp/rarecheck sh slow/load.sh tmp/census.csv tmp/public.csv

## What's proved, checked and tested
**Proved:**
- Given a record's rare combinations, the plain way of choosing fields to blank breaks every one of
  them, and no field is in more of them than the first that's chosen. The command runs a faster way,
  and that the two agree is only tested.
- Two different pairs of codes that are within their field's range never pack into the same key. The
  vector code that computes those keys, and the keys of more than two codes, are only tested.

**Checked on every run:** before it writes the copy, it counts all the records afresh, and goes on
only if no combination is rare. That uses the same counting code as the rounds. Each piece of the
survey is copied only if its checksum is the same as when its answers were read.

**Only tested:** that the rounds leave each answer unchanged or blank, the counting, that nothing
more is blanked than the rule calls for, reading and writing CSV, and the report. They're compared
with slow, plain versions on generated surveys. A script compares the copy of 40,000 records with
one that separate code makes, and audits the copy of 200,000. Simulated crashes and disk failures
test that the copy is never left half-written.
