# rarecheck

rarecheck prepares a survey for publication. Even without a name, a few answers together can single
someone out. If a province has only one astronaut, anyone who knows her can find her record and read
her income.

You choose the fields that could identify someone, and say how many records are enough to hide
among. rarecheck writes a copy of the survey in which some answers are blank, so that any one, two
or three answers that a record shows in those fields are shown by at least that many records. It
never alters an answer, and it reports what each field lost.

## Making a copy
The survey has to be a UTF-8 CSV file with a header row, in which an empty cell is a blank. This
folder has a small one, sample.csv. These commands build the program, and make a copy in which every
combination of age, province and job is shown by at least two records:

    stet build -o tmp/rarecheck
    tmp/rarecheck sample.csv --fields age,province,job --min-count 2 --out tmp/public.csv

```text
field     answers  blanked  share  categories  lost
age             9        0   0.0%           2     0
province        9        1  11.1%           3     1
job             9        2  22.2%           3     1

3 of 9 records lost an answer.
```

The copy, tmp/public.csv, ends with these records:

```text
5,30-39,,nurse,98000
6,60-69,ON,teacher,88000
7,60-69,ON,teacher,91000
8,60-69,ON,,79000
9,60-69,ON,,150000
```

The nurse in NU loses the province, and the astronaut loses the job. So does the only nurse in ON.
In the report, `answers` counts the cells that weren't already blank, `categories` counts the
different answers, and `lost` counts the categories that no longer appear at all.

| Option | Meaning |
|-|-|
| `-f`, `--fields` | The fields to check, named as in the header. List the most valuable first, since a tie at equal priority blanks the later one |
| `-k`, `--min-count` | How many records have to show each combination |
| `--max-size` | The most fields in a combination: 1, 2 or the default of 3 |
| `--keep` | The fields that may lose nothing, as in `province,sex` |
| `--priority` | Ranks fields from 1 to 99, as in `birthplace=1,age=2,education=2`. The smallest matters most |
| `--blank-as` | A code to write for every blank in the chosen fields, such as `NA` or `-9` |
| `-o`, `--out` | Where to write the copy, which is replaced whole or not at all |

## Before you publish
- **Fields that you don't choose are copied unchecked,** as the ids and incomes are above.
- **Two copies of one survey can undo each other's blanks** if they were made with different
  options. Records keep their places, so one copy may show the answer that the other hides.
- **A record that's given twice counts twice,** so remove any duplicates first.
- **A new copy's permissions follow your umask,** and not the survey's. So others may be able to
  read the copy of a private survey.
- **A high `--min-count` can be much slower.** With 20,000 records and 200 fields, a run at 100 took
  over six times as long as one at 5.

## Saying which fields matter most
Use `--keep` and `--priority`, alone or together, to choose which answers to give up first. Here
every age is published, and no job is blanked for the sake of a province:

    tmp/rarecheck sample.csv --fields age,province,job --min-count 2 --out tmp/public.csv \
      --keep age --priority job=1

The fields are settled in levels: the kept fields, then each number from the smallest, and then the
remaining chosen fields. Numbers may be shared or skipped. A level is checked together with the
earlier ones as they now stand, and only its own fields are blanked. So a field comes out exactly as
it would if all later levels' fields were left out of the options. A ranked field can still lose
answers that are rare within its own level or beside an earlier one, as the jobs do here. With
`--priority job=1` alone, only the astronaut's job is blanked.

If the kept fields alone show a rare combination, there's no copy and no report, and an earlier copy
is left alone. The message names the smallest set of them that has one, and says how many records
show one. You can then group those fields' small categories, or give them a priority instead.

## Writing blanks as a code
A blank is an empty cell, unless you give it a code with `--blank-as`:

    tmp/rarecheck sample.csv --fields age,province,job --min-count 2 --out tmp/public.csv \
      --blank-as NA

The report is the same as without the option. The chosen fields' cells that were already empty get
the code too, even in kept fields. Empty cells in other fields stay empty.

Choose a code that isn't an answer. With `--blank-as 99`, a blanked age of 71 would pass for a real
99, and a rare 99 would stay in the copy. So if a chosen field has the code as an answer in the
survey, and has a blank to write, the run exits with 2, and there's no copy and no report.

A later run reads the code as an ordinary answer, so to check a copy again, make it without one.

## What's proved and what's only tested
The proofs start from the answers that were read for each chosen field, and end at the list of cells
to write as blanks. Reading the options and the CSV, and writing the copy and the report, are only
tested. No proof says that a run won't crash or run out of memory. src/release.stet has the main
claims.

These things are proved for every survey:
- **Answers are only blanked.** Every record stays in its place, with each answer unchanged or
  blank. The cells to write as blanks are exactly the answers that were lost, and with a
  `--blank-as` code, the chosen fields' cells that were already empty.
- **A field in `--keep` never loses an answer.**
- **A `--blank-as` code reaches every blank** in the chosen fields.
- **A code that's found among a field's answers stops the copy,** if that field has a blank. The
  search misses no cell that has the code. For a plain number, it misses no cell that the comparison
  calls equal. That comparison, that the code is found only where it's an answer, and that the
  search and the refusal are given the right code and fields, are only tested.
- **Later levels cost nothing.** A level's result depends only on its own answers, the earlier
  levels as they're published, `--min-count` and `--max-size`. Settling it changes no other level.
  That the levels come in the order you asked for is only tested, as is comparing a run with one
  that leaves the later levels out.
- **The field that's in the most of a record's rare combinations is chosen first,** or the later
  field in a tie. That goes on until all of them are broken. Finding those combinations, offering
  just the level's own fields, and blanking the ones that were chosen are only tested.
- **Answers are compared exactly.** Two cells of a field count as the same answer just when they
  have the same bytes, wherever they are in the survey. Only an empty cell is a blank.
- **The report's counts are exact:** each field's answers, blanks, categories and lost categories,
  and the records that lost an answer. The share is only tested.
- **Different combinations get different keys** in the tables that count them, leaving aside those
  that are skipped. The counting itself is only tested.
- **Only `--out` is written,** and only after a check that it isn't the survey's file. If the survey
  is a pipe, it's written only after a check that it isn't an existing file at all.

These things are checked on every run:
- **Nothing rare is left.** An audit counts every combination again before the copy is written. It's
  proved that if the audit passes, any one, two or three answers that a record still shows (up to
  `--max-size`) are shown by at least `--min-count` records. If it fails, there's no copy, and the
  exit code is 101. That it always passes is only tested.
- **The copy is of the records that were checked.** The header and each piece of the survey are
  copied only if their checksums are the same as when they were first read. The copy replaces
  `--out` only if the survey's size and modification time are as they were before it was opened.

These things are only tested:
- Nothing more is blanked than the rule calls for. The claims alone would allow a copy with every
  answer blanked, outside the kept fields.
- Kept fields are refused just when they're too rare, and the right ones are named.
- The report is the same with and without `--blank-as`, and a code that looks like an option is
  refused.
- The fields that weren't chosen are copied unchanged.
- A crash, a disk failure, Ctrl-C or a changed survey never leaves `--out` half-written.
- Time grows in step with the number of records, and a few blanks take little memory.

Many of the tests compare the program with a slow, plain version on generated surveys.

## Details and limits
### Exit codes
The exit code is 1 for a survey that can't be read, changes during the run or lacks a chosen field,
2 for bad options, 3 if the copy or the report can't be written, and 4 if kept fields are too rare.

### Names, answers and codes
`--fields`, `--keep` and `--priority` each take a row of CSV, so an entry with a comma needs quotes.
The names in `--keep` and `--priority` can come in any order. They have to be in `--fields`, and no
name may be given twice, in one list or across both. A priority is split at its last `=`, so
`--priority '"income, k=1000=7"'` ranks the field `income, k=1000`.

Answers are compared exactly, so case and spaces matter, and `7` and `07` are two answers. A cell
that holds NA, 99 or the `--blank-as` code is an ordinary answer.

A `--blank-as` code is written exactly as you give it, and is quoted only where CSV needs that. It
may have spaces, commas or quotes, or begin with a minus sign. An empty code is the same as none.

A code that begins with two hyphens and an ASCII letter looks like an option, so it's refused with
exit code 2, even as `--blank-as=--x`. That catches a forgotten code, as in `--blank-as --keep=job`.
`-9`, `-x`, `--` and `---` are all codes, and so is a short option such as `-k`.

A code also clashes with an answer if both are plain numbers of exactly the same value, however
long. A plain number is an optional `+` or `-`, and then ASCII digits with at most one point before,
among or after them. Ordinary spaces around it are ignored, but not tabs or no-break spaces. So 99
clashes with `099`, `+99`, `99.` and `99.00`, and 0 with `-0`. Anything else, such as `9.9e1` or
`99,0`, is compared as text.

### If the survey is a pipe
The survey may be a pipe, such as /dev/stdin. Nothing tells which file a pipe comes from, so `--out`
then has to be a new name or /dev/null. An existing file, or a link to one, is refused with exit
code 2.

### If the survey changes
If the survey's file is written to after the run opens it and before the copy is fully written, even
just to append rows, the run exits with 1 and says that it changed. There's no report, and an
earlier copy is left alone. `touch` counts as a write. A survey that's removed, or replaced by
renaming, once it's open gives a whole copy of the version that was opened.

The run goes by the file's size and times, and reads every byte twice. These can't be noticed:
- A writer that began before the run, and writes nothing until the copy is done. The file as it
  has left it passes for the whole survey.
- A write that keeps the file's size and modification time, and doesn't come between the two
  readings of its bytes. That can happen through a memory map, within a tick of the disk's clock
  after an earlier write, on a network disk, or if the writer puts the time back.
- Any change to the file that a pipe comes from, or a pipe whose writer dies.

### Time and memory
The program uses all cores. It keeps only a small number for each chosen answer in memory, unless
the survey is a pipe, has line breaks inside its cells or has a bad record. These times are for
skewed synthetic answers, with `--min-count 5` on four cores:

| Records | Chosen fields | Combinations of fields | Time | Memory |
|-:|-:|-:|-:|-:|
| 1,000,000 | 8 | 92 | 0.1 to 0.2 s | 50 to 100 MB |
| 1,000,000 | 18 | 987 | 0.7 s | 175 MB |
| 10,000,000 | 8 | 92 | 0.7 to 2.3 s | 230 to 830 MB |
| 100,000 | 50 | 20,875 | 1.5 to 2.8 s | 85 to 400 MB |

The last row is for 20 to 100 answers in each field. Twice the fields have eight times the triples,
so 400 fields take half a minute and 1.4 GB even for ten records. A million records and 18 fields
take under a second in three levels, and about 2 s if each field has a level of its own. Writing
their blanks as a code adds up to 0.1 s.

The table's first three rows are for this census-like survey, which has 90 MB for each million
records:

    python3 slow/census.py 1000000 tmp/census.csv
    time PROGRAM=tmp/rarecheck sh slow/load.sh tmp/census.csv tmp/public.csv

Some surveys take gigabytes. Blanking goes in rounds, and the later ones keep a count of every
combination that's left. In a wide survey, those tables are large. They're skipped if few records
lose answers and the blanks soon die out. So 100,000 records drawn from 10,000 donors, of which 1%
lose answers, take 150 MB with 50 fields and 520 MB with 80. With the tables, they would take 1.9
and 7.7 GB. The tables are still made in these cases:
- Over a quarter of the records lose answers in a level's first round.
- The blanks don't die out quickly, as in a long chain where each causes the next. In a survey of
  100,000 records and 50 fields, a chain of 400 blanks took 60 MB, and one of 4,000 took 3 GB.

Hundreds of fields can take gigabytes too, as can tens of millions of records, or a large survey
whose text has to be held in memory.

## How it works
Each answer gets a small number, and a combination's numbers are packed into one integer key. Flat
tables count the keys, in about a byte each. They skip the extensions of a rare answer, and of a
rare pair in fields with many answers. In each record, the field that's in the most rare
combinations is blanked, and then the next, until none is left. That can make other records'
combinations rare, so it goes on, round after round. A field with many small categories can lose
most of them this way, so group those first, or give it a priority. Each level has its own rounds.

In the source, a *code* is always an answer's number, and the text of `--blank-as` is called the
*placeholder*. Comments refer to the rules in NOTES.md by number.

| Job | Modules in src/ |
|-|-|
| Read the options | command_line |
| Read and watch the survey | source, survey, piece, dictionary |
| Settle the levels in order | suppression |
| Choose each round's kind | rounds, costs |
| Run the three kinds of round | rarity, recheck, cascade |
| Count combinations | plan, pair_table, key_table |
| Choose what a record loses | ranking, choice |
| Audit the result independently | audit |
| Work out the blanks and the report | release, report |
| Refuse a clashing placeholder | clash |
| Write the copy | output |

`stet prove --thorough` proves the claims, and `stet test --thorough --scripts` runs the tests.
Those in src/end_to_end/ run the whole command on a simulated machine, and the scripts in test/ run
the built program. slow/many_fields.py, which tests memory with 80 fields, is run by hand.
