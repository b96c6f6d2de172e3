# Reviews

## 2027-01-07, of a191ef7
One bug, in the use of memory. No wrong copy, wrong report or panic was seen.

### Bug: a survey that needs few blanks can take gigabytes of memory
The input is a synthetic survey of 100,000 records, drawn with replacement from 10,000 donors. Each
field has 20 to 100 skewed answers. With this as donors.py:

```python
import random, sys
donors, records, fields = map(int, sys.argv[1:])
g = random.Random(1)
cols = []
for _ in range(fields):
    m = g.randint(20, 100)
    cols.append(g.choices(range(m), [(i + 1) ** -1.1 for i in range(m)], k=donors))
rows = [",".join(map(str, row)) for row in zip(*cols)]
print(",".join(f"q{c}" for c in range(fields)), *g.choices(rows, k=records), sep="\n")
```

    python3 donors.py 10000 100000 50 > tmp/s.csv
    tmp/main tmp/s.csv --fields "$(head -n 1 tmp/s.csv)" --min-count 5 --out tmp/copy.csv

**The right answer** is a few hundred MB. README.md gives 85 to 400 MB for these numbers of records,
fields and answers, and this `--min-count`. It says that only the chosen fields' codes are kept in
memory, and warns of nothing like this.

**The program** blanks answers in about 1% of the records, and its peak resident memory is:

| Fields | File | Memory | Time | Memory with `--min-count 1` |
|-:|-:|-:|-:|-:|
| 50 | 12 MB | 1.9 GB | 4 s | 60 MB |
| 80 | 18 MB | 7.8 GB | 18 s | |
| 100 | 23 MB | 15 GB | 40 s | 110 MB |
| 120 | 28 MB | I stopped it at 16 GB | | |

One record is enough to set it off. With 50,000 such records of 80 fields, each given twice,
`--min-count 2` takes 0.1 GB. Remove one row, so that one record loses answers, and it takes 14 GB.
Fewer fields can do it too: a million records of 30 fields with 100 to 500 answers, each given five
times, go from 0.3 GB to 14 GB at `--min-count 5` when one of them is given just once. I didn't let
the machine run out, so I haven't seen how that ends.

### For the owner to decide
Each of these was seen, and none is counted as a bug.
- **A piped survey can be overwritten.** `cat s.csv | rarecheck /dev/stdin … --out s.csv` replaces
  s.csv with its blanked copy, and exits with 0. The program can't tell where a pipe comes from, but
  rule 5 says that the survey is never changed. Should a piped run refuse an `--out` that exists?
- **A code can be the same number as an answer.** With the ages `099`, `099` and `071`,
  `--min-count 2 --blank-as 99` writes `099`, `099` and `99`, with no warning. So it does with
  `99.0`. A statistics package would read three ages of 99, or three missing values.
- **`--blank-as NA` is refused if a field already uses NA for missing values** and has a blank to
  write. That's the open question in NOTES.md, and a likely use of the option.
- **A forgotten code swallows the next option.** `--blank-as --keep=a`, as from an empty shell
  variable, exits with 0. Field a loses answers, and its blanks are written as `--keep=a`.
- **A survey that's cut short in a row's last cell passes as whole,** since the last line needn't
  end. The part that's left counts as an answer, such as 3 for 34.
- **Records that are given twice count twice.** A survey that's joined to itself passes
  `--min-count 2` with every answer shown, and only its second header row is blanked.

Two gaps that the owner has accepted are still as NOTES.md says: the lone yes of a yes-or-no field
can be worked out from its blank, and an empty line in a survey of one field is left out.

### What was tried
- About 18,000 generated surveys, against a separate model written from the rules. Every copy was
  the same byte for byte, as were the report's counts and the messages on kept fields. They had up
  to 300,000 records or 30 fields, with levels, codes, each `--max-size`, minimums up to 1,000,
  numbers of answers around 64 and 256, quotes, line breaks, CRLF, byte-order marks and pipes.
- 20,000 scraps of odd CSV. Each was refused with exit code 1, or copied as Python reads it.
- 500 million records (9 s, 7 GB) and one more (refused), 200,000 columns, a cell of 200 MB, cells
  that look like rows, and long chains of blanks.
- `--out` as a link, a hard link, a folder and a device, a full or closed standard output, and odd
  options.
- 180 runs on a million records, during which the survey was replaced, cut, edited, appended to or
  removed, a signal came, or a second run had the same `--out`. Each left the old copy or a right
  one.
