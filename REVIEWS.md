# Reviews

## 2027-01-08, of ff37dae
This looked where the review of 2027-01-07 didn't, and found one more bug. The code is the same, so
that review's bug and questions are still open.

### Bug: a survey that's rewritten during the run can give a copy that mixes both versions
The input is a survey with line breaks in its cells, which is overwritten by a longer version while
it's being read. This tries 60 moments, and prints the records of each year in every copy that's of
neither version. The pause stands for a run that reads more slowly than the other program writes.

```python
import signal, subprocess, time
def survey(year, n):
    rows = (f'{year},{i},{i % 80},"said this\nand that"\n' for i in range(n))
    return "year,id,age,note\n" + "".join(rows)
old, new = survey(2026, 1_000_000), survey(2027, 1_000_005)
command = "tmp/main tmp/s.csv -f age -k 5 -o tmp/copy.csv".split()
for ms in range(60):
    with open("tmp/s.csv", "w") as f: f.write(old)
    run = subprocess.Popen(command, stdout=subprocess.DEVNULL)
    time.sleep(ms / 1000)
    run.send_signal(signal.SIGSTOP)
    with open("tmp/s.csv", "w") as f: f.write(new)
    run.send_signal(signal.SIGCONT)
    if run.wait() == 0 and (copy := open("tmp/copy.csv").read()) not in (old, new):
        print(ms, copy.count("\n2026,"), copy.count("\n2027,"))
```

**The right answer** is exit code 1 and no new copy, or a copy of the 2027 survey. README.md gives 1
for a survey that "changes during the run". NOTES.md says that the run fails if a checked record has
changed, and that "a change during the first reading starts that again".

**The program** exited with 0 and wrote a mixed copy in 8 to 12 of the 60 runs, with no warning. One
had 361,148 records of 2026 and then 638,857 of 2027.
- It needs no pause if the new version is written in place, without emptying the file first. That
  mixed 3 or 4 of 60 copies. A plain `cp` over the survey mixed them only with the pause.
- If the two versions' rows differ in length, a cell can be spliced from both, against rule 2. One
  copy had the year `2022027`.
- No copy was mixed when the cells had no line breaks, or when both versions had the same size.
- If the same survey is rewritten later, as the copy is being written, the run also exits with 0,
  and the copy is of the old version. Without the line breaks, it exits with 1.

### For the owner to decide
Each of these was seen, and none is counted as a bug.
- **Starting the reading again can publish part of a survey.** With `cp new.csv s.csv` just after a
  run began on a survey that wasn't in the disk cache, 4 of 160 runs exited with 0 and replaced the
  earlier copy with a part of the new survey. One had 1,875 of its 1,010,000 records, and its last
  cell was cut short. This needs no line breaks. NOTES.md allows it, since the reading starts again
  and later rows are left out, but README.md promises exit code 1. Should any change fail the run?
- **Two copies of one survey can undo each other's blanks.** Take two cooks in their 30s, two nurses
  in their 60s and one nurse in their 30s, with `--min-count 2`. `--priority age=1` ends with `30s,`
  and `--priority job=1` with `,nurse`. Rows keep their places, so the two copies together show the
  rare record. Should README.md warn against releasing more than one?
- **A private survey gets a copy that anyone can read.** A survey of mode 600 gave a new copy of
  mode 644, by the umask, and that has all the unchecked fields.
- **Some signals leave the half-written hidden file.** SIGXCPU, SIGUSR1 and SIGALRM do, and a batch
  system may stop a job with one of those. NOTES.md names only a crash, `kill -9` and a power cut.
- **A higher `--min-count` can be much slower,** which README.md doesn't say. 20,000 records of 200
  fields with 2 to 7 skewed answers (8 MB) took 9 to 16 s at 5, 50 to 87 s at 100, and two minutes
  at 255. A million records of 100 yes-or-no fields, with nothing to blank, took 11 s at 255 and
  50 s at 256. The machine's speed varied by about twofold.

### What was tried
- 867 generated surveys against a new model, and every copy was the same byte for byte. Most were
  beyond the last review's: 31 to 600 fields, many of them empty or with a single answer, about
  65,536 answers in a field, and minimums from 255 to 65,537. They ran with levels, on 1 to 64
  threads, and over 100 under valgrind, which has no AVX-512.
- A survey of 4.8 GB, as a file, through a pipe and with a bad last row. Four million records of
  serial numbers and times, a million with every cell quoted, 50 levels, and chains of blanks in up
  to 50 fields.
- Lines that end in CR, two byte-order marks, Latin-1, UTF-16, empty names, control characters in a
  name, and file names that are very long or aren't UTF-8.
- `--out` as standard output and as other spellings of the survey, odd numbers for `--min-count`,
  `nohup`, a pause during the write, and a limit on the size of files.

## 2027-01-07, of a191ef7
One bug, in the use of memory. No wrong copy, wrong report or panic was seen.

### Bug: a survey that needs few blanks can take gigabytes of memory
The input is a synthetic survey of 100,000 records, drawn with replacement from 10,000 donors. Each
field has 20 to 100 skewed answers. With this as donors.py:

```python
import random, sys
donors, records, fields = map(int, sys.argv[1:])
g = random.Random(1)
cols = []
for _ in range(fields):
    m = g.randint(20, 100)
    cols.append(g.choices(range(m), [(i + 1) ** -1.1 for i in range(m)], k=donors))
rows = [",".join(map(str, row)) for row in zip(*cols)]
print(",".join(f"q{c}" for c in range(fields)), *g.choices(rows, k=records), sep="\n")
```

    python3 donors.py 10000 100000 50 > tmp/s.csv
    tmp/main tmp/s.csv --fields "$(head -n 1 tmp/s.csv)" --min-count 5 --out tmp/copy.csv

**The right answer** is a few hundred MB. README.md gives 85 to 400 MB for these numbers of records,
fields and answers, and this `--min-count`. It says that only the chosen fields' codes are kept in
memory, and warns of nothing like this.

**The program** blanks answers in about 1% of the records, and its peak resident memory is:

| Fields | File | Memory | Time | Memory with `--min-count 1` |
|-:|-:|-:|-:|-:|
| 50 | 12 MB | 1.9 GB | 4 s | 60 MB |
| 80 | 18 MB | 7.8 GB | 18 s | |
| 100 | 23 MB | 15 GB | 40 s | 110 MB |
| 120 | 28 MB | I stopped it at 16 GB | | |

One record is enough to set it off. With 50,000 such records of 80 fields, each given twice,
`--min-count 2` takes 0.1 GB. Remove one row, so that one record loses answers, and it takes 14 GB.
Fewer fields can do it too: a million records of 30 fields with 100 to 500 answers, each given five
times, go from 0.3 GB to 14 GB at `--min-count 5` when one of them is given just once. I didn't let
the machine run out, so I haven't seen how that ends.

### For the owner to decide
Each of these was seen, and none is counted as a bug.
- **A piped survey can be overwritten.** `cat s.csv | rarecheck /dev/stdin … --out s.csv` replaces
  s.csv with its blanked copy, and exits with 0. The program can't tell where a pipe comes from, but
  rule 5 says that the survey is never changed. Should a piped run refuse an `--out` that exists?
- **A code can be the same number as an answer.** With the ages `099`, `099` and `071`,
  `--min-count 2 --blank-as 99` writes `099`, `099` and `99`, with no warning. So it does with
  `99.0`. A statistics package would read three ages of 99, or three missing values.
- **`--blank-as NA` is refused if a field already uses NA for missing values** and has a blank to
  write. That's the open question in NOTES.md, and a likely use of the option.
- **A forgotten code swallows the next option.** `--blank-as --keep=a`, as from an empty shell
  variable, exits with 0. Field a loses answers, and its blanks are written as `--keep=a`.
- **A survey that's cut short in a row's last cell passes as whole,** since the last line needn't
  end. The part that's left counts as an answer, such as 3 for 34.
- **Records that are given twice count twice.** A survey that's joined to itself passes
  `--min-count 2` with every answer shown, and only its second header row is blanked.

Two gaps that the owner has accepted are still as NOTES.md says: the lone yes of a yes-or-no field
can be worked out from its blank, and an empty line in a survey of one field is left out.

### What was tried
- About 18,000 generated surveys, against a separate model written from the rules. Every copy was
  the same byte for byte, as were the report's counts and the messages on kept fields. They had up
  to 300,000 records or 30 fields, with levels, codes, each `--max-size`, minimums up to 1,000,
  numbers of answers around 64 and 256, quotes, line breaks, CRLF, byte-order marks and pipes.
- 20,000 scraps of odd CSV. Each was refused with exit code 1, or copied as Python reads it.
- 500 million records (9 s, 7 GB) and one more (refused), 200,000 columns, a cell of 200 MB, cells
  that look like rows, and long chains of blanks.
- `--out` as a link, a hard link, a folder and a device, a full or closed standard output, and odd
  options.
- 180 runs on a million records, during which the survey was replaced, cut, edited, appended to or
  removed, a signal came, or a second run had the same `--out`. Each left the old copy or a right
  one.
