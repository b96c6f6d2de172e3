#!/usr/bin/env python3
# Runs the built program, $PROGRAM, on large surveys, and audits its copies with Python's own tools.
import collections
import csv
import filecmp
import itertools
import os
import random
import subprocess

MIN_COUNT = 5


def run(survey, fields, min_count, out, *more_options, **variables):
    options = ["--fields", ",".join(fields), "--min-count", str(min_count), "--out", out]
    command = [os.environ["PROGRAM"], survey, *options, *more_options]
    return subprocess.check_output(command, text=True, env={**os.environ, **variables})


def check_skewed_survey(record_count, category_counts):
    rng = random.Random(1)
    fields = [f"q{field}" for field in range(len(category_counts))]
    original = []
    for count in category_counts:
        answers = [f"réponse, {n}" for n in range(count)] + [""]
        weights = [1 / (n + 1) ** 1.2 for n in range(count)] + [0.05]
        original.append(rng.choices(answers, weights, k=record_count))

    ids = [str(record) for record in range(record_count)]
    with open("survey.csv", "w", newline="", encoding="utf-8") as file:
        csv.writer(file).writerows([["id", *fields], *zip(ids, *original)])

    report = run("survey.csv", fields, MIN_COUNT, "copy.csv").splitlines()
    with open("copy.csv", newline="", encoding="utf-8") as file:
        header, *rows = csv.reader(file)

    copied_ids, *published = zip(*rows)
    assert header == ["id", *fields] and list(copied_ids) == ids
    for field, before, after, line in zip(fields, original, published, report[1:]):
        assert all(new in (old, "") for old, new in zip(before, after)), f"{field} was altered"
        blanked = after.count("") - before.count("")
        assert line.split()[:3] == [field, str(record_count - before.count("")), str(blanked)]
        assert blanked < record_count / 2, f"{field} lost most of its answers"

    for size in (1, 2, 3):
        for columns in itertools.combinations(published, size):
            for answers, count in collections.Counter(zip(*columns)).items():
                assert count >= MIN_COUNT or "" in answers, f"{answers} occurs {count} times"

    # One core writes the same copy, and a copy has nothing left to blank.
    run("survey.csv", fields, MIN_COUNT, "one-core.csv", STET_CORES="1")
    run("copy.csv", fields, MIN_COUNT, "again.csv")
    for other in ("one-core.csv", "again.csv"):
        assert filecmp.cmp("copy.csv", other, shallow=False), f"{other} differs"


# The plain version of the rounds. It takes and returns a list of answers for each field.
def suppressed(columns, levels):
    columns = [list(column) for column in columns]
    for level in sorted(set(levels)):
        own = [field for field, given in enumerate(levels) if given == level]
        settle(columns, [field for field, given in enumerate(levels) if given <= level], own)

    return columns


# Checks `fields`, and blanks only the level's `own`.
def settle(columns, fields, own):
    sets = [chosen for size in (1, 2, 3) for chosen in itertools.combinations(fields, size)]
    while True:
        rare = collections.defaultdict(list)
        for chosen in sets:
            shown = list(zip(*(columns[field] for field in chosen)))
            counts = collections.Counter(shown)
            for record, answers in enumerate(shown):
                if counts[answers] < MIN_COUNT and "" not in answers:
                    rare[record].append(chosen)

        if not rare:
            return

        for record, left in rare.items():
            while left:
                loser = max(own, key=lambda field: (sum(field in each for each in left), field))
                columns[loser][record] = ""
                left = [each for each in left if loser not in each]


def write_survey(name, fields, columns, form="{}", ending="\n", blank=""):
    rows = ([form.format(answer) if answer else blank for answer in row] for row in zip(*columns))
    with open(name, "w", newline="", encoding="utf-8") as file:
        csv.writer(file, lineterminator=ending).writerows([fields, *rows])


# The survey is large enough for several pieces, ranges of records and listed answers. Its forms are
# read as plain pieces, by the csv library, and whole, since it can't be cut at any line.
def check_exact_copies(record_count=40_000, category_counts=(3, 400, 6, 70, 25)):
    rng = random.Random(2)
    fields = [f"q{field}" for field in range(len(category_counts))]

    def draw(count):
        return "" if rng.random() < 0.1 else str(int(count * rng.random() ** 4))

    original = [[draw(count) for _ in range(record_count)] for count in category_counts]
    expected = suppressed(original, [1] * len(fields))
    forms = {"{}": "\n", "réponse numéro {}": "\r\n", "a,{}": "\n", "a\n{}": "\n"}
    for form, ending in forms.items():
        write_survey("survey.csv", fields, original, form, ending)
        write_survey("expected.csv", fields, expected, form, ending)
        report = run("survey.csv", fields, MIN_COUNT, "copy.csv")
        assert filecmp.cmp("copy.csv", "expected.csv", shallow=False), f"{form!r} differs"

        for code in ("-9", 'none, or "withheld"'):
            write_survey("expected.csv", fields, expected, form, ending, code)
            assert run("survey.csv", fields, MIN_COUNT, "copy.csv", "--blank-as", code) == report
            assert filecmp.cmp("copy.csv", "expected.csv", shallow=False), f"{form!r}, {code}"

    write_survey("survey.csv", fields, original)
    for options, levels in (
        (["--keep", "q2,q0", "--priority", "q3=1"], [0, 100, 0, 1, 100]),
        (["--priority", "q4=30,q1=4,q3=30"], [100, 4, 100, 30, 30]),
    ):
        write_survey("expected.csv", fields, suppressed(original, levels))
        run("survey.csv", fields, MIN_COUNT, "copy.csv", *options)
        assert filecmp.cmp("copy.csv", "expected.csv", shallow=False), f"{options} differs"


# Three fields with this many answers each have more than 2^64 possible triples.
def check_many_categories(count=2_700_000):
    with open("many.csv", "w") as survey, open("expected.csv", "w") as expected:
        for file, odd_one_out in ((survey, "0,0,1\n"), (expected, "0,0,\n")):
            file.write("a,b,c\n")
            file.writelines(f"{n},{n},{n}\n" * 2 for n in range(count))
            file.write(odd_one_out)

    run("many.csv", ["a", "b", "c"], 2, "copy.csv")
    assert filecmp.cmp("copy.csv", "expected.csv", shallow=False)

    # Each of these many answers is searched for the code.
    run("many.csv", ["a", "b", "c"], 2, "copy.csv", "--blank-as", "NA")
    with open("copy.csv") as copy, open("expected.csv") as expected:
        assert copy.read() == expected.read().replace(",\n", ",NA\n")


check_skewed_survey(200_000, [2, 13, 90, 5, 8, 300, 40, 6])
check_exact_copies()
check_many_categories()
