#!/usr/bin/env python3
# Runs the built program, $PROGRAM, on large surveys, and audits its copies with Python's own tools.
import collections
import csv
import filecmp
import itertools
import os
import random
import subprocess

MIN_COUNT = 5


def run(survey, fields, min_count, out, **variables):
    options = ["--fields", ",".join(fields), "--min-count", str(min_count), "--out", out]
    command = [os.environ["PROGRAM"], survey, *options]
    return subprocess.check_output(command, text=True, env={**os.environ, **variables})


def check_skewed_survey(record_count, category_counts):
    rng = random.Random(1)
    fields = [f"q{field}" for field in range(len(category_counts))]
    original = []
    for count in category_counts:
        answers = [f"réponse, {n}" for n in range(count)] + [""]
        weights = [1 / (n + 1) ** 1.2 for n in range(count)] + [0.05]
        original.append(rng.choices(answers, weights, k=record_count))

    ids = [str(record) for record in range(record_count)]
    with open("survey.csv", "w", newline="", encoding="utf-8") as file:
        csv.writer(file).writerows([["id", *fields], *zip(ids, *original)])

    report = run("survey.csv", fields, MIN_COUNT, "copy.csv").splitlines()
    with open("copy.csv", newline="", encoding="utf-8") as file:
        header, *rows = csv.reader(file)

    copied_ids, *published = zip(*rows)
    assert header == ["id", *fields] and list(copied_ids) == ids
    for field, before, after, line in zip(fields, original, published, report[1:]):
        assert all(new in (old, "") for old, new in zip(before, after)), f"{field} was altered"
        blanked = after.count("") - before.count("")
        assert line.split()[:3] == [field, str(record_count - before.count("")), str(blanked)]
        assert blanked < record_count / 2, f"{field} lost most of its answers"

    for size in (1, 2, 3):
        for columns in itertools.combinations(published, size):
            for answers, count in collections.Counter(zip(*columns)).items():
                assert count >= MIN_COUNT or "" in answers, f"{answers} occurs {count} times"

    # One core writes the same copy, and a copy has nothing left to blank.
    run("survey.csv", fields, MIN_COUNT, "one-core.csv", STET_CORES="1")
    run("copy.csv", fields, MIN_COUNT, "again.csv")
    for other in ("one-core.csv", "again.csv"):
        assert filecmp.cmp("copy.csv", other, shallow=False), f"{other} differs"


# Three fields with this many answers each have more than 2^64 possible triples.
def check_many_categories(count=2_700_000):
    with open("many.csv", "w") as survey, open("expected.csv", "w") as expected:
        for file, odd_one_out in ((survey, "0,0,1\n"), (expected, "0,0,\n")):
            file.write("a,b,c\n")
            file.writelines(f"{n},{n},{n}\n" * 2 for n in range(count))
            file.write(odd_one_out)

    run("many.csv", ["a", "b", "c"], 2, "copy.csv")
    assert filecmp.cmp("copy.csv", "expected.csv", shallow=False)


check_skewed_survey(200_000, [2, 13, 90, 5, 8, 300, 40, 6])
check_many_categories()
