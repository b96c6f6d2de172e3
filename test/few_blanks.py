#!/usr/bin/env python3
# Tests that a few blanks in a wide survey don't cost the built program, $PROGRAM, much memory.
import random

from helpers import chain_of_triples, run_measured


# Each field has 20 to 100 skewed answers.
def donors(rng, count, field_count):
    columns = []
    for _ in range(field_count):
        answers = [str(answer) for answer in range(rng.randint(20, 100))]
        columns.append(rng.choices(answers, [(int(n) + 1) ** -1.1 for n in answers], k=count))

    return [",".join(row) for row in zip(*columns)]


def drawn_from_donors(field_count):
    rng = random.Random(1)
    return rng.choices(donors(rng, 10_000, field_count), k=100_000)


def check(rows, min_count, changed, megabytes, *options):
    header = ",".join(f"q{field}" for field in range(rows[0].count(",") + 1))
    with open("survey.csv", "w") as file:
        print(header, *rows, sep="\n", file=file)

    arguments = ["survey.csv", "-f", header, "-k", str(min_count), *options, "-o", "/dev/null"]
    exit_code, report, used = run_measured(arguments, cores=4)
    assert exit_code == 0 and f"\n{changed} of {len(rows)} records" in report, report
    assert used < megabytes, f"it took {used} MB to blank answers in {changed} records"


if __name__ == "__main__":
    twice = 2 * donors(random.Random(1), 50_000, 50)
    check(twice[:-1], 2, 1, 400)
    check(drawn_from_donors(50), 5, 1077, 400)

    # More records lose answers, or they do so in levels, or two at a time for 50 rounds.
    check(drawn_from_donors(50), 8, 12647, 400)
    check(drawn_from_donors(50), 5, 1077, 400, "--priority", "q7=1,q9=2")
    check(twice + list(chain_of_triples(100, 50)), 2, 100, 400)
