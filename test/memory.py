#!/usr/bin/env python3
# Tests that the built program, $PROGRAM, doesn't hold a survey's text in memory.
from helpers import run_measured

MEGABYTES = 200


def check(header, fields, expected_exit_code, message):
    with open("survey.csv", "w") as file:
        file.write(f"{header}\n")
        file.writelines(f"30,{'x' * 996}\n" for _ in range(1000 * MEGABYTES))

    arguments = ["survey.csv", "-f", fields, "-k", "2", "-o", "copy.csv"]
    exit_code, output, used = run_measured(arguments, cores=1)
    assert exit_code == expected_exit_code and message in output, output
    assert used < MEGABYTES / 2, f"it took {used} MB to say {message!r}"


check("age,note", "age", 0, "0 of 200000 records")
check('age,"a\nnote"', "age", 0, "0 of 200000 records")
check("age,note", "agee", 1, 'no field "agee"')
check("age,age", "age", 1, "the same name, on line 1")
check('age,a "note"', "age", 1, "contains a quote, on line 1")
