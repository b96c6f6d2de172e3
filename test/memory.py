#!/usr/bin/env python3
# Tests that the built program, $PROGRAM, doesn't hold a survey's text in memory.
import os
import subprocess

MEGABYTES = 200


def check(header, fields, exit_code, message):
    with open("survey.csv", "w") as file:
        file.write(f"{header}\n")
        file.writelines(f"30,{'x' * 996}\n" for _ in range(1000 * MEGABYTES))

    # Each core has buffers of its own.
    command = [os.environ["PROGRAM"], "survey.csv", "-f", fields, "-k", "2", "-o", "copy.csv"]
    variables = {**os.environ, "STET_CORES": "1"}
    process = subprocess.Popen(
        command, env=variables, text=True, stdout=subprocess.PIPE, stderr=subprocess.STDOUT
    )
    output = process.stdout.read()
    _, status, usage = os.wait4(process.pid, 0)
    assert os.waitstatus_to_exitcode(status) == exit_code and message in output, output
    used = usage.ru_maxrss // 1000
    assert used < MEGABYTES / 2, f"it took {used} MB to say {message!r}"


check("age,note", "age", 0, "0 of 200000 records")
check('age,"a\nnote"', "age", 0, "0 of 200000 records")
check("age,note", "agee", 1, 'no field "agee"')
check("age,age", "age", 1, "the same name, on line 1")
check('age,a "note"', "age", 1, "contains a quote, on line 1")
