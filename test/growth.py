#!/usr/bin/env python3
# Tests that the time that the built program, $PROGRAM, takes grows in step with the survey.
import os
import resource
import subprocess

from helpers import chain_of_triples

# A survey that's this many times as long would take 256 times as long in quadratic time. The slack
# is for tables that no longer fit in the cache, and for a busy machine.
GROWTH = 16
SLACK = 4

SHORT = 20_000
TRIES = 3


def chain_of_pairs(size):
    for link in range(size):
        for ending in ("y,", ","):
            yield f"{link // 2},{(link + 1) // 2},{ending}"


# The first record of each four loses its b, which leaves the second alone with that answer.
def short_chains(size):
    for chain in range(size // 2):
        yield from (f"{chain},{chain},y,z", f",{chain},y,z", f"{chain},x,y,z", f"{chain},x,y,z")


def unique_answers(size):
    for record in range(size):
        yield from (f"{record},{record:015},{record:020},z", "w,x,y,z")


def unique_pairs(size):
    for record in range(size):
        yield from (f"{record // 2},{(record + 1) % size // 2},y,z", "w,x,y,z")


def processor_time():
    usage = resource.getrusage(resource.RUSAGE_CHILDREN)
    return usage.ru_utime + usage.ru_stime


# In each shape of survey, `size` records lose an answer.
def time_for(shape, max_size, levels, size):
    with open("survey.csv", "w") as file:
        file.write("a,b,c,d\n")
        file.writelines(f"{row}\n" for row in shape(size))

    options = ["-f", "a,b,c,d", "-k", "2", "--max-size", str(max_size), "-o", "/dev/null"]
    command = [os.environ["PROGRAM"], "survey.csv", *options, *levels]
    start = processor_time()

    # Idle cores spin, so their time would be counted too.
    report = subprocess.check_output(command, text=True, env={**os.environ, "STET_CORES": "1"})
    assert f"\n{size} of " in report, report
    return processor_time() - start


for shape, max_size, *levels in (
    (chain_of_triples, 3),
    (chain_of_triples, 3, "--keep", "a,b", "--priority", "c=1"),
    (chain_of_pairs, 2),
    (short_chains, 3),
    (unique_answers, 3),
    (unique_pairs, 3),
    (unique_pairs, 3, "--keep", "b"),
):
    limit = SLACK * GROWTH * min(time_for(shape, max_size, levels, SHORT) for _ in range(TRIES))
    times = (time_for(shape, max_size, levels, GROWTH * SHORT) for _ in range(TRIES))
    assert any(time < limit for time in times), f"{shape.__name__} {levels} took over {limit:.2f} s"
