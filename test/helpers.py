# What the scripts share. It has no #! line, so it isn't run as a test.
import os
import subprocess


# Runs $PROGRAM, and returns its exit code, all that it printed and its peak memory in megabytes.
# Each core has buffers and tables of its own, so the memory depends on how many there are.
def run_measured(arguments, cores):
    process = subprocess.Popen(
        [os.environ["PROGRAM"], *arguments],
        env={**os.environ, "STET_CORES": str(cores)},
        text=True,
        stdout=subprocess.PIPE,
        stderr=subprocess.STDOUT,
    )
    output = process.stdout.read()
    _, status, usage = os.wait4(process.pid, 0)
    return os.waitstatus_to_exitcode(status), output, usage.ru_maxrss // 1000


# Each link shares a triple with the one before it, and another with the one after. So a round
# blanks only the two links at the ends. The other records keep all the pairs common. Any fields
# after the fourth are empty.
def chain_of_triples(size, field_count=4):
    for link in range(size):
        for ending in ("y,z", "y,", "y,", ",z", ",z"):
            yield f"{link // 2},{(link + 1) // 2},{ending}" + "," * (field_count - 4)
