#!/usr/bin/env python3
# Changes a real survey while the built program, $PROGRAM, is paused at each of several moments.
import glob
import os
import pathlib
import signal
import subprocess
import time

RECORDS = 200_000
MOMENTS = 8
EARLIER = b"an earlier copy"

survey, other, copy = map(pathlib.Path, ("survey.csv", "other.csv", "copy.csv"))
command = [os.environ["PROGRAM"], survey, "-f", "age", "-k", "5", "-o", copy]


# Nothing in it is rare, so it's its own copy.
def version(year, size, note):
    rows = (f"{year},{record},{record % 80},{note}\n" for record in range(size))
    return ("year,id,age,note\n" + "".join(rows)).encode()


def overwrite(new):
    survey.write_bytes(new)


def start_overwriting(new):
    survey.write_bytes(new[: new.index(b"2027,1875,")])


def overwrite_in_place(new):
    with survey.open("r+b") as file:
        file.write(new[: survey.stat().st_size])


def append(_):
    with survey.open("ab") as file:
        file.write(b"2027,0,0,\n")


def replace(new):
    other.write_bytes(new)
    other.replace(survey)


def remove(_):
    survey.unlink()


def check(change, old, new, delay):
    survey.write_bytes(old)
    os.utime(survey, (0, 0))  # So a write changes the time, however coarse the disk's clock is.
    copy.write_bytes(EARLIER)
    run = subprocess.Popen(command, text=True, stdout=subprocess.PIPE, stderr=subprocess.PIPE)
    time.sleep(delay)
    os.kill(run.pid, signal.SIGSTOP)
    os.waitid(os.P_PID, run.pid, os.WSTOPPED | os.WEXITED | os.WNOWAIT)
    is_open = any(survey.samefile(name) for name in glob.glob(f"/proc/{run.pid}/fd/*"))
    is_whole = len(old) in (os.path.getsize(name) for name in os.listdir() if name != survey.name)
    change(new)
    os.kill(run.pid, signal.SIGCONT)

    report, message = run.communicate()
    case = f"{change.__name__} after {delay:.3f} s: {run.returncode} {message}"
    if is_open and not is_whole and change not in (replace, remove):
        assert run.returncode == 1 and "changed" in message, case
    if run.returncode == 0:
        assert copy.read_bytes() == old or copy.read_bytes() == survey.read_bytes(), case
    else:
        assert (run.returncode, report, copy.read_bytes()) == (1, "", EARLIER), case


for note in ("plain", '"said this\nand that"'):
    old, new = version(2026, RECORDS, note), version(2027, RECORDS + 5, note)
    survey.write_bytes(old)
    start = time.monotonic()
    subprocess.check_output(command)
    duration = time.monotonic() - start
    for change in (overwrite, start_overwriting, overwrite_in_place, append, replace, remove):
        for moment in range(MOMENTS):
            check(change, old, new, duration * moment / MOMENTS)
