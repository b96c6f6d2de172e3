# Runs the test in test/few_blanks.py on 80 fields: PROGRAM=tmp/main python3 slow/many_fields.py
import os
import pathlib
import sys
import tempfile

sys.path.append(str(pathlib.Path(__file__).resolve().parent.parent / "test"))
from few_blanks import check, drawn_from_donors

os.environ["PROGRAM"] = os.path.abspath(os.environ["PROGRAM"])
with tempfile.TemporaryDirectory() as folder:
    os.chdir(folder)
    check(drawn_from_donors(80), 5, 1130, 1000)
