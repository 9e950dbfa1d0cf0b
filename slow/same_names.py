#!/usr/bin/env python3
"""500,000 reports take at most twice as long if every fifth method is named Run.

Run it on an idle machine, with $PROGRAM set to the built program's whole path.
"""
import pathlib
import subprocess
import tempfile

large = pathlib.Path(__file__).resolve().parent.parent / "test" / "large.py"


def seconds(*method):
    with tempfile.TemporaryDirectory() as folder:
        output = subprocess.check_output([large, "500000", "0", *method], cwd=folder, text=True)
    print(output, end="")
    return float(output.split()[3])


assert seconds("Run") <= 2 * seconds()
