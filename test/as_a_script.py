#!/usr/bin/env python3
"""Checks a running summary's answers and its time when it's built as a script, as for a web page."""

import os
import resource
import shutil
import subprocess
import sys
import tempfile

SOURCE = "test/script/steps.stet"
TIME_LIMIT = 3.0

# How many numbers each kind of step has to take in that time. Only the singles' count is promised.
# The others leave room, but not enough for a step that uses BigInts.
COUNTS = {
    "frequencies": 2_000_000,
    "singles": 20_000_000,
    "tens": 10_000_000,
    "joins": 10_000_000,
    "thousands": 20_000_000,
}

KINDS = ["readings", "wild", "canceling", "tiny"]
READINGS = ["20000009990000000", "1000000499.5", "83333.25"]

# Only time on a core counts, and a slow run is tried again, so a busy machine doesn't fail this.
MAX_TRIES = 5


def run(command):
    """Returns what the command printed, and how many seconds it spent on a core."""
    before = resource.getrusage(resource.RUSAGE_CHILDREN)
    output = subprocess.run(command, check=True, stdout=subprocess.PIPE, text=True).stdout
    after = resource.getrusage(resource.RUSAGE_CHILDREN)
    return output.strip(), after.ru_utime + after.ru_stime - before.ru_utime - before.ru_stime


def check(native, script):
    """Returns the answers, once the script has given the native ones in time."""
    expected, _ = run(native)
    for _ in range(MAX_TRIES):
        answers, seconds = run(script)
        if answers != expected:
            sys.exit(f"{script[2:]}: the script gave {answers}, and not {expected}")
        if seconds <= TIME_LIMIT:
            return answers
        if seconds > 3 * TIME_LIMIT:
            break
    sys.exit(f"{script[2:]}: the script took {seconds:.1f} s, and is allowed {TIME_LIMIT} s")


def main():
    if not shutil.which("node"):
        with open(os.environ["SKIP_FILE"], "w") as reason:
            reason.write("Node isn't installed.")
        return

    with tempfile.TemporaryDirectory() as folder:
        native, script = [f"{folder}/steps"], ["node", f"{folder}/script/steps.js"]
        run(["stet", "build", SOURCE, "-o", native[0], "--quiet"])
        run(["stet", "build", SOURCE, "--js", f"{folder}/script", "--quiet"])

        for step, count in COUNTS.items():
            for kind in KINDS:
                arguments = [step, kind, str(count)]
                answers = check(native + arguments, script + arguments)
                if count == 20_000_000 and kind == "readings" and answers.split()[:3] != READINGS:
                    sys.exit(f"{arguments}: wrong answers: {answers}")


main()
