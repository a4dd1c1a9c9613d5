"""Runs the built program, and reads what it reports."""
import os
import re
import subprocess
import typing


class Report(typing.NamedTuple):
    line: int
    label: str
    notes: str


def reports_on(paths, folder=None):
    """Checks the scripts together, and returns the reports on each. Every report has to name a line."""
    done = subprocess.run([os.environ["PROGRAM"], *paths], cwd=folder, capture_output=True, text=True)
    assert done.returncode in (0, 1) and not done.stderr, done.stderr
    found = {path: [] for path in paths}
    for path, line, label, notes in re.findall(r"(?m)^(\S+):(\d+): ([a-z-]+): .*\n((?:  .*\n)*)", done.stdout):
        assert notes, f"{path}:{line} names no line"
        found[path].append(Report(int(line), label, notes))
    return found
