"""Runs the built program, $PROGRAM, and reads what it prints. Each check does its own recounting."""
import os
import subprocess
from collections import namedtuple
from pathlib import Path

EXAMPLES = Path(__file__).parent.parent / "examples"

# The total overlap, and each stage's pairs on identical courses.
Figures = namedtuple("Figures", "overlap identical")


def run_with_warnings(plan, *options):
    """Returns the report and the lines on standard error, of a run that has to succeed."""
    command = [os.environ["PROGRAM"], *map(str, options)]
    done = subprocess.run(command, input=plan.encode(), capture_output=True)
    assert done.returncode == 0, (options, done.returncode, done.stderr)
    return done.stdout.decode(), done.stderr.decode().splitlines()


def run(plan, *options):
    """Returns the report, of a run that has to succeed with no warning."""
    report, warnings = run_with_warnings(plan, *options)
    assert not warnings, (options, warnings)
    return report


def course_lines(report):
    return report.split("\n\n")[0].splitlines()[1:]


def closing_figures(report):
    """Reads the two lines that end a report, or that come before its lists of bibs."""
    *_, total, by_stage = report.split("\n\nKept: ")[0].splitlines()
    overlap = int(total.split(": ")[1])
    identical = [int(pairs) for pairs in by_stage.split(": ")[1].split()]
    assert total == f"Total overlap: {overlap}", total
    assert by_stage == "Pairs on identical courses, by stage: " + " ".join(map(str, identical)), by_stage
    return Figures(overlap, identical)


def score(report):
    """The lower the better: the overlap, and then the pairs on identical courses over all stages."""
    overlap, identical = closing_figures(report)
    return overlap, sum(identical)
