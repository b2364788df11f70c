"""Shared by the scripts that count how often simulated measurements get a wrong result."""
import collections
import contextlib
import os
import pathlib
import subprocess
import sys

sys.path.append(str(pathlib.Path(__file__).resolve().parent.parent / "examples"))
import chamber
import hall

Row = collections.namedtuple("Row", "hz lost cutoff noise range seconds basis")
AverageRow = collections.namedtuple("AverageRow", "hz used lost cutoff noise range seconds spread basis")
failures = []


def simulate(count, print_listing):
    """Writes what `print_listing` prints for the seeds 1 to `count`, and returns the files' names."""
    names = [f"{seed}.txt" for seed in range(1, count + 1)]
    for seed, name in enumerate(names, 1):
        with open(name, "w") as listing, contextlib.redirect_stdout(listing):
            print_listing(seed)

    return names


def report(names):
    return list(table_rows("report", names, Row))


def average(names):
    return list(table_rows("average", names, AverageRow))


def table_rows(command, names, row_type):
    """Yields each band's row, with None for a figure that's missing."""
    table = subprocess.check_output([os.environ["PROGRAM"], command, *names], text=True)
    for line in filter(None, table.splitlines()):
        cells = line.split(maxsplit=len(row_type._fields) - 1)
        if cells[0].isdigit():
            *figures, basis = cells
            yield row_type(*(None if figure == "-" else float(figure) for figure in figures), basis)


def check(kind, outcomes, least=0, most=float("inf")):
    """Prints how many of the outcomes are true, and notes a failure if that's outside the limits."""
    print(f"{kind}: {sum(outcomes)} of {len(outcomes)}")
    if not outcomes or not least <= sum(outcomes) <= most:
        failures.append(kind)


def finish():
    assert not failures, failures
