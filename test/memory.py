#!/usr/bin/env python3
# Checks the memory that the loads in tests/support/loads.stet take, each in a process of its own.
import os
import subprocess
import sys
import tempfile

# A list that has just doubled has as much room again, and briefly its old copy too.
MOST_LIMIT_PER_BYTE_USED = 3
NO_LIMIT = 1 << 50


def peak(program, *arguments):
    """Runs a load, and returns the most bytes that it had resident."""
    process = subprocess.Popen([program, *map(str, arguments)])
    _, status, usage = os.wait4(process.pid, 0)
    assert status == 0, f"{arguments} failed"
    return usage.ru_maxrss * (1 if sys.platform == "darwin" else 1024)


def check_touching(program):
    for registries in (1, 2):
        untouched = peak(program, "untouched", registries)
        touched = peak(program, "touched", registries)
        print(f"{registries} registries peak at {untouched} untouched and {touched} touched")
        assert touched <= 2 * untouched


def check_limits(program):
    # Lists grow at the powers of two, so these sizes are the least favourable.
    for power in range(7, 21, 2):
        for tables in (0, 2, 30):
            for size in (2**power * 101 // 100 + 10 + odd for odd in (0, 1)):
                used = peak(program, "heaps", size, tables, NO_LIMIT)
                peak(program, "heaps", size, tables, MOST_LIMIT_PER_BYTE_USED * used)


with tempfile.TemporaryDirectory() as folder:
    loads = f"{folder}/loads"
    subprocess.run(["stet", "build", "tests/support/loads.stet", "-o", loads], check=True)
    check_touching(loads)
    check_limits(loads)
