#!/usr/bin/env python3
# Checks the memory that the loads in tests/support/loads.stet take, each in a process of its own.
import os
import subprocess
import tempfile


def peak(program, *arguments):
    """Runs a load, and returns the most memory that it had resident."""
    process = subprocess.Popen([program, *map(str, arguments)])
    _, status, usage = os.wait4(process.pid, 0)
    assert status == 0, f"{arguments} failed"
    return usage.ru_maxrss


def check_touching(program):
    for registries in (1, 2):
        untouched = peak(program, "untouched", registries)
        touched = peak(program, "touched", registries)
        print(f"{registries} registries peak at {untouched} untouched and {touched} touched")
        assert touched <= 2 * untouched


with tempfile.TemporaryDirectory() as folder:
    loads = f"{folder}/loads"
    subprocess.run(["stet", "build", "tests/support/loads.stet", "-o", loads], check=True)
    check_touching(loads)
