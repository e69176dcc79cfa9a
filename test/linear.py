#!/usr/bin/env python3
# Checks that a collection's work is linear in the heap, by counting instructions at several sizes.
# Unlike a time, the count doesn't depend on the cache or on how busy the machine is.
# Arguments choose other modes of tests/support/phases.stet.
import os
import re
import shutil
import subprocess
import sys
import tempfile
from concurrent.futures import ThreadPoolExecutor
from pathlib import Path

# The smaller is large enough for all of the code that only runs at scale. It also has to
# outweigh a fixed saving, of about 400,000 instructions, on the first lists that a sweep frees.
SMALL, LARGE = 60_000, 240_000

# Limits on a phase's instructions for each object, and on how much those grow with the heap.
MOST_PER_OBJECT = 1500
MOST_GROWTH = 1.1


def count(program, tracing, size):
    """Returns each phase's instructions for each object."""
    output = f"{program}-{tracing}-{size}"

    # Callgrind starts a new file of counts each time that the program logs a line.
    run = subprocess.run(
        ["valgrind", "-q", "--tool=callgrind", "--dump-before=rt.log_method*",
         f"--callgrind-out-file={output}", f"--log-file={output}.log", program, tracing, str(size)],
        env={**os.environ, "STET_CORES": "1"}, stderr=subprocess.PIPE, text=True)
    if run.returncode != 0:
        sys.exit(run.stderr + Path(f"{output}.log").read_text())

    counts = {}
    for number, phase in enumerate(run.stderr.splitlines(), 1):
        total = re.search(r"^totals: (\d+)", Path(f"{output}.{number}").read_text(), re.M)[1]
        if not phase.endswith("built"):
            counts[f"{tracing} {phase}"] = int(total) / size
    assert counts
    return counts


def main():
    if not shutil.which("valgrind"):
        Path(os.environ.get("SKIP_FILE", "/dev/stderr")).write_text("it needs valgrind\n")
        return 0

    with tempfile.TemporaryDirectory() as folder, ThreadPoolExecutor() as pool:
        program = f"{folder}/phases"
        subprocess.run(["stet", "build", "tests/support/phases.stet", "-o", program], check=True)
        runs = [[pool.submit(count, program, tracing, size) for size in (SMALL, LARGE)]
                for tracing in sys.argv[1:] or ("one_core", "any_core", "in_steps")]
        results = [(small.result(), large.result()) for small, large in runs]

    status = 0
    for small, large in results:
        for phase in small:
            is_linear = large[phase] <= min(MOST_PER_OBJECT, small[phase] * MOST_GROWTH)
            print(f"{phase:46}{small[phase]:8.1f}{large[phase]:8.1f}", "" if is_linear else "TOO MANY")
            if not is_linear:
                status = 1
    return status


sys.exit(main())
