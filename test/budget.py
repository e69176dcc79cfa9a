#!/usr/bin/env python3
# Checks that no step traces more objects than it may, by counting the calls of a caller's `trace`.
import re
import shutil
import subprocess
import sys
import tempfile
from collections import Counter
from pathlib import Path


def main():
    # A debug print is the only effect that `trace` can have, and a release would reject one.
    nodes = Path("tests/support/nodes.stet").read_text()
    nodes = nodes.replace("// test/budget.py puts a debug print here, in a copy of this file.", "trace(0)")

    Path("tmp").mkdir(exist_ok=True)
    with tempfile.TemporaryDirectory(dir="tmp") as folder:
        program = f"{folder}/counted"
        shutil.copy("tests/support/counted.stet", folder)
        Path(f"{folder}/nodes.stet").write_text(nodes)
        subprocess.run(["stet", "build", f"{program}.stet", "-o", program], check=True)
        run = subprocess.run([program], stderr=subprocess.PIPE, text=True)

    if run.returncode != 0:
        sys.exit(run.stderr[-1000:])

    traced, totals = 0, Counter()
    for line in run.stderr.splitlines():
        step = re.fullmatch(r"(\d+) allowed in (.*)", line)
        if not step:
            traced += 1
            continue

        if traced > int(step[1]):
            sys.exit(f"a step traced {traced} objects, with {line}")
        totals[step[2]] += traced
        traced = 0

    # This shows that the calls are being counted.
    assert totals['"a live chain"'] == 1_000_001, totals


main()
