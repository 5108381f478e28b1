#!/usr/bin/env python3
"""Checks that large mazes within a limit on their walls are made in time, on four cores.

It counts the processor's time, so that the other scripts don't add to it.
"""
import resource
import subprocess
from pathlib import Path

CORES = 4

# The build in $PROGRAM isn't always optimized.
program = Path("optimized").resolve()
project = Path(__file__).resolve().parent.parent
subprocess.run(["stet", "build", "-o", program], cwd=project, check=True)

for size, max_wall, most_seconds in [("31", "80", 5), ("63", "160", 60)]:
    before = resource.getrusage(resource.RUSAGE_CHILDREN).ru_utime
    subprocess.run([program, size, "--max-wall", max_wall, "-o", size], check=True)
    seconds = (resource.getrusage(resource.RUSAGE_CHILDREN).ru_utime - before) / CORES
    assert seconds < most_seconds, (size, seconds)
