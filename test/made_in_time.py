#!/usr/bin/env python3
"""Checks that large mazes are made within a limit on their walls in time, and trimmed in time.

It counts the processor's time, so that the other scripts don't add to it. The search has four
cores, and trimming has one.
"""
import resource
import subprocess
from pathlib import Path

CORES = 4

# The build in $PROGRAM isn't always optimized.
program = Path("optimized").resolve()
project = Path(__file__).resolve().parent.parent
subprocess.run(["stet", "build", "-o", program], cwd=project, check=True)


def seconds_for(arguments):
    before = resource.getrusage(resource.RUSAGE_CHILDREN).ru_utime
    subprocess.run([program, *arguments.split()], check=True)
    return resource.getrusage(resource.RUSAGE_CHILDREN).ru_utime - before


for size, max_wall, most_seconds in [("31", "80", 5), ("63", "160", 60)]:
    seconds = seconds_for(f"{size} --max-wall {max_wall} -o {size}") / CORES
    assert seconds < most_seconds, (size, seconds)

# With everything cut, the rod can reach the most positions, which is the most work for trimming.
Path("open.txt").write_text("".join(
    f"{face}\n" + ("o" * 61 + "\n") * 61 for face in ("front", "top", "left")
))
for name, options in [("easy", "--max-wall 160"), ("open", "--pins open.txt")]:
    whole = seconds_for(f"63 --tries 0 {options} -o {name}")
    trimmed = seconds_for(f"63 --tries 0 {options} --trim -o {name}-trimmed")
    assert trimmed - whole < 1, (name, whole, trimmed)
