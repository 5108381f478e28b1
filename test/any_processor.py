#!/usr/bin/env python3
"""Checks that the files don't depend on the processor's vectors, or on its number of cores."""
import os
import platform
import subprocess
from pathlib import Path

PROJECT = Path(__file__).resolve().parent.parent

# There's a case for each gauge and each layout of its boards, and one that no gauge can measure.
CASES = [
    "15 --tries 300000",
    "17 --tries 100000 --seed 2",
    "21 --tries 100000 --pins heart.txt",
    "33 --tries 50000",
    "35 --tries 100000 --pins heart.txt",
    "63 --tries 50000",
    "15 --tries 50000 --pins post.txt",
    # These search again within their limits.
    "15 --tries 100000 --max-wall 32",
    "21 --tries 100000 --pins heart.txt --max-wall 44",
    "63 --tries 20000 --max-wall 160",
]


def build(name, *flags):
    program = Path(name).resolve()
    subprocess.run(["stet", "build", *flags, "-o", program], cwd=PROJECT, check=True)
    return program


def files(name, program, **how):
    saved = {}
    for number, case in enumerate(CASES):
        folder = Path(f"{name}-{number}")
        subprocess.run([program, *case.split(), "-o", folder], check=True, **how)
        saved[case] = [(folder / file).read_bytes() for file in ("panels.svg", "solution.txt")]
    return saved


def expect_same(name, program, **how):
    for case, saved in files(name, program, **how).items():
        assert saved == expected[case], f"{name} gives another maze for {case}"


Path("heart.txt").write_text((PROJECT / "examples/heart.txt").read_text())
Path("post.txt").write_text("top 2 2\no\n")
expected = files("given", os.environ["PROGRAM"])

# Each optimized build runs the widest version that it has and this processor allows.
widest = build("widest")
expect_same("widest", widest)
expect_same("no-vectors", build("no-vectors", "--dev"))
if platform.machine() == "x86_64":
    expect_same("no-avx512", build("no-avx512", "--no-avx512"))

for cores in ("1", "2", "3"):
    expect_same(f"{cores}-cores", widest, env={**os.environ, "STET_CORES": cores})

if hasattr(os, "sched_setaffinity"):
    one = {min(os.sched_getaffinity(0))}
    expect_same("one-processor", widest, preexec_fn=lambda: os.sched_setaffinity(0, one))
