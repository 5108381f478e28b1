#!/bin/sh
# Compares the search with the plain one at a million tries. With the pins that
# test/same_as_plain.stet draws, it takes about eight minutes on four cores of an AMD EPYC with AVX-512.
set -e
cd "$(dirname "$0")/.."
stet build test/same_as_plain.stet -o tmp/same_as_plain
tmp/same_as_plain full
