#!/bin/sh
# Compares the search with the plain one at a million tries. It takes about ten minutes.
set -e
cd "$(dirname "$0")/.."
stet build test/same_as_plain.stet -o tmp/same_as_plain
tmp/same_as_plain full
