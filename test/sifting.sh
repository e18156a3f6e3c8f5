#!/bin/sh
# Runs the benchmark of sifting, which fails if a view is wrong or takes a millisecond.
set -e
mkdir -p tmp
stet build bench/sifting.stet -o tmp/sifting
tmp/sifting
