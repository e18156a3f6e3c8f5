#!/bin/sh
# Runs the benchmark, which fails if a full-size chart gives a wrong answer or is too slow.
set -e
mkdir -p tmp
stet build bench/main.stet -o tmp/bench
tmp/bench
