#!/bin/sh
# Runs the benchmark of budgets, which fails if a view is wrong or takes a millisecond.
set -e
mkdir -p tmp
stet build bench/budget.stet -o tmp/budget
tmp/budget
