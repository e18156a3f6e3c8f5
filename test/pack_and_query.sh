#!/bin/sh
# Runs the benchmark of packing and plain queries, which fails if an answer is wrong or too slow.
set -e
mkdir -p tmp
stet build bench/pack_and_query.stet -o tmp/pack_and_query
tmp/pack_and_query
