#!/bin/sh
# Runs a million entries and cursors through the built benchmark, which checks its own answers. It
# takes a second or two, where an operation that had become linear would take hours.
set -e
stet build bench/main.stet -o tmp/bench
timeout 60 tmp/bench 1000000
