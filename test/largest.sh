#!/bin/sh
# Runs the largest inputs from C. It runs beside hosts.sh, so it builds a library of its own.
set -eu

stet build --lib c avanto.stet -o dist/large
cc -O2 -Wall -Wextra -Werror -iquote dist/large hosts/c/largest.c dist/large/libavanto.a -lm -o dist/largest
dist/largest
