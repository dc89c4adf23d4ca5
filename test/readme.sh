#!/bin/sh
# README.md's first study runs as it's shown there.
set -e

readme="$(dirname "$0")/../README.md"

# Prints the lines between two patterns, without their indent.
between() { sed -n "/$1/,/$2/p" "$readme" | sed '1d; $d; s/^    //'; }

mkdir tmp
ln -s "$PROGRAM" tmp/busrace
between '^    stet build' '^It prints this table' | sh -e > table
between '^It prints this table' '^So a bus every' | sed '1d; $d' | diff - table
grep -q ' best$' table
