#!/bin/sh
# Every width of vector gives the plain model's waits, and the same ones on any machine. Stet's own
# tests run vector code a lane at a time, so they can't show this.
set -e

here=$(pwd)
cd "$(dirname "$0")/.."

# The first uses AVX-512 if this processor has it, the second AVX2, and the third no vectors.
stet build checks/compare.stet -o "$here/widest"
stet build checks/compare.stet -o "$here/narrow" --no-avx512
stet build checks/compare.stet -o "$here/scalar" --dev

check() {
  found=$("$here/$1" "$2") || true
  test "$found" = "$3" || { echo "$1: $found" >&2; exit 1; }
}

check widest 2000 '10327 agree, 27 given up, digest 13204595819210551144'
check narrow 2000 '10327 agree, 27 given up, digest 13204595819210551144'
for build in widest scalar; do
  check $build 100 '528 agree, 1 given up, digest 7165099375647558176'
done

# The command itself prints the pinned tables without AVX-512 too.
stet build -o "$here/busrace" --no-avx512
PROGRAM="$here/busrace" test/city.sh
