#!/bin/sh
# The city study's tables, as the plain simulation printed them before it was tuned.
set -e

study="$(dirname "$0")/../studies/city.json"
check() { test "$("$PROGRAM" "$study" --seed "$1" | cksum)" = "$2"; }

check 1 '2444041676 2038'
check 2 '3533098527 2058'
check 3 '2593691040 2037'
check 4 '1580638195 2061'
check 5 '3163344514 2057'
