#!/bin/sh
# The task is to print two numbers whose product is the input. Using 1 earns half of the credit.
awk -v n="$(cat "$1")" '
  NR == 1 && $1 * $2 == n { credit = ($1 == 1 || $2 == 1) ? 0.5 : 1 }
  END { print credit + 0 }' "$3"
