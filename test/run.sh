#!/bin/sh
# Runs the built program, $PROGRAM, on the sample data.
set -eu

examples=$(dirname "$0")/../examples
history=$examples/history.csv

tariff() {
  "$PROGRAM" --history "$history" --codes "$examples/codes.csv" "$@"
}

expect_code() {
  got=$(tariff suggest --csv "$1" | sed -n 2p | cut -d, -f2 | tr -d "'\"")
  [ "$got" = "$2" ] || { echo "$1: expected '$2', but got '$got'"; exit 1; }
}

expect_code "Men's cotton T-shirt" 6109.10
expect_code "polyester T-shirt" 6109.90
expect_code "navy T-shirt" 6109
expect_code "cashmere cardigan" 6110
expect_code "android smartphone" 8517
expect_code "M8 hex nut" 7318.16
expect_code "serving tray" ""
expect_code "cotton bed sheet" ""
expect_code "live horses" ""
expect_code "leather shoes" ""
expect_code "wool coat" ""
expect_code "Acme handbag" ""
expect_code "Acme leather handbag" 4202.21
expect_code "silk ankle socks" 6115
expect_code "socks" 6115.95

# The order of the history's rows doesn't matter.
tariff report > expected
{ head -n 1 "$history"; tail -n +2 "$history" | sort -r; } > reversed.csv
history=reversed.csv
tariff report | diff expected -
