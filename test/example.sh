#!/bin/sh
# Runs the three tests in example/stack.json, which README.md describes.
set -eu

stack="$(dirname "$0")/../example/stack.json"

# check TEST EXIT_CODE TEXT
check() {
  code=0
  "$PROGRAM" "$1" -f "$stack" > out 2>&1 || code=$?
  if [ "$code" != "$2" ] || ! grep -qF -- "$3" out; then
    echo "$1: expected exit code $2 and '$3', but got $code and:"
    cat out
    exit 1
  fi
}

check orders 0 'the order was accepted'
check orders 0 'seed    done after'
check sold-out 1 'stock of ink: 0'
check crash 3 'SETUP FAILED: db exited with code 1 during the test'
