#!/bin/sh
# Tests the built program, $PROGRAM. It runs in an empty folder.
set -eu

echo '{"services": {"db": {"run": ["db"]}}, "tests": {"t": {"run": ["t"], "needs": ["db"]}}}' > stack.json
"$PROGRAM" t | grep -q 'start db'
