#!/bin/sh
# Checks that each example still prints what's kept beside it.
set -eu

examples=$(dirname "$0")/../examples
"$PROGRAM" "$examples/shared_host.txt" > out
diff "$examples/shared_host.out" out

"$PROGRAM" --invoices "$examples/shared_flush.txt" > out
diff "$examples/shared_flush.csv" out
