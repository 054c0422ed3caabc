#!/bin/sh
# Checks that each example still prints what's kept beside it.
set -eu

examples=$(dirname "$0")/../examples
for name in shared_server shared_host; do
  "$PROGRAM" "$examples/$name.txt" > out
  diff "$examples/$name.out" out
done

"$PROGRAM" --invoices "$examples/shared_flush.txt" > out
diff "$examples/shared_flush.csv" out
