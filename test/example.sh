#!/bin/sh
# Checks that the example still prints the statement that's kept beside it.
set -eu

examples=$(dirname "$0")/../examples
"$PROGRAM" "$examples/shared_host.txt" > out
diff "$examples/shared_host.out" out
