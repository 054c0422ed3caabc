#!/bin/sh
# Checks that changing tags costs the same with 5,000 tenants as with 10, in the whole kernel.
# It counts instructions, which a busy machine doesn't change as it does a time.
set -eu

if ! command -v valgrind > /dev/null; then
  echo "valgrind isn't installed" > "$SKIP_FILE"
  exit 0
fi

# $PROGRAM may be a development build, which checks the library's contracts by going over every
# open hold. So this counts the build that users run.
program=$PWD/whocaused
(cd "$(dirname "$0")/.." && stet build -o "$program")

# Prints the instructions that it takes for $1 tenants to make $2 calls and reads between them. They
# all run at once, so the accounts, tags, queued requests and open holds all grow with the tenants.
instructions() {
  awk -v tenants="$1" -v calls="$2" 'BEGIN {
    print "set disk_delay 0\nserver db\non query\nwork 700"
    for (t = 0; t < tenants; t++) {
      print "tenant t" t "\nprocess p" t " of t" t " repeat " calls / tenants
      print "call db.query\nread"
    }
  }' > in

  valgrind --tool=callgrind --callgrind-out-file=counts "$program" in > out 2> err ||
    { cat err >&2; exit 1; }
  awk '$1 == "summary:" { print $2 }' counts
}

# The difference between two runs leaves out reading the workload and printing the statement.
per_call() {
  short=$(instructions "$1" 50000) || exit 1
  long=$(instructions "$1" 100000) || exit 1
  echo $(((long - short) / 50000))
}

few=$(per_call 10)
many=$(per_call 5000)
echo "a call and a read take $few instructions with 10 tenants, and $many with 5,000"
[ "$few" -gt 0 ] && [ "$many" -gt 0 ] && [ "$many" -le $((few * 110 / 100)) ]
