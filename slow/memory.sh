#!/bin/sh
# Measures the floods that README.md's figures come from, at their real size. It takes about a minute
# and needs GNU time. Run it as `sh slow/memory.sh tmp/main`, after `stet build`.
set -eu

program=$1
folder=$(mktemp -d)
trap 'rm -r "$folder"' EXIT

# Checks that the workload on standard input gets a statement in $1 megabytes.
expect_within() {
  { echo 'tenant a'; cat; } | env time -f %M -o "$folder/peak" "$program" > /dev/null
  megabytes=$(($(cat "$folder/peak") * 1024 / 1000000))
  echo "$2: $megabytes MB, of $1"
  [ "$megabytes" -le "$1" ]
}

for n in $(seq 200); do
  printf 'server s%s\non get\nwork 700\nport %s of a to s%s.get\n' "$n" "$n" "$n"
  echo "packets 1_000_000 to $n at ${n}0_000_000_000"
done | expect_within 100 'finished bursts'

stream='server s\non get\nwork 9_000\nport 80 of a to s.get\npackets 10_000_000 to 80 every 2000\n'
burst='packets 10_000_000 to 80 at 100_000_000_000_000\n'
flushes='set flush 1000\nset flush_delay 0\nset disk_delay 1_000_000_000_000_000\n'
writes='repeat 10_000_000\nwrite 1\n'

echo 'packets 10_000_000 to 23' | expect_within 250 'stray packets'
printf "$stream" | expect_within 1300 'a stream'
printf "$stream$burst" | expect_within 1300 'a stream and a burst'
printf "${flushes}process p of a $writes" | expect_within 1700 'flushes'
printf "$stream$burst${flushes}process p of a at 200_000_000_000_000 $writes" |
  expect_within 1700 'all three'
