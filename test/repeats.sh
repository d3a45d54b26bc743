#!/bin/sh
# A register may repeat a number any number of times, as for finds that never had their own. Each
# run takes about a second, and would take minutes if its time grew with the square of the rows.
set -eu

# Enters one number 100,000 times, and then another.
check() {
  awk -v first="$1" -v second="$2" 'BEGIN {
    print "number,fragments,box,description"
    for (n = 0; n < 200000; n++) print (n < 100000 ? first : second) ",1,Box 1,Sherd"
  }' > register.csv

  code=0
  timeout 30 "$PROGRAM" register.csv --out records > out || code=$?
  if [ "$code" != 1 ]; then
    echo "$1, then $2: expected exit code 1, but got $code"
    exit 1
  fi

  grep -q '^200,000 fragments, 200,000 objects, 200,000 components, 1 box' out
}

for first in 'JE 1' 'JE 1a' 'JE 1b'; do
  for second in 'JE 1' 'JE 1a'; do
    check "$first" "$second"
  done
done
