#!/bin/sh
# Renumbers 100,000 numbers in three ways. Each run takes seconds, and would take minutes if its
# time grew with the square of the numbers.
set -eu

# Runs the command on the notes from standard input, and checks its summary and its finding list.
check() {
  { echo 'date,action,numbers,as,parts,to'; cat; } > notes.csv
  timeout 60 "$PROGRAM" register.csv notes.csv --out records > out
  echo "$1, 1 box, 0 contradictions" | diff - out
  test "$(wc -l < records/finding_list.csv)" -eq "$(($2 + 1))"
  grep -q "^$3" records/finding_list.csv
}

printf 'number,fragments,box,description\nTR 1-100000,2,Box 1,Sherds\n' > register.csv

# As a range, twice, with each number in parts the second time.
awk 'BEGIN {
  print "1925,renumber,TR 1-100000,JE 100001-200000"
  for (n = 100001; n <= 200000; n++) printf "1930,divide,JE %d,,a-b=1\n", n
  print "1935,renumber,JE 100001-200000,CG 1-100000"
  print "1940,move,TR 1-100000,,,Gallery"
}' | check '200,000 fragments, 200,000 objects, 200,000 components' 1000000 \
  'TR 77777,2,1,CG 77777b,CG 77777b,CG 77777b,Gallery'

# As the parts of one number, which is then renumbered.
printf '1925,renumber,TR 1-100000,JE 1a-eqxd\n1930,renumber,JE 1,CG 1\n' |
  check '200,000 fragments, 100,000 objects, 100,000 components' 500000 'TR 27,2,2,CG 1aa,'

# As one chain.
awk 'BEGIN {
  print "1925,renumber,TR 1,JE 1"
  for (n = 1; n < 100000; n++) printf "1930,renumber,JE %d,JE %d\n", n, n + 1
}' | check '200,000 fragments, 100,000 objects, 100,000 components' 200000 'TR 1,2,2,JE 100000,'
