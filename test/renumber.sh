#!/bin/sh
# Renumbers 100,000 numbers in several ways, and takes them back. Each run takes seconds, and would
# take minutes if its time grew with the square of the numbers.
set -eu

# Runs the command on the notes from standard input, and checks its summary and its finding list.
check() {
  { echo 'date,action,numbers,as,parts,to'; cat; } > notes.csv
  timeout 60 "$PROGRAM" register.csv notes.csv --out records > out
  echo "$1, 1 box, 0 contradictions" | diff - out
  test "$(wc -l < records/finding_list.csv)" -eq "$(($2 + 1))"
  grep -q "^$3" records/finding_list.csv
}

printf 'number,fragments,box,description\nTR 1-100000,2,Box 1,Sherds\n' > register.csv

# As a range, twice, with each number in parts the second time.
awk 'BEGIN {
  print "1925,renumber,TR 1-100000,JE 100001-200000"
  for (n = 100001; n <= 200000; n++) printf "1930,divide,JE %d,,a-b=1\n", n
  print "1935,renumber,JE 100001-200000,CG 1-100000"
  print "1940,move,TR 1-100000,,,Gallery"
}' | check '200,000 fragments, 200,000 objects, 200,000 components' 1000000 \
  'TR 77777,2,1,CG 77777b,CG 77777b,CG 77777b,Gallery'

# As the parts of one number, which is then renumbered.
printf '1925,renumber,TR 1-100000,JE 1a-eqxd\n1930,renumber,JE 1,CG 1\n' |
  check '200,000 fragments, 100,000 objects, 100,000 components' 500000 'TR 27,2,2,CG 1aa,'

# As one chain.
awk 'BEGIN {
  print "1925,renumber,TR 1,JE 1"
  for (n = 1; n < 100000; n++) printf "1930,renumber,JE %d,JE %d\n", n, n + 1
}' | check '200,000 fragments, 100,000 objects, 100,000 components' 200000 'TR 1,2,2,JE 100000,'

# A range goes back, with each number in parts.
awk 'BEGIN {
  print "1925,renumber,TR 1-100000,JE 1-100000"
  for (n = 1; n <= 100000; n++) printf "1930,divide,JE %d,,a-b=1\n", n
  print "1935,renumber,JE 1-100000,TR 1-100000"
}' | check '200,000 fragments, 200,000 objects, 200,000 components' 800000 \
  'JE 77777b,2,1,TR 77777b,'

# The parts of one number go back to a range, and the range to those parts.
printf '%s\n' '1925,renumber,TR 1-100000,JE 1a-eqxd' '1926,renumber,JE 1a-eqxd,TR 1-100000' \
  '1927,renumber,TR 1-100000,JE 1a-eqxd' |
  check '200,000 fragments, 100,000 objects, 100,000 components' 300000 'TR 27,2,2,JE 1aa,'

# One find goes back along a whole chain.
awk 'BEGIN {
  print "1925,renumber,TR 1,JE 1"
  for (n = 1; n < 100000; n++) printf "1930,renumber,JE %d,JE %d\n", n, n + 1
  for (n = 100000; n > 1; n--) printf "1935,renumber,JE %d,JE %d\n", n, n - 1
}' | check '200,000 fragments, 100,000 objects, 100,000 components' 200000 'JE 100000,2,2,JE 1,'

# Each of a bag's 100,000 parts tries to go back by itself, and is set aside.
printf 'number,fragments,box,description\nTR 1,100000,Box 1,Beads\n' > register.csv
awk 'BEGIN {
  print "date,action,numbers,as,parts"
  print "1925,divide,TR 1,,a-eqxd=1"
  print "1930,renumber,TR 1a-eqxd,JE 1-100000"
  for (n = 1; n <= 100000; n++) printf "1935,renumber,JE %d,TR 1\n", n
}' > notes.csv
code=0
timeout 60 "$PROGRAM" register.csv notes.csv --out records > out || code=$?
test "$code" -eq 1
test "$(grep -c ',number in use,' records/contradictions.csv)" -eq 100000

# Runs the command on the notes from standard input, and checks that 100,000 can't go back.
check_refused() {
  { echo 'date,action,numbers,as'; cat; } > notes.csv
  code=0
  timeout 60 "$PROGRAM" register.csv notes.csv --out records > out || code=$?
  test "$code" -eq 1
  test "$(grep -c "can't go back" records/contradictions.csv)" -eq 100000
}

printf 'number,fragments,box,description\nTR 1-100000,1,Box 1,Beads\n' > register.csv

# The same, where a renumbering made them the parts of one number.
awk 'BEGIN {
  print "1925,renumber,TR 1-100000,JE 1a-eqxd"
  print "1930,renumber,JE 1a-eqxd,CG 1-100000"
  for (n = 1; n <= 100000; n++) printf "1935,renumber,CG %d,JE 1\n", n
}' | check_refused

# A part with a long chain of numbers tries to take its bag's.
awk 'BEGIN {
  print "1925,renumber,TR 1-2,JE 1a-b"
  print "1925,renumber,JE 1a,CG 1"
  for (n = 1; n < 100000; n++) printf "1930,renumber,CG %d,CG %d\n", n, n + 1
  for (n = 1; n <= 100000; n++) print "1935,renumber,CG 100000,JE 1"
}' | check_refused

# Each of 100,000 parts goes back by itself, to its own letters.
awk 'BEGIN {
  print "1925,renumber,TR 1-100000,JE 1a-eqxd"
  print "1930,renumber,JE 1a-eqxd,CG 1-100000"
  for (n = 1; n <= 100000; n++) {
    letters = ""
    for (left = n; left > 0; left = int((left - 1) / 26)) {
      letters = sprintf("%c", 97 + (left - 1) % 26) letters
    }
    printf "1935,renumber,CG %d,JE 1%s\n", n, letters
  }
}' | check '100,000 fragments, 100,000 objects, 100,000 components' 400000 'CG 27,2,1,JE 1aa,'
