#!/bin/sh
# Renumbers 100,000 numbers in several ways, and takes them back. Each run takes seconds, and would
# take minutes if its time grew with the square of the numbers.
set -eu

# Runs the command on one row of the register and on the notes from standard input, and checks its
# exit code and its summary.
remodel() {
  entry=$1 expected_code=$2 summary=$3
  printf 'number,fragments,box,description\n%s\n' "$entry" > register.csv
  { echo 'date,action,numbers,as,parts,from,to,remark'; cat; } > notes.csv
  code=0
  timeout 60 "$PROGRAM" register.csv notes.csv --out records > out || code=$?
  test "$code" -eq "$expected_code"
  echo "$summary" | diff - out
}

# Checks how many rows the finding list has, and that one of them begins like this.
expect_findings() {
  test "$(wc -l < records/finding_list.csv)" -eq "$(($1 + 1))"
  grep -q "^$2" records/finding_list.csv
}

# Checks how many of the contradictions have these words.
expect_reports() {
  test "$(grep -c "$2" records/contradictions.csv)" -eq "$1"
}

pairs='TR 1-100000,2,Box 1,Sherds'
pairs_whole='200,000 fragments, 100,000 objects, 100,000 components, 1 box, 0 contradictions'
pairs_divided='200,000 fragments, 200,000 objects, 200,000 components, 1 box, 0 contradictions'

# As a range, twice, with each number in parts the second time.
awk 'BEGIN {
  print "1925,renumber,TR 1-100000,JE 100001-200000"
  for (n = 100001; n <= 200000; n++) printf "1930,divide,JE %d,,a-b=1\n", n
  print "1935,renumber,JE 100001-200000,CG 1-100000"
  print "1940,move,TR 1-100000,,,,Gallery"
}' | remodel "$pairs" 0 "$pairs_divided"
expect_findings 1000000 'TR 77777,2,1,CG 77777b,CG 77777b,CG 77777b,Gallery'

# As the parts of one number, which is then renumbered.
printf '1925,renumber,TR 1-100000,JE 1a-eqxd\n1930,renumber,JE 1,CG 1\n' |
  remodel "$pairs" 0 "$pairs_whole"
expect_findings 500000 'TR 27,2,2,CG 1aa,'

# As one chain.
awk 'BEGIN {
  print "1925,renumber,TR 1,JE 1"
  for (n = 1; n < 100000; n++) printf "1930,renumber,JE %d,JE %d\n", n, n + 1
}' | remodel "$pairs" 0 "$pairs_whole"
expect_findings 200000 'TR 1,2,2,JE 100000,'

# A range goes back, with each number in parts.
awk 'BEGIN {
  print "1925,renumber,TR 1-100000,JE 1-100000"
  for (n = 1; n <= 100000; n++) printf "1930,divide,JE %d,,a-b=1\n", n
  print "1935,renumber,JE 1-100000,TR 1-100000"
}' | remodel "$pairs" 0 "$pairs_divided"
expect_findings 800000 'JE 77777b,2,1,TR 77777b,'

# The parts of one number go back to a range, and the range to those parts.
printf '%s\n' '1925,renumber,TR 1-100000,JE 1a-eqxd' '1926,renumber,JE 1a-eqxd,TR 1-100000' \
  '1927,renumber,TR 1-100000,JE 1a-eqxd' | remodel "$pairs" 0 "$pairs_whole"
expect_findings 300000 'TR 27,2,2,JE 1aa,'

# One find goes back along a whole chain.
awk 'BEGIN {
  print "1925,renumber,TR 1,JE 1"
  for (n = 1; n < 100000; n++) printf "1930,renumber,JE %d,JE %d\n", n, n + 1
  for (n = 100000; n > 1; n--) printf "1935,renumber,JE %d,JE %d\n", n, n - 1
}' | remodel "$pairs" 0 "$pairs_whole"
expect_findings 200000 'JE 100000,2,2,JE 1,'

bag='TR 1,100000,Box 1,Beads'
beads='TR 1-100000,1,Box 1,Beads'
beads_apart='100,000 fragments, 100,000 objects, 100,000 components, 1 box'

# Each of a bag's 100,000 parts tries to go back by itself, and is set aside.
awk 'BEGIN {
  print "1925,divide,TR 1,,a-eqxd=1"
  print "1930,renumber,TR 1a-eqxd,JE 1-100000"
  for (n = 1; n <= 100000; n++) printf "1935,renumber,JE %d,TR 1\n", n
}' | remodel "$bag" 1 "$beads_apart, 100,000 contradictions"
expect_reports 100000 ',number in use,'

# The same, where a renumbering made them the parts of one number.
awk 'BEGIN {
  print "1925,renumber,TR 1-100000,JE 1a-eqxd"
  print "1930,renumber,JE 1a-eqxd,CG 1-100000"
  for (n = 1; n <= 100000; n++) printf "1935,renumber,CG %d,JE 1\n", n
}' | remodel "$beads" 1 "$beads_apart, 100,000 contradictions"
expect_reports 100000 "can't go back"

# A part with a long chain of numbers tries to take its bag's.
awk 'BEGIN {
  print "1925,renumber,TR 1-2,JE 1a-b"
  print "1925,renumber,JE 1a,CG 1"
  for (n = 1; n < 100000; n++) printf "1930,renumber,CG %d,CG %d\n", n, n + 1
  for (n = 1; n <= 100000; n++) print "1935,renumber,CG 100000,JE 1"
}' | remodel "$beads" 1 "$beads_apart, 100,000 contradictions"
expect_reports 100000 "can't go back"

# Each of 100,000 parts goes back by itself, to its own letters.
awk 'BEGIN {
  print "1925,renumber,TR 1-100000,JE 1a-eqxd"
  print "1930,renumber,JE 1a-eqxd,CG 1-100000"
  for (n = 1; n <= 100000; n++) {
    letters = ""
    for (left = n; left > 0; left = int((left - 1) / 26)) {
      letters = sprintf("%c", 97 + (left - 1) % 26) letters
    }
    printf "1935,renumber,CG %d,JE 1%s\n", n, letters
  }
}' | remodel "$beads" 0 "$beads_apart, 0 contradictions"
expect_findings 400000 'CG 27,2,1,JE 1aa,'
