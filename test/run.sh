#!/bin/sh
# Tests the output and exit codes of the built program, $PROGRAM. It runs in an empty folder.
set -eu

# Runs a command, saves what it prints in the files out and err, and checks its exit code.
expect_exit() {
  expected_code=$1
  shift
  code=0
  "$@" > out 2> err || code=$?
  if [ "$code" != "$expected_code" ]; then
    echo "$*: expected exit code $expected_code, but got $code: $(cat err)"
    exit 1
  fi
}

expect_text() {
  grep -qF -- "$2" "$1" || { echo "expected '$2' in $1, but got: $(cat "$1")"; exit 1; }
}

printf 'number,fragments,box,description\nJE 1,40,A,Sherds\nJE 2,1,B,Jar\n' > register.csv
cat > notes.csv <<END
date,action,numbers,parts,to
1931,mend,JE 1a + JE 2,,C
1930,divide,JE 1,a=10; b=30
END

expect_exit 0 "$PROGRAM" register.csv notes.csv --out records
expect_text out '41 fragments, 2 objects, 2 components, 2 boxes, 0 contradictions'
expect_text records/finding_list.csv 'JE 1,2,10,JE 1a,JE 1a,JE 1a,C'

# A second run replaces the records, however the folder's name is written.
echo '1932,move,JE 3,,D' >> notes.csv
expect_exit 1 "$PROGRAM" register.csv notes.csv --out "$PWD/records/"
expect_text records/contradictions.csv 'Nothing had been numbered JE 3.'

expect_exit 2 "$PROGRAM" missing.csv --out records
expect_text err 'no such file or folder'

expect_exit 3 "$PROGRAM" register.csv --out .
expect_text err 'which would be lost'

mkdir mine
echo 'my own' > mine/objects.csv
expect_exit 3 "$PROGRAM" register.csv --out mine
expect_text mine/objects.csv 'my own'

expect_exit 3 "$PROGRAM" register.csv --out notes.csv
expect_text notes.csv '1930,divide'

expect_exit 0 "$PROGRAM" --help
expect_text out usage
