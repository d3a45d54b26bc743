#!/bin/sh
# Remodels a storeroom of 200,000 numbers with 300,000 notes, whose joins make one huge object.
set -eu

printf 'number,fragments,box,description\nJE 1-100000,40,Box 1,Sherds\nTR 1-100000,1,Box 2,Rim\n' > register.csv
awk 'BEGIN {
  print "date,action,numbers,parts,from,to"
  for (n = 1; n <= 100000; n++) {
    printf "1950,join,TR %d + JE %db\n", n, n % 100000 + 1
    printf "1940,mend,JE %da + TR %d,,,Tray %d\n", n, n, n % 500
    printf "1930,divide,JE %d,a=10; b=29; c=1\n", n
  }
  print "1960,join,TR 1-100000"
  print "1970,move,TR 1-100000,,,Gallery"
}' > notes.csv

"$PROGRAM" register.csv notes.csv --out records > out
echo '4,100,000 fragments, 100,001 objects, 300,000 components, 2 boxes, 0 contradictions' | diff - out
test "$(wc -l < records/finding_list.csv)" -eq 700001
grep -q '^JE 77777,2,10,JE 77777a,JE 77777a,JE 1a,Gallery' records/finding_list.csv
