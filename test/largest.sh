#!/bin/sh
# Runs both commands on three shipments of the largest size, and tries the rules on the real files.
set -eu

# Prints a packing list. With an argument of 1, the first and last kits swap their assignments.
packing_list() {
  awk -v swap="$1" 'BEGIN {
    print "shipment,site,kit,group,lot,expiry"
    kits = 3 * 99999
    for (i = 0; i < kits; i++) {
      j = swap && (i == 0 || i == kits - 1) ? kits - 1 - i : i
      secret = j < kits / 2 ? "active,AX-" (j % 7) ",2028-09-30" : "placebo,PB-1,2028-03-31"
      printf "S-%d,SITE-%d,%d,%s\n", i % 3, i % 3, 99999999 - i, secret
    }
  }'
}

# The kits are numbered by group, so a clue remains.
expect_clues() {
  code=0
  "$PROGRAM" "$@" || code=$?
  test "$code" = 1
}

packing_list 0 > list.csv
packing_list 1 > swapped.csv
expect_clues write list.csv --out first --report report.txt
expect_clues write swapped.csv --out second --report swapped.txt
diff -r first second

tail -n +2 list.csv | cut -d , -f 3 | sort > packed
cat first/*.man | grep '^K' > rows
cut -c 9-16 rows | sort | cmp - packed
test "$(cut -c 18- rows | sort -u)" = 'L00000 20280331        '
grep -q '^Kit number   CLUE         CLUE$' report.txt

expect_clues audit list.csv first/*.man --report audit.txt
grep -q '149998 of the 149998 kits from "99700003" to "99850000" are placebo' audit.txt

# The same manifests, if S-0 held nothing but placebo.
sed '/^S-0,/s/active/placebo/' list.csv > unmixed.csv
expect_clues audit unmixed.csv first/*.man --report audit.txt
test "$(grep 'has only' audit.txt)" = '    Shipment S-0 has only placebo: 99,999 kits.
    Site SITE-0 has only placebo: 99,999 kits.'

# The same manifests, if the kits of S-1 took turns.
awk -F , -v OFS=, '$1 == "S-1" { $4 = $3 % 2 ? "active" : "placebo" } 1' list.csv > turns.csv
expect_clues audit turns.csv first/*.man --report audit.txt
test "$(grep 'in turns' audit.txt)" = '    Shipment S-1 has active and placebo in turns: 99,999 kits.'

# A resupply of S-1 and S-2, after S-0 has gone, gives the manifests that one run did.
mkdir sent
cp first/S-0.man sent
expect_clues write list.csv --sent sent --out resupply --report report.txt > output.txt
test "$(head -n 2 output.txt)" = 'Already sent: 1 manifest of 99,999 kits.
Wrote 2 manifests of 199,998 kits.'
cp resupply/*.man sent
diff -r first sent
test ! -e resupply/S-0.man
grep -q '^Clues in the new manifests alone (199,998 kits' report.txt

# With names of 40 characters, and sites that are all shown alike. The first holds only placebo.
sed -E 's/^(S-.),SITE-(.)/\1-REPLACEMENT-FOR-DAMAGED-KITS-AMBIENT,ROYAL-LIVERPOOL-UNIVERSITY-HOSPITAL-NO-\2/' \
  unmixed.csv > long.csv
expect_clues write long.csv --out long --report report.txt
test "$(head -n 1 long/S-0-REPLACEM.man)" = 'H KITMAN1 S-0-REPLACEM ROYAL-LIVERP     '
cat long/*.man | grep '^K' | cmp - rows
test "$(grep 'has only' report.txt | sort -u)" = '    Shipment S-0-REPLACEM has only placebo: 99,999 kits.
    Site ROYAL-LIVERPOOL-UNIVERSITY-HOSPITAL-NO-0 has only placebo: 99,999 kits.'
