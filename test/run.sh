#!/bin/sh
# Runs the built program, $PROGRAM, on the example, and checks who may read what it saves.
set -eu
examples=$(dirname "$0")/../examples
umask 022

# A report replaces an older one without keeping its permissions.
echo old > report.txt
"$PROGRAM" write "$examples/packing-list.csv" --out outbox --report report.txt
test "$(cd outbox && echo *)" = 'S-101.man S-102.man'
test "$(ls -l report.txt | cut -c 1-10)" = '-rw-------'
test "$(ls -l outbox/S-101.man | cut -c 1-10)" = '-rw-r--r--'
grep -q '^Padding      CLUE         none found$' report.txt

echo old > audit.txt
"$PROGRAM" audit "$examples/packing-list.csv" outbox/*.man --report audit.txt
test "$(ls -l audit.txt | cut -c 1-10)" = '-rw-------'

# A link doesn't get the report into the manifests' folder, or over the packing list.
cp "$examples/packing-list.csv" list.csv
ln -s list.csv to-list
ln -s second to-second
for report in to-list to-second/report.txt; do
  if "$PROGRAM" write list.csv --out second --report "$report"; then exit 1; fi
  test ! -e second
done
cmp list.csv "$examples/packing-list.csv"

# The report isn't printed, where it would end up in a log that anyone can read.
if "$PROGRAM" write list.csv --out second --report /dev/stdout > log.txt; then exit 1; fi
test ! -s log.txt
test ! -e second

# A resupply follows a link to a sent manifest, and doesn't wait on a pipe that's named like one.
echo S-103,LEEDS,987,active,AX-2291,2028-09-30 >> list.csv
mkdir sent
ln -s ../outbox/S-101.man "$PWD/outbox/S-102.man" sent
"$PROGRAM" write list.csv --sent sent --out resupply --report report.txt
test "$(cd resupply && echo *)" = 'S-103.man'
mkfifo sent/pipe.man
code=0
"$PROGRAM" write list.csv --sent sent --out second --report report.txt 2> log.txt || code=$?
test "$code" = 2
test "$(cat log.txt)" = "kit-manifest: sent/pipe.man: it isn't a file"
