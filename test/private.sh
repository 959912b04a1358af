#!/bin/sh
# Points each command's report at every kind of place. Wherever that is, a run that finishes leaves
# its report in one file that only its owner can read, and a run that doesn't leaves it nowhere.
set -eu
examples=$(cd "$(dirname "$0")/../examples" && pwd)
list=$examples/packing-list.csv
umask 022

run() {
  code=0
  case $1 in
    write) "$PROGRAM" write "$list" --out outbox --report "$2" || code=$? ;;
    audit) "$PROGRAM" audit "$list" "$examples"/old/*.man --report "$2" || code=$? ;;
  esac
  echo "$code" > code
}

# Takes a command, the report's path, and whether the report can be saved there: yes, no, or
# `sent` if it's in a folder with a manifest.
try() (
  for output in file pipe; do
    cd "$(mktemp -d "$top/case.XXXXXX")"
    echo old > shared.txt
    ln shared.txt hard-link
    ln -s shared.txt to-shared
    ln -s /dev/stdout to-stdout
    ln -s /dev/null to-null
    mkfifo pipe
    mkdir folder sent sent/beneath
    touch sent/S-1.man
    ln -s sent to-sent
    ln -s sent/beneath to-beneath
    ln -s "$PWD/sent/new.txt" into-sent
    ln -s ../into-sent folder/into-sent
    case $output in
      file) run "$1" "$2" > log.txt 2> errors.txt ;;
      pipe) run "$1" "$2" 2>&1 | cat > log.txt ;;
    esac

    modes=$(find . -type f -exec grep -q PRIVATE {} \; -exec ls -l {} \; | cut -c 1-10)
    case $3,$(cat code),$modes in
      yes,[01],-rw-------) ;;
      no,[23],) test ! -e outbox ;;
      sent,2,) test ! -e outbox; grep -qs private log.txt errors.txt ;;
      *) echo "$1 --report $2: exit code $(cat code), and copies with modes: $modes"; exit 1 ;;
    esac
  done
)

top=$PWD
for command in write audit; do
  for report in new.txt shared.txt hard-link to-shared sent/beneath/new.txt; do
    try $command $report yes
  done
  for report in sent/new.txt sent/./new.txt to-sent/new.txt to-beneath/../new.txt into-sent \
    folder/into-sent sent/S-1.man; do
    try $command $report sent
  done
  try $command sent/new.txt/. no
  for report in /dev/stderr /dev/stdout /dev/fd/1 to-stdout /dev/null to-null pipe folder; do
    try $command $report no
  done
done
