# Reviews

## 2027-01-08, at f266b4a

### Bug: a range of kit numbers that holds all the placebo is called clean

    { echo shipment,site,kit,group,lot,expiry
      for n in $(seq 1001 1006) $(seq 1013 1018); do echo S-1,LEEDS,$n,active,AX-1,2028-09-30; done
      for n in $(seq 1007 1012); do echo S-1,LEEDS,$n,placebo,PB-1,2028-03-31; done
    } > list.csv
    tmp/main write list.csv --out out --report report.txt

**Right answer:** exit 1, with Kit number at least `possible`. Kits 1007 to 1012 are all the placebo
and nothing else, as when boxes are numbered one carton after another. README.md lists "ranges"
among the patterns, and says that a perfect split of too few kits is `possible`. NOTES.md's rule 9
is "Numbers that give a group away are reported."

**What it did:** printed `No clues were found.` and exited with 0, and the report says `none found`
for Kit number. `audit` agrees. With the placebo at 1001 to 1006, or at 1013 to 1018, it exits
with 1. These also exit with 0:
- 20 kits, 1001 to 1020, whose placebo is 1006 to 1015.
- A resupply of examples/packing-list.csv with 1025 to 1038, whose placebo is 1029 to 1034.
- 1,000 kits, 1001 to 2000, drawn one to one at random, except that the 50 from 1476 are all
  placebo. All of 20 such lists were called clean. Luck gives such a range less than once in a
  million lists.

### For the owner to decide

Each was tried, and exits with 0. All but the first are named in README.md or NOTES.md.

1. **Sites that begin alike can hide each other's lopsided supply.** ROYAL-INFIRMARY-HULL gets 20
   boxes of 3 placebo and 1 active, and ROYAL-INFIRMARY-PERTH gets 20 of the reverse. Named RI-HULL
   and RI-PERTH, the same kits are a `CLUE` (60 of 80, against 20 of 80). The manifests can't tell
   the sites apart, but their staff can. Does rule 7's "never hidden" cover this?
2. **Two shipments on one sent manifest hide a box of placebo.** The list has 5 placebo in
   SHP-27-00101-AMBIENT and 7 active in SHP-27-00101-COLD, and both were cut by hand to one name.
   `write` refuses that list, but `audit` and `--sent` count the manifest as one mixed box.
3. **A sent manifest that isn't seen has its kits listed again.** That happens if it's named
   S-101.MAN, or is in a folder beneath the `--sent` one. Only the printed counts show it.
4. **A misspelled group hides a box of placebo.** Three `placebo` and one `plaecbo` of the same lot
   count as a mix. A zero-width space does the same, and then the report's two names look alike.
5. **A date that's too late passes on a manifest that already exists.** `audit` and `--sent` take
   rows that say 20280930 for kits that expire on 2028-03-31. `audit` also takes a wrong site.
6. **A date in the past is printed,** as with `--expiry 2018-03-31` in place of 2028.
7. **The report can be read through a link among the manifests,** if `--report` names that link.

A smaller thing: a new kit in SHP-27-00101-FROZEN is refused with "shipment SHP-27-00101 has already
been sent". That gives neither the kit nor the list's full name, which NOTES.md says a refusal does.

### What else was tried, with nothing found

- 1,500 random trials with long and look-alike names, each a first run and then a resupply, and an
  audit after each. A separate model checked every byte of the manifests, which lists are refused,
  the lines about one group, the counts in 2,079 other findings, and the exit codes.
- Names at 12, 13, 40 and 41 characters, odd kit numbers, years 0 and 9999, Unicode groups, ditto
  marks, each kind of line ending, other encodings, and a list given twice.
- Reports aimed at inputs, manifests, links and streams. Sent manifests that were cut short,
  renamed, linked or repeated, and file names that aren't UTF-8. A list from a pipe.
- Six runs at once for one folder, and a run that was killed while saving and then run again.
- A million kits (10 to 15 s, also with `--sent`), 50,000 shipments (4 s) and 100,000 groups (5 s).
