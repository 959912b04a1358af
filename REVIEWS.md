# Reviews

## 2027-01-08, at f266b4a

### Bug: a range of kit numbers that holds all the placebo is called clean

    { echo shipment,site,kit,group,lot,expiry
      for n in $(seq 1001 1006) $(seq 1013 1018); do echo S-1,LEEDS,$n,active,AX-1,2028-09-30; done
      for n in $(seq 1007 1012); do echo S-1,LEEDS,$n,placebo,PB-1,2028-03-31; done
    } > list.csv
    tmp/main write list.csv --out out --report report.txt

**Right answer:** exit 1, with Kit number at least `possible`. Kits 1007 to 1012 are all the placebo
and nothing else, as when boxes are numbered one carton after another. README.md lists "ranges"
among the patterns, and says that a perfect split of too few kits is `possible`. NOTES.md's rule 9
is "Numbers that give a group away are reported."

**What it did:** printed `No clues were found.` and exited with 0, and the report says `none found`
for Kit number. `audit` agrees. With the placebo at 1001 to 1006, or at 1013 to 1018, it exits
with 1. These also exit with 0:
- 20 kits, 1001 to 1020, whose placebo is 1006 to 1015.
- A resupply of examples/packing-list.csv with 1025 to 1038, whose placebo is 1029 to 1034.
- 1,000 kits, 1001 to 2000, drawn one to one at random, except that the 50 from 1476 are all
  placebo. All of 20 such lists were called clean. Luck gives such a range less than once in a
  million lists.

### For the owner to decide

Each was tried, and exits with 0. All but the first are named in README.md or NOTES.md.

1. **Sites that begin alike can hide each other's lopsided supply.** ROYAL-INFIRMARY-HULL gets 20
   boxes of 3 placebo and 1 active, and ROYAL-INFIRMARY-PERTH gets 20 of the reverse. Named RI-HULL
   and RI-PERTH, the same kits are a `CLUE` (60 of 80, against 20 of 80). The manifests can't tell
   the sites apart, but their staff can. Does rule 7's "never hidden" cover this?
2. **Two shipments on one sent manifest hide a box of placebo.** The list has 5 placebo in
   SHP-27-00101-AMBIENT and 7 active in SHP-27-00101-COLD, and both were cut by hand to one name.
   `write` refuses that list, but `audit` and `--sent` count the manifest as one mixed box.
3. **A sent manifest that isn't seen has its kits listed again.** That happens if it's named
   S-101.MAN, or is in a folder beneath the `--sent` one. Only the printed counts show it.
4. **A misspelled group hides a box of placebo.** Three `placebo` and one `plaecbo` of the same lot
   count as a mix. A zero-width space does the same, and then the report's two names look alike.
5. **A date that's too late passes on a manifest that already exists.** `audit` and `--sent` take
   rows that say 20280930 for kits that expire on 2028-03-31. `audit` also takes a wrong site.
6. **A date in the past is printed,** as with `--expiry 2018-03-31` in place of 2028.
7. **The report can be read through a link among the manifests,** if `--report` names that link.

A smaller thing: a new kit in SHP-27-00101-FROZEN is refused with "shipment SHP-27-00101 has already
been sent". That gives neither the kit nor the list's full name, which NOTES.md says a refusal does.

### What else was tried, with nothing found

- 1,500 random trials with long and look-alike names, each a first run and then a resupply, and an
  audit after each. A separate model checked every byte of the manifests, which lists are refused,
  the lines about one group, the counts in 2,079 other findings, and the exit codes.
- Names at 12, 13, 40 and 41 characters, odd kit numbers, years 0 and 9999, Unicode groups, ditto
  marks, each kind of line ending, other encodings, and a list given twice.
- Reports aimed at inputs, manifests, links and streams. Sent manifests that were cut short,
  renamed, linked or repeated, and file names that aren't UTF-8. A list from a pipe.
- Six runs at once for one folder, and a run that was killed while saving and then run again.
- A million kits (10 to 15 s, also with `--sent`), 50,000 shipments (4 s) and 100,000 groups (5 s).

## 2027-01-08, a second look, at d57d35b

The code is as it was at f266b4a, so the bug above is still open.

### Bug 1: shipments that are numbered by group are called clean

    { echo shipment,site,kit,group,lot,expiry
      for n in $(seq 1 12); do echo S-$n,LEEDS,$((n * n * 7919 % 99991)),placebo,PB-1,2028-03-31; done
      for n in $(seq 13 24); do echo S-$n,LEEDS,$((n * n * 7919 % 99991)),active,AX-1,2028-09-30; done
    } > list.csv
    tmp/main write list.csv --out out --report report.txt

**Right answer:** exit 1, with a finding for Shipment. Each box has one kit, and its manifest's header
gives the group: S-1 to S-12 are placebo, and the rest aren't. README.md says that the shipment is
tested, lists "ranges" and "remainders up to 12" with no exception, and says that a perfect split is
at least `possible`. NOTES.md only says that names are ordered as text for a report's lines.

**What it did:** printed `No clues were found.` and exited with 0. `audit` agrees. Named S-01 to
S-24, the same shipments are found, and it exits with 1. Leading zeros don't help with remainders,
since these exit with 0 too:
- S-001 to S-080, of one kit each, where the odd ones are placebo and the even ones are active.
- S-0001 to S-1000, of one kit each, where just every third is placebo.
- S-101 to S-140, of four kits each, with 3 placebo in each even one and 1 in each odd one.

### Bug 2: evenly mixed shipments get a `CLUE`, for runs that aren't there

    python3 - > list.csv <<'END'
    import random
    random.seed(1)
    print("shipment,site,kit,group,lot,expiry")
    kits = ["active,AX-1,2028-09-30", "placebo,PB-1,2028-03-31"] * 88
    for to, first in ("S-1,LEEDS", 1001), ("S-2,OSLO", 2001):
        for n, kit in enumerate(random.sample(kits, 176), first): print(f"{to},{n},{kit}")
    END
    tmp/main write list.csv --out out --report report.txt

**Right answer:** exit 0. Each box has exactly 88 of each group, so its shipment and site say nothing
about a kit. On the manifests, each group comes in 93 runs.

**What it did:** exited with 1, with `CLUE` for both Shipment and Site: "In this order, the placebo
kits come in 72 runs. Mixed kits would make about 88." The remedy is to "send a mix of the groups in
each shipment". `audit` agrees. README.md allows that a well-mixed list is sometimes flagged, but
this count is false, and drawing the numbers again doesn't help: 200 of 200 shuffles said 72 runs,
while their manifests had from 74 to 102. With 87 of each group, 198 of 200 were clean.

Boxes of 60 active with 30 placebo, and 36 with 18, are always flagged too. It's rare: those were the
only two of about 6,000 sets of boxes in equal proportions.

### For the owner to decide

Each exits with 0. README.md says that "a pattern of another kind" can be missed.

1. **Kits that strictly take turns are missed if the second box starts with the other group.** Of
   1001 to 2000 in two boxes, the placebo is even up to 1500 and odd after it. Unblinding one kit
   then unblinds its box.
2. **Two active, two placebo, over and over, is missed in 24, 40 or 48 kits.** It's found in 60.
3. **With several doses, a box with no placebo isn't reported.** YORK gets 6 low and 6 high, and
   eight other sites get 4 each of low, high and placebo. All of YORK's kits are real medicine.

### What else was tried, with nothing found

- False alarms on 1,600 random lists of 24 to 2,000 kits, in two or five groups: 8 were flagged.
- `--out` with a trailing slash, a missing parent, a link, a name of 250 bytes or an empty folder.
  Options given twice, 11 odd spellings of `--expiry`, and umasks 002 and 077.
- Reports aimed at /proc/self/fd, at roundabout paths to /dev/stdout, at the run's own log, and at
  a list that's read from standard input.
- Quotes and spaces in odd places, a list cut short in its last line, and what those refusals print.
- A million kits with a faint trend (15 to 17 s), 200,000 boxes of one kit (14 s, or 12 s as
  `--sent`), an audit of 50,000 files (2 s), 16,000 columns, a million blank rows, and group names
  of 3,000 characters.
