# Blinded Kit Manifest Writer

In a blinded drug trial, staff mustn't be able to tell medicine from placebo by the paperwork. The
depot's old C writer (legacy/) gives it away four times over, in its row order, lot aliases,
expiries and leftover padding. `kit-manifest` replaces it, in a format that the old reader accepts.

    The old writer                              kit-manifest
    K 00001 00001002 L67215 20280930 ive        K 00001 00001001 L00000 20280331
    ...                                         K 00002 00001002 L00000 20280331
    K 00008 00001001 L98387 20280331 cebo       ...

Rows go by kit number, with one alias, blank padding and the earliest expiry of the whole list. A
private report gives the clues that no manifest can hide, such as kits that were numbered by group.

## Running it

`stet build` builds tmp/main, and needs a C compiler. Keep tmp/main.foreign beside it.

    tmp/main write examples/packing-list.csv --out tmp/outbox --report tmp/report.txt
    tmp/main audit examples/packing-list.csv examples/old/*.man --report tmp/audit.txt

`write` saves SHIPMENT.man for each shipment in a new folder. `--expiry YYYY-MM-DD` chooses the date
to print, and one after any kit's real expiry is refused. **If a trial takes several runs, use
`--sent` (below), or give each the same `--expiry`,** or their dates may differ by lot. `audit`
tests manifests that already exist, from either writer or several runs.

Both commands refuse to save the report in a folder that directly holds a file whose name ends in
`.man`, even a working folder with copies. Links are followed. If the folder can't be listed, saving
fails. **This goes only by the names in that one folder.** It doesn't see manifests that are
renamed, in a folder above or beneath, or put there later. Nor does it see a link among the
manifests that leads to a report elsewhere, even if `--report` names that link. A tool that follows
links as it packs their folder, as `zip -r` does, would send the report too.

The packing list is a CSV file with these columns, and has nothing about patients:

| Column | Holds |
|-|-|
| shipment, site | 1 to 40 capitals, digits or hyphens. A shipment has one site and up to 99,999 kits |
| kit | The number on the box, of up to 8 digits |
| group, lot, expiry | The kit's secret assignment, such as `placebo,PB-0417,2028-03-31` |

A manifest, its file's name and the report have the first 12 characters of a name, even if the last
is a hyphen. So `SHP-27-00101-AMBIENT` to `LEEDS-GENERAL-INFIRMARY` gets SHP-27-00101.man, whose
header says `SHP-27-00101` and `LEEDS-GENERA`. **`write` refuses a list in which two shipments would
get the same file,** such as that one and `SHP-27-00101-COLD`. Sites may begin alike, but then
their manifests show the same name, and the report gives one's full name when it means that one.

Each kit has one line. A list is refused if any cell runs over more than one, even a heading or a
note, since stray quotes such as ditto marks would hide the kits between them. The message gives the
line where that cell begins. A quoted cell on one line may have commas and doubled quotes.

| Exit code | Means |
|-|-|
| 0 | No clues were found |
| 1 | Everything was saved, but there are clues, or only one group to test. Read the report |
| 2 | The input was refused, and nothing was saved |
| 3 | Saving failed |
| 101, 141 | A panic, or standard output couldn't be written. Everything may have been saved, so `audit` the folder if it's there |

## A resupply

Add the new kits to the whole trial's list, and give `--sent` once for each folder that has gone:

    cp examples/packing-list.csv tmp/trial.csv
    echo S-103,LEEDS,1052,active,AX-2291,2028-09-30 >> tmp/trial.csv
    tmp/main write tmp/trial.csv --sent tmp/outbox --out tmp/resupply --report tmp/report.txt

    Already sent: 2 manifests of 24 kits.
    Wrote 1 manifest of 1 kit.
    No clues were found.

Each file directly in such a folder whose name ends in `.man` is a sent manifest, from either
writer, and is never changed. The list's other kits are new, and only they get manifests. **If you
forget a folder, its kits count as new,** and get manifests again, so check the counts that are
printed. A name in the list matches a sent manifest's if its first 12 characters are that name, so
full names can follow on from ones that were cut by hand.

New rows print the sent rows' date, so that kit's row says 20280331. If the sent rows have several
dates, choose one with `--expiry`, which always wins. Only the new kits limit the date, so fresh
lots can outlast the first ones. The report says when the trial has more than one date.

A resupply is refused for:
- a folder that can't be read or has no manifest, or a manifest that `audit` would refuse;
- a sent kit whose shipment or site in the list doesn't match its manifest's;
- a new kit in a shipment whose name matches a sent manifest's, or a list with no new kits;
- two new shipments that would get the same file;
- several dates and no `--expiry`, or a date that's too late for a new kit. That refusal gives no
  real expiry, since there may be just one new kit.

The sent and new manifests are tested together, so a site's kits are counted across runs, and a clue
among the sent ones still counts. A large trial can drown a clue, so 10 or more new kits are also
tested alone, under their own heading in the report. The exit code is 1 unless each test is clean.

## How clues are found

Each visible field is tested: shipment, site, kit count, row, kit number, alias, expiry and padding.
The patterns are single values and characters, ranges, remainders up to 12, and runs of one group.
One is a `CLUE` if Fisher's exact test, corrected for the number of patterns tried, puts luck below
1 in 100 for that field. A perfect split of too few kits for that is `possible`. So a well-mixed
list is sometimes flagged, and a pattern of another kind, or across two fields, can be missed.

A range has to reach the field's first or last value, except in kit numbers and the numbers in
names. There a stretch of one group is tried wherever it lies. So a group of two or more kits that
has one range of kit numbers to itself is always reported, with the range's two ends. **A range in
the middle that only leans to one group can be missed.**

Kits that show the same value, as those in one box do for Shipment, are never put in an order. If a
group is more bunched than luck allows, on average over all their orders, the report says so and
gives no count of runs. Boxes that all hold the groups in the same proportions get no such finding.

A shipment's or a site's number is the last run of digits in the name on its manifest, so S-7, S-007
and 27-7-COLD all have 7. It's tested for ranges and remainders, as kit numbers are. **Earlier
digits, and those after the 12th character, aren't part of it,** and a name with no digits is in no
such range or remainder. These tests, and those below of sites that begin alike, each have a 1 in
100 of their own, so that they can't drown another clue.

A manifest of 16 or more kits whose rows strictly take turns between two groups is reported however
likely that is by luck: `Shipment S-103 has active and placebo in turns: 16 kits.` That makes Row at
least `possible`. **This rule doesn't report a box of 15 or fewer, or one that misses a single
turn,** nor turns among three groups or two kits at a time.

A shipment or a site whose kits are all in one group is reported however likely that is by luck,
since unblinding one kit there unblinds them all: `Site YORK has only placebo: 6 kits.` That makes
its field at least `possible`. Each manifest travels with its own box, so it's a shipment of its own
and gets its own line, even if another has its name. A site's shipments are counted together, and an
audit goes by the manifests that it's given. **A shipment or a site with a single kit isn't reported
by this rule,** and none is if all the kits are in one group.

Sites whose names have the same first 12 characters are counted together. Each is also tested by
itself, so one that gets only or mostly placebo can't hide behind another, and a line about it gives
its full name: `Site ROYAL-INFIRMARY-PERTH has only placebo: 2 kits.` **The tests that span several
sites,** such as ranges and runs, **take them as one.**

## What it doesn't check

- An audit looks only for clues. It doesn't check a manifest's expiry, destination or completeness
  against the packing list. Nor does a resupply check a sent row's expiry against its kit's.
- A lot may be in two groups, since one lot can supply two doses. So a misspelled group is another
  group, and can make a box of placebo look like a mix. Check the groups at the top of the report.
- Today's date isn't consulted, so an expiry that has already passed is printed.

## How sure it is

**Proved,** of a packing list that's accepted:
- Each row that isn't blank gives one kit, with the shipment, site, number, group, lot and expiry
  that it has under those headings. No row is dropped, and there are no other kits.
- No cell has a line break, so no row can swallow the lines after it.
- No two kits have the same number, and a shipment has one site.

**Proved,** of the manifests that are made from it without `--sent`:
- Swapping two kits' groups, lots and real expiries, even between shipments, changes no byte. Nor
  does putting the kits in another order.
- Every kit has exactly one row, on its own shipment's manifest, and there are no other rows. A
  shipment has one manifest, and its rows go by kit number. No two shipments share a manifest or its
  name, and a list is only refused for that if two names have the same first 12 characters.
- No printed expiry is later than any kit's real one. It's the date that you chose, or else the
  earliest real one, and a chosen date is refused only if it's too late.
- Every byte is as legacy/kitman.h lays it out: the header with the first 12 characters of its
  shipment and site, the row numbers, the alias L00000, blank padding, and the trailer's count and
  total. A shorter name is shown whole.

**Proved,** of a resupply's manifests, going by the sent ones as the old reader has read them:
- Across the sent and new manifests, every kit has exactly one row, under the first 12 characters of
  its own shipment and site, and there are no other rows. No new manifest has a sent kit, or a sent
  shipment's name. No two shipments share a new manifest or its name.
- No new row's expiry is later than any new kit's real one. It's the date that you chose, or else
  the one that every sent row has. It's only called too late if a new kit expires before it, and
  you're only asked for one if the sent rows don't all have the same.
- If a list is accepted both before and after two kits' assignments are swapped, it gets the same
  new manifests. That a swap can cause no refusal but "too late" is only tested.
- Every byte is laid out as above.

**Proved,** of the commands:
- `write` hands just those manifests to the code that saves them, and names each file after a
  shipment of theirs. It checks that the report's path isn't inside their folder before it saves
  one.
- The report is saved by the library's call for private files. Only that and the code that saves
  the manifests can write to the disk, and `audit` saves just one report, at the path it's given.
- The report is only saved after a search of its folder has found no `.man` file. Working out which
  folder that is, and the search itself, are only tested.
- A command that finishes exits with 0 if it found several groups and no clue, and otherwise with 1.
  One that's refused or can't save exits with 2 or more.

**Proved,** of a manifest or a site that has two or more kits, all of one group:
- A run that finishes exits with 1.
- The saved report has a line with its name, group and count, unless every kit tested is in that
  group.
- A site can't hide behind another whose name begins with the same 12 characters, and its line has
  its full name. Its own kits are those that the list sends there, on manifests that show its name.
- The search behind those lines finds only such manifests and sites.

That goes by the manifests as the old reader has read them, and not by the list's shipments. So if
an existing manifest has the kits of two shipments, one that has only placebo can be missed.

**Proved,** of a manifest of 16 or more kits whose rows take turns between two groups: a run that
finishes exits with 1, and the saved report has a line with its name, groups and count. The search
behind those lines finds only such manifests.

For a resupply, what's proved of clues and exit codes holds of the sent and new manifests together.
With 10 or more new kits it holds of the new ones alone too, and 0 means that both tests were clean.

The proofs say nothing about a run that panics, is killed or loses its standard output. They trust
Stet's libraries, which split the CSV and say which group names are the same.

**Checked on every run:** before anything is saved, the old reader accepts each new manifest and
reads back the intended shipment, site, kits and expiry.

**Only tested:**
- That a good list or resupply is accepted, the limits of 40 characters and 99,999 kits, the words
  of a refusal, and that they give no kit's secret away.
- That long names get the same reports as ones cut by hand, if no two begin alike.
- Reading the command line and the manifests that `audit` is given, and finding and reading all
  those in the `--sent` folders.
- The C code, which runs in a sandbox.
- Finding the other clues, in any order of the manifests. That includes a group's own range of kit
  numbers, the numbers in names, and a site that gets mostly one group. So exit code 0 is no proof
  that the groups can't be told apart.
- That boxes in equal proportions get no finding for their headers or counts, and that well-mixed
  kits are called clean. Lists of 100 to 1,000 kits in full boxes of 20, drawn one to one at random
  or in blocks of four, are clean 98 or 99 times in 100.
- The rest of the report's words and its order, that two manifests whose lines read the same get one
  each, that it has no other line about a shipment or site of one group or a box in turns, and that
  nothing printed points one out.
- Whether a failure exits with 2 or with 3.
- Saving: that each manifest gets its own file with its own text, that the report is private to its
  owner and never replaces an input or a manifest, and that the manifests appear all together, with
  their report, despite a crash or a second run.

A million kits take 10 to 15 seconds and 750 MB to 1 GB, with or without `--sent`.
