# Blinded Kit Manifest Writer

In a blinded drug trial, staff mustn't be able to tell medicine from placebo by the paperwork. The
depot's old C writer, in legacy/, gives it away in its row order, lot aliases, expiries and leftover
padding. `kit-manifest` replaces it, and writes manifests that the old reader still accepts.

    The old writer                              kit-manifest
    K 00001 00001002 L67215 20280930 ive        K 00001 00001001 L00000 20280331
    ...                                         K 00002 00001002 L00000 20280331
    K 00008 00001001 L98387 20280331 cebo       ...

The new rows go by kit number, with one alias, one expiry and blank padding. A private report gives
the clues that no manifest can hide, such as kits that were numbered by group.

## Writing manifests

You start from a packing list, which is a CSV file with a line for each kit. It has nothing about
patients. examples/packing-list.csv begins like this:

    shipment,site,kit,group,lot,expiry
    S-101,LEEDS,1002,active,AX-2291,2028-09-30

Build the program, which needs a C compiler, and give it the list:

    stet build
    tmp/main write examples/packing-list.csv --out tmp/outbox --report tmp/report.txt

It prints:

    Wrote 2 manifests of 24 kits.
    No clues were found.

The new folder tmp/outbox now has S-101.man and S-102.man, one for each shipment. The report
unblinds the trial, so it's refused a place in that folder, or in any that holds a `.man` file. If
you move the program, keep tmp/main.foreign beside it.

Every row has the earliest expiry in the list, unless you choose a date with `--expiry YYYY-MM-DD`.
A date after any kit's real expiry is refused. **If a trial takes several runs, use `--sent`, or
give each run the same `--expiry`.** Otherwise their dates may differ by lot.

| Exit code | What it means |
|-|-|
| 0 | No clues were found. |
| 1 | Everything was saved, but there are clues, or only one group to test. Read the report. |
| 2 | The input was refused, and nothing was saved. |
| 3 | Saving failed, as it does if the report's folder can't be listed. |
| 101, 141 | The program panicked, or couldn't print. Everything may have been saved, so `audit` the folder if it's there. |

### The packing list

| Column | What it holds |
|-|-|
| shipment, site | Each is 1 to 40 capitals, digits or hyphens. A shipment has one site. |
| kit | This is the number on the kit, of up to 8 digits. |
| group, lot, expiry | These are the kit's secret assignment. |

A manifest, its file's name and the report show the first 12 characters of a name, even if the last
is a hyphen. So `SHP-27-00101-AMBIENT` gets SHP-27-00101.man, and `write` refuses a list in which
`SHP-27-00101-COLD` would get the same file. Sites may begin alike.

A list is refused if any cell runs over more than one line, since stray quotes such as ditto marks
would hide the kits between them.

## Sending a resupply

Add the new kits to the whole trial's list, and give `--sent` once for each folder that has gone:

    cp examples/packing-list.csv tmp/trial.csv
    echo S-103,LEEDS,1052,active,AX-2291,2028-09-30 >> tmp/trial.csv
    tmp/main write tmp/trial.csv --sent tmp/outbox --out tmp/resupply --report tmp/report.txt

It prints:

    Already sent: 2 manifests of 24 kits.
    Wrote 1 manifest of 1 kit.
    No clues were found.

Each `.man` file in such a folder is a sent manifest, from either writer. The list's other kits are
new, and only they get manifests. A name in the list matches a sent manifest's if its first 12
characters are that name, so full names can follow on from ones that were cut by hand.

New rows print the sent rows' date, unless you give `--expiry`. Only the new kits limit the date, so
fresh lots can outlast the first ones. The report says when the trial has more than one date.

A resupply is refused if the list doesn't agree with what was sent, or has no new kits, or if the
sent rows have several dates and you haven't chosen one. NOTES.md lists each case.

The sent and new manifests are tested together, so a clue among the sent ones still counts. A large
trial can drown a clue, so 10 or more new kits are also tested alone, under their own heading in the
report. The exit code is 1 unless both tests are clean.

## Auditing manifests

`audit` tests manifests that already exist, from either writer or from several runs. This finds the
old writer's clues, and exits with 1:

    tmp/main audit examples/packing-list.csv examples/old/*.man --report tmp/audit.txt

It counts only the kits on those manifests. It refuses a manifest that the old reader rejects, and a
kit that's on them twice or isn't in the list.

## What the report finds

Each visible field is tested: shipment, site, kit count, row, kit number, alias, expiry and padding.
The patterns are single values and characters, ranges, remainders up to 12, and runs of one group.
A pattern is a `CLUE` if Fisher's exact test, corrected for the number of patterns tried, puts luck
below 1 in 100 for that field. A perfect split of too few kits for that is `possible`.

Three things are reported however likely they are by luck, and make their field at least `possible`:
- A shipment or a site has two or more kits, all of one group, so unblinding one unblinds them all.
  The report says `Site YORK has only placebo: 6 kits.` Each manifest is a shipment of its own, even
  if another has its name, and a site's shipments are counted together.
- A manifest has 16 or more kits, whose rows strictly take turns between two groups. The report says
  `Shipment S-103 has active and placebo in turns: 16 kits.` under Row.
- A group of two or more kits has one range of kit numbers to itself. The report gives its two ends.

The number in a shipment's or a site's name is tested for ranges and remainders, as kit numbers are.
It's the last run of digits that the manifest shows, so S-7, S-007 and 27-7-COLD all have 7.

Sites whose names have the same first 12 characters are counted together, since they may be one site
whose name was once cut by hand. Each is also tested by itself, under its full name, so one that
gets only or mostly placebo can't hide behind another.

## What is proved, and what is only tested

The proofs hold for every input, within the [limits](#limits) below. They go by existing manifests
as the old reader has read them.

### A kit's secret never shows on a manifest
It's proved that in a first run, swapping two kits' groups, lots and real expiries changes no byte,
even between shipments. Nor does putting the kits in another order. In a resupply, a list that's
accepted both before and after a swap gets the same new manifests.

It's only tested that a swap can cause no refusal but "too late", and that nothing printed gives a
kit's secret away or points out a shipment, a site or a box that the report names.

### Every kit is listed exactly once
These are proved:
- In an accepted list, each row that isn't blank gives one kit, with the shipment, site, number,
  group, lot and expiry that it has under those headings. There are no other kits, and no cell has a
  line break. No two kits have the same number, and a shipment has one site.
- Across the sent and new manifests, every kit has exactly one row, under the first 12 characters of
  its own shipment and site, and there are no other rows. No new manifest has a sent kit, or a sent
  shipment's name.
- No two shipments share a new manifest or its name, and a list is only refused for that if two
  names have the same first 12 characters. In a first run, a shipment has one manifest, and its rows
  go by kit number.

It's only tested that a good list or resupply is accepted. The same goes for the limits of 40
characters and 99,999 kits, the words of a refusal, reading the command line, and finding and
reading the manifests that `audit` and `--sent` are given.

### No printed expiry is later than the real one
It's proved that no new row's expiry is later than any new kit's real one. It's the date that you
chose, or else the earliest real one in a first run, and the one that every sent row has in a
resupply. A date is only called too late if a new kit expires before it, and you're only asked for
one if the sent rows don't all have the same.

### The old reader accepts each manifest
It's proved that every byte is as legacy/kitman.h lays it out: the header with the first 12
characters of its shipment and site, the row numbers, the alias L00000, blank padding, and the
trailer's count and total. A shorter name is shown whole.

It's checked on every run, before anything is saved, that the old reader accepts each new manifest
and reads back the intended shipment, site, kits and expiry. The C code runs in a sandbox, and is
only tested.

### The manifests are saved whole, and the report is private
These are proved:
- `write` hands just those manifests to the code that saves them, and names each file after a
  shipment of theirs. Before it saves the report, it checks that its path isn't in their folder.
- The report is saved by the library's call for private files. Only that and the code that saves the
  manifests can write to the disk, and `audit` saves just one report, at the path that it's given.
- The report is only saved after a search of its folder has found no `.man` file.

Working out which folder that is, and the search itself, are only tested. It's also only tested that
each manifest gets its own file with its own text, that only its owner can read the report, that it
never replaces an input or a manifest, and that the manifests appear all together, with their
report, despite a crash or a second run.

### Clues are reported, and the exit code says so
These are proved:
- A command that finishes exits with 0 if it found several groups and no clue, and otherwise with 1.
  One that's refused or can't save exits with 2 or more.
- If a manifest or a site has two or more kits, all of one group, a run that finishes exits with 1.
  The saved report has a line with its name, group and count, unless every kit tested is in that
  group. A site can't hide behind another that begins alike, and its line then has its full name.
- If a manifest has 16 or more kits whose rows take turns between two groups, a run that finishes
  exits with 1, and the saved report has a line with its name, groups and count.
- The searches behind those lines find only such manifests and sites.
- In a resupply, all this holds of the sent and new manifests together. With 10 or more new kits it
  holds of the new ones alone too, and 0 means that both tests were clean.

These are only tested:
- The other clues are found, in any order of the manifests. They include a group's own range of kit
  numbers, the numbers in names, and a site that gets mostly one group.
- Boxes that hold the groups in equal proportions get no finding for their headers or counts.
- Lists of 100 to 1,000 kits in full boxes of 20, drawn one to one at random or in blocks of four,
  are clean at least 95 times in 100. When it was measured, 98 or 99 were.
- The rest of the report has the right words, in the right order. Two manifests whose lines read the
  same get one each, and no other line names a shipment or site of one group, or a box in turns.
- Long names get the same reports as ones cut by hand, if no two begin alike.
- A refusal exits with 2, and a failure to save with 3.

## Limits

**Exit code 0 is no proof that the groups can't be told apart.**
- A pattern of another kind, or one across two fields, can be missed.
- A range has to reach the field's first or last value, except in kit numbers and the numbers in
  names, where a stretch of one group is tried wherever it lies. A range in the middle that only
  leans to one group can be missed.
- A name's earlier digits, and those after its 12th character, aren't part of its number. A name
  with no digits is in no range or remainder of those numbers.
- The rule on turns doesn't report a box of 15 or fewer, one that misses a single turn, or turns
  among three groups or two kits at a time.
- The rule on one group doesn't report a shipment or a site with a single kit, and reports none if
  all the kits are in one group.
- With several doses, a box with no placebo isn't reported as such, since it has several groups.
- A lot may be in two groups, since one lot can supply two doses. So a misspelled group is another
  group, and can make a box of placebo look like a mix. Check the groups at the top of the report.
- An existing manifest counts as one box, even if it has the kits of two shipments whose names were
  cut alike. If one of those has only placebo, it can be missed.
- The tests that span several sites, such as ranges and runs, take sites that begin alike as one.

**A well-mixed list is sometimes flagged.** That's likelier if its last box has only a few kits, or
it's mostly one group, since a box may then have one group by luck.

**Some mistakes in the input aren't caught.**
- If you forget a `--sent` folder, its kits count as new, and get manifests again. A sent manifest
  that's named `.MAN`, or is in a folder beneath, isn't seen, so its kits count as new too. Check
  the counts that are printed.
- An audit looks only for clues. It doesn't check a manifest's expiry, destination or completeness
  against the packing list. Nor does a resupply check a sent row's expiry against its kit's.
- Today's date isn't consulted, so an expiry that has already passed is printed.

**The check on the report's place goes only by the names in its own folder,** after following links.
- It refuses even a working folder that has copies of manifests.
- It doesn't see manifests that are renamed, in a folder above or beneath, or put there later.
- It doesn't see a link among the manifests that leads to a report elsewhere, even if `--report`
  names that link. A tool that follows links as it packs their folder, as `zip -r` does, would send
  the report too.

**The proofs say nothing about a run that panics, is killed or loses its standard output.** They
trust Stet's libraries, which split the CSV and say which group names are the same.

**A shipment has at most 99,999 kits.** A list of a million takes 6 to 15 seconds and 750 MB to
1 GB, with or without `--sent`.
