# Blinded Kit Manifest Writer

In a blinded drug trial, staff mustn't be able to tell medicine from placebo by the paperwork. The
depot's old C writer (legacy/) gives it away four times over, in its row order, lot aliases,
expiries and leftover padding. `kit-manifest` replaces it, in a format that the old reader accepts.

    The old writer                              kit-manifest
    K 00001 00001002 L67215 20280930 ive        K 00001 00001001 L00000 20280331
    ...                                         K 00002 00001002 L00000 20280331
    K 00008 00001001 L98387 20280331 cebo       ...

Rows go by kit number, with one alias, blank padding and the earliest expiry of the whole list. A
private report gives the clues that no manifest can hide, such as kits that were numbered by group.

## Running it

`stet build` builds tmp/main, and needs a C compiler. Keep tmp/main.foreign beside it.

    tmp/main write examples/packing-list.csv --out tmp/outbox --report tmp/report.txt
    tmp/main audit examples/packing-list.csv examples/old/*.man --report tmp/audit.txt

`write` saves SHIPMENT.man for each shipment in a new folder. **If a trial takes several runs, give
each the same `--expiry YYYY-MM-DD`,** or their dates may differ by lot. A date after any kit's real
expiry is refused. `audit` tests manifests that already exist, from either writer or several runs.

The packing list is a CSV file with these columns, and has nothing about patients:

| Column | Holds |
|-|-|
| shipment, site | 1 to 12 capitals, digits or hyphens. A shipment has one site and up to 99,999 kits |
| kit | The number on the box, of up to 8 digits |
| group, lot, expiry | The kit's secret assignment, such as `placebo,PB-0417,2028-03-31` |

| Exit code | Means |
|-|-|
| 0 | No clues were found |
| 1 | Everything was saved, but there are clues, or only one group to test. Read the report |
| 2 | The input was refused, and nothing was saved |
| 3 | Saving failed |

## How clues are found

Each visible field is tested: shipment, site, kit count, row, kit number, alias, expiry and padding.
The patterns are single values and characters, ranges, remainders up to 12, and runs of one group.
One is a `CLUE` if Fisher's exact test, corrected for the number of patterns tried, puts luck below
1 in 100 for that field. A perfect split of too few kits for that is `possible`. So a well-mixed
list is sometimes flagged, and a pattern of another kind, or across two fields, can be missed.

A shipment or a site whose kits are all in one group is reported however likely that is by luck,
since unblinding one kit there unblinds them all: `Site YORK has only placebo: 6 kits.` That makes
its field at least `possible`. A site's shipments are counted together, and an audit goes by the
manifests that it's given. **A shipment or a site with a single kit isn't reported by this rule,**
and none is if all the kits are in one group.

## How sure it is

**Proved,** of the code that turns a parsed packing list into the manifests' text:
- Swapping two kits' groups, lots and real expiries, even between shipments, changes no byte.
- Every kit has exactly one row, among its own shipment's, and there are no other rows. That the
  header names that shipment and its site is checked on every run.
- No printed expiry is later than any kit's real one. It's the date that you chose, or else the
  earliest real one, and a chosen date is refused only if it's too late.

**Proved,** of the code that tests manifests as the old reader has read them:
- If their kits are of several groups, it finds every shipment and site that has two or more kits,
  all of one group, and doesn't call the manifests clean.
- Each one that it finds is such a shipment or site, with the right group and count.

**Checked on every run:** before anything is saved, the old reader accepts each new manifest and
reads back the intended shipment, site, kits and expiry.

**Only tested:** reading the CSV, the C code (which runs in a sandbox), finding the other clues, the
report's words and order, the exit code, and saving. That includes the report's being private to its
owner, and the manifests' appearing all together, with their report, despite a crash or a second
run. It's also only tested that each shipment or site of one group that's found gets its line in the
report, and isn't pointed out anywhere else.

A million kits take about 10 seconds and 750 MB.
