# Notes

## Rules that must always hold
1. Swapping two kits' secret assignments never changes a byte of any manifest. An assignment is the
   group, lot and real expiry, and may be swapped between shipments. In a resupply, a swap between a
   sent kit and a new one may make the date too late, and then there are no manifests.
2. Every kit is listed exactly once, under its own number, on its own shipment's manifest. In an
   accepted list, every line but the headings and blank rows is one kit. A resupply counts the sent
   and new manifests together, so a sent kit is never on a new one. Two shipments never share a
   manifest that's written, however alike their names are.
3. No row that's written has a later expiry than its kit's real one.
4. No manifest tells one lot from another. A run's rows all have one alias and one expiry, so a
   recall has to go by kit numbers, from the packing list. A resupply prints the sent rows' date
   unless it's given `--expiry`, and never its own kits' earliest. Runs without `--sent` need the
   same `--expiry`.
5. The old reader accepts every manifest that's written, however long the names in the list are. A
   name of 12 characters or fewer is shown whole.
6. A run that fails never leaves some manifests without the rest, or manifests without a report. No
   run changes a sent manifest.
7. The report is private: only its owner can read it, and it's never saved in the new folder of
   manifests, or beside a `.man` file.
8. Only the report gives a secret away. Nothing that's printed, even a refusal, says which kit has
   which group, lot or real expiry, or points out a shipment, a site or a box that rule 9 reports.
   A resupply's refusals show no date at all, since there may be just one new kit, and a sent row's
   date may be a real expiry.
9. Numbers that give a group away are reported. When the kits are of several groups, the report
   always names each of these, however likely it is by luck, and the run isn't called clean:
   - A shipment or a site that has two or more kits, all of one group, even if it's a last box of
     two. Each manifest is a shipment of its own, whatever its name. A resupply counts a site's sent
     and new kits together. A site is never hidden by another whose name looks the same on a
     manifest.
   - A manifest of 16 or more kits whose rows strictly take turns between two groups.
   - A group of two or more kits that has one range of kit numbers to itself, wherever it lies.
10. Manifests are written while clues remain. The exit code tells a script to hold them.
11. No finding rests on an order that the manifests don't have, so kits that show the same value are
    never put in one. Boxes that all hold several groups in the same proportions get no finding for
    Shipment, Site or Kit count, unless a box has the kits of two sites that begin alike (rule 9).
12. Lists of 100 to 1,000 kits, in full boxes of 20 whose groups are drawn one to one, at random or
    shuffled in blocks of four, are called clean at least 95 times in 100.

## Other rules
### The packing list
- Its columns may come in any order. Other columns, blank rows and spaces around a cell are ignored,
  and kit 007 is kit 7. Any other row needs as many cells as there are headings.
- A list with several faults is refused for the first. A quote that's never closed counts as a cell
  that runs past its line. Lines end in LF or CR LF, so a lone CR inside quotes is part of its cell.
- A quoted cell may have commas and doubled quotes. Even a heading or a note is refused if it runs
  past its line, and the message gives the line where it begins.
- A kit number may have a sign or a fraction of zeros, as in 7.0, but 7.000 is refused, since it may
  mean 7,000. An expiry may be followed by 00:00:00 or by a time zone, but not by both.
- A trial may have any number of groups. Names that differ only in case are one group.
- Shipments and sites are told apart by their whole names, so a shipment can't go to two sites that
  only differ after 12 characters.
- Shipments whose names begin with the same 12 characters are only refused if both need a manifest.
  `audit` takes them, and so does a resupply if all their kits were sent.
- A refusal gives the list's names in full, except when a new kit is in a shipment that has already
  been sent. That refusal gives the name on the sent manifest, which has at most 12 characters.

### A resupply
- In a `--sent` folder, anything named `*.man` that isn't a folder has to be a manifest. A link is
  followed wherever it leads. A broken link, a pipe or a device is refused. A folder that's given
  twice has its kits sent twice.
- A sent manifest's shipment is the one in its header, whatever the file is called. Two of them may
  have the same name, if the list's shipments for their kits match it.
- A resupply is refused for the first of these that it has:
  1. a folder that can't be read or has no manifest, or a manifest that the old reader rejects;
  2. a sent kit that's sent twice, isn't in the list, or is listed for another shipment or site;
  3. a new kit in a shipment whose name matches a sent manifest's, or no new kits;
  4. two new shipments that would get the same file;
  5. several dates and no `--expiry`, or a date that's too late for a new kit.
- Ten or more new kits that are all of one group can't be tested alone, so the run isn't clean.
- Its report counts the whole trial at its top, and its table compares the old writer with the sent
  and new manifests together.

### Finding clues
- An audit takes shipments and sites from the manifests' headers. The order in which manifests are
  given changes no finding: rows are searched for runs in order of shipment name.
- A range of kit numbers goes by the kits that are tested, so unused numbers don't break it.
- Names with the same number, such as A-7 and B-007, count together in a range or a remainder. A
  finding gives such numbers without leading zeros.
- A site that begins like another is tested by itself on the kits that the list sends there, on
  manifests that show its name. The other only has to be in the list. If the first has all the kits
  under their short name, no line has the short name.
- The tests of such sites, and those of the numbers in names, each have a 1 in 100 of their own, so
  that they can't drown another clue.
- If a group is more bunched than luck allows, on average over all the orders of kits that show the
  same value, the report says so and gives no count of runs.

### The report
- It gives one finding for each field and group: a perfect split, or else the strongest. A group's
  longest stretch of kit numbers gets its own finding if luck can't explain it, after any stronger
  one.
- The lines for shipments or sites of one group come after the field's findings, in order of name,
  then of group, and then of count, smallest first. Names are ordered as text, so S-10 is before
  S-2, and counts have commas, as in "1,200 kits". The lines for boxes in turns are ordered alike.
- It gives the printed expiry, and the lot that expires first, with its date. For a resupply that's
  among the new kits, and it also lists any other dates that the sent rows have.
- It replaces an earlier file of its name, unless that's one of the run's inputs, begins as a
  manifest does, or can't be read to find out. It can't be sent to a stream or a device, such as
  /dev/stdout or /dev/null.
- A run that's cut short may leave its report without manifests, and can be run again.
- Beside a report, anything named `*.man` counts as a file unless it's a folder, so even a broken
  link does. The case has to match. A report that's itself named `*.man` bars later ones from its
  folder.
