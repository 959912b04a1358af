# Notes

## Open questions about the spec
- **What is a kit's "secret assignment"?** Its group alone would be too little, since its lot and
  its real expiry tell the group too. So it's taken to be all three, and the two kits that swap may
  be in different shipments. That forces one expiry on a whole packing list, which costs shelf life.
- **May kits be renumbered?** It's assumed not, because the number is on the box. So numbers that
  give a group away, and shipments or sites that get only one group, are reported and not changed.
- **Should manifests be written while clues remain?** They are, since the spec asks for both
  manifests and a report of remaining clues. The exit code tells a script to hold them.
- **Does a site need a real lot number, as for a recall?** It's assumed not. Every new row has the
  same alias, so a recall has to go by kit numbers, from the packing list.

## Rules that must always hold
1. Swapping two kits' secret assignments never changes a byte of any manifest.
2. Every kit is listed exactly once, on its own shipment's manifest.
3. No kit's printed expiry is later than its real one.
4. The old reader accepts every manifest that's written.
5. The report is private: only its owner can read it, and it's never saved in the new folder
   of manifests.
6. A run that fails never leaves some manifests without the rest, or manifests without a report.
7. When the kits are of several groups, the report names every shipment and site that has two or
   more kits, all of one group, and the run isn't called clean.
8. Only the private report says which shipments and sites those are, or what their group is.

## Other rules
- The packing list's columns may come in any order. Other columns, blank rows and spaces around a
  cell are ignored, and kit 007 is kit 7.
- A trial may have any number of groups. Names that differ only in case are one group.
- The order of the packing list's lines never affects a manifest.
- Today's date isn't consulted, so a printed expiry that has already passed isn't refused. The report
  gives the date and the lot that expires first.
- A report replaces an earlier file of its name, unless that's one of the run's inputs. A run that's
  cut short may leave its report without manifests, and can be run again.
- A report gives one finding for each field and group: a perfect split, or else the strongest.
  The lines for shipments or sites of one group come after the field's findings, in order of name.
  Names are ordered as text, so S-10 is before S-2, and counts have commas, as in "1,200 kits".
- An audit counts only the kits on the manifests that it's given. It refuses a manifest that the old
  reader rejects, and a kit that's on them twice or isn't in the packing list. It looks for clues,
  and doesn't check their shipments or expiries against the list.
- An audit takes shipments and sites from the manifests' headers. Manifests that have the same
  shipment name count as one shipment, even if their sites differ.
