# Notes

## Open questions about the spec
- **What is a kit's "secret assignment"?** Its group alone would be too little, since its lot and
  its real expiry tell the group too. So it's taken to be all three, and the two kits that swap may
  be in different shipments. That forces one expiry on a whole packing list, which costs shelf life.
- **May kits be renumbered?** It's assumed not, because the number is on the box. So numbers that
  give a group away, and shipments or sites that get only one group, are reported and not changed.
- **Should manifests be written while clues remain?** They are, since the spec asks for both
  manifests and a report of remaining clues. The exit code tells a script to hold them.
- **Does a site need a real lot number, as for a recall?** It's assumed not. Every new row has the
  same alias, so a recall has to go by kit numbers, from the packing list.

## Rules that must always hold
1. Swapping two kits' secret assignments never changes a byte of any manifest.
2. Every kit is listed exactly once, on its own shipment's manifest.
3. No kit's printed expiry is later than its real one.
4. The old reader accepts every manifest that's written.
5. The report is private: only its owner can read it, and it's never among the manifests.
6. A run that fails never leaves some manifests without the rest, or manifests without a report.
