import ./kits { Assignment }
import ./samples { active, date, kit, placebo, shipment }

fn old_manifest() -> Text {
  Legacy.write(shipment("S-1"), [kit(7, placebo()), kit(9, active()), kit(8, active())])
}

test "the old writer's order, aliases, expiries and padding all tell the groups apart" {
  expect old_manifest().lines() == [
    "H KITMAN1 S-1          LEEDS            ",
    "K 00001 00000008 L67215 20280930 ive    ",
    "K 00002 00000009 L67215 20280930 ive    ",
    "K 00003 00000007 L98387 20280331 cebo   ",
    "T 00003 0000008183                      ",
  ]
}

test "the old reader gives each field" {
  paper = Legacy.read(old_manifest())
  expect paper.shipment == shipment("S-1")
  expect paper.rows.map(row => row.number) == [8, 9, 7]
  expect paper.rows[2]
    == Row { number: 7, alias: "L98387", expiry: date("2028-03-31"), padding: "cebo   " }
}

test "the old reader accepts whatever the old writer writes" (
  to: Shipment,
  first: Kit,
  rest: [Kit],
) {
  all = [first] + rest
  paper = Legacy.read(Legacy.write(to, all))
  expect paper.shipment == to
  expect paper.rows.map(row => (row.number, row.expiry)).sorted()
    == all.map(each => (each.number, each.assignment.expiry)).sorted()
}

test "a long or foreign label stays within its columns" {
  long = Assignment { ..active(), group: "placébo à croquer", lot: "L".repeat(500) }
  expect Legacy.read(Legacy.write(shipment("S-1"), [kit(1, long)])).rows[0].padding == "c??bo ?"
}

fn rejection(manifest: Str) -> Text {
  _ = Legacy.read(manifest) catch e { return "{e.line}: {e.reason}" }
  "accepted"
}

test "the old reader says where a manifest is wrong" {
  good = old_manifest()
  expect rejection("") == "1: expected a header"
  expect rejection(good.replace("S-1", "S 1")) == "1: bad shipment or site"
  expect rejection(good[..41] + good[164..]) == "2: expected a kit's row"
  expect rejection(good.replace("K 00002", "K 00003")) == "3: the row is out of sequence"
  expect rejection(good.replace("20280331", "20280230")) == "4: the expiry isn't a date"
  expect rejection(good[..164]) == "5: the manifest is cut short"
  expect rejection(good.replace("T 00003", "T 0000x")) == "5: bad trailer"
  expect rejection(good.replace("T 00003", "T 00002")) == "5: the count of kits is wrong"
  expect rejection(good.replace("cebo", "    ")) == "5: the total is wrong"
  expect rejection(good + "\n") == "6: there's more after the trailer"
}

test "the old reader rejects a manifest with any byte changed, or cut anywhere" (
  position: u16,
  new_byte: u8?,
) {
  var manifest = old_manifest().into_bytes()
  at = Int(position) % manifest.size
  if new_byte == some(manifest[at]) { return }
  if new_byte is some(byte) { manifest[at] = byte } else { manifest.truncate(at) }
  expect Legacy.read(manifest) fails Rejected { .. }
}
