import ./samples { active, kit, placebo }

const header = "shipment,site,kit,group,lot,expiry\n"
const first_line = "S-1,LEEDS,7,active,AX-2291,2028-09-30\n"

// Returns the message for a list that has these lines after a good one.
fn refusal(lines: Str) -> Text {
  _ = PackingList.parse(header + first_line + lines) catch e { return "{e}" }
  "accepted"
}

test "a spreadsheet's export is read, with its columns in any order" {
  text = "\u{feff}kit,expiry,lot,group,site,shipment,shelf\r\n"
    + "0007, 2028-09-30 ,AX-2291,active,LEEDS,S-1,B4\r\n"
    + ",,,,,,\r\n"
    + "3,2028-03-31,\"PB-0417\",placebo,LEEDS,S-2,\r\n"
  expect PackingList.parse(text).kits == [kit(7, active()), kit(3, placebo(), "S-2")]
}

test "a list with no kits is refused" {
  expect PackingList.parse(each("", header)) fails BadList.no_kits
}

test "a kit can't be listed twice, however its number is written" {
  expect refusal("S-2,YORK,007,placebo,P,2028-03-31") == "line 3: kit 7 is listed twice"
}

test "a shipment has one site" {
  expect refusal("S-1,YORK,8,placebo,P,2028-03-31") == "line 3: shipment S-1 already goes to LEEDS"
}

test "a value that doesn't fit the old format is refused" {
  expect refusal("ABCDEFGHIJKL,ABCDEFGHIJKL,99999999,placebo,P,9999-12-31") == "accepted"
  (line, column) = each(
    ("ABCDEFGHIJKLM,YORK,8,placebo,P,2028-03-31", "shipment"),
    ("../S,YORK,8,placebo,P,2028-03-31", "shipment"),
    ("S-2,york,8,placebo,P,2028-03-31", "site"),
    ("S-2,YORK,100000000,placebo,P,2028-03-31", "kit"),
    ("S-2,YORK,-1,placebo,P,2028-03-31", "kit"),
    ("S-2,YORK,8,,P,2028-03-31", "group"),
    ("S-2,YORK,8,placebo,P\u{0}Q,2028-03-31", "lot"),
    ("S-2,YORK,8,placebo,P,2028-02-30", "expiry"),
    ("S-2,YORK,8,placebo,P,", "expiry"),
  )
  expect refusal(line).contains("line 3") and refusal(line).contains(column)
}

test "a shipment can't outgrow the old format's count" {
  var lines = ""
  for number in 0..99_999 { lines.add("S-2,YORK,{number + 10},active,A,2028-03-31\n") }
  expect refusal(lines + "S-2,YORK,8,active,A,2028-03-31")
    == "line 100002: shipment S-2 has more kits than a manifest can hold (99,999)"
}

test "a damaged list is read or refused, and never crashes" (position: u16, new_byte: u8?) {
  var bytes = concat([header, first_line, "S-1,LEEDS,8,placebo,\"P\",2028-03-31\n"])
  at = Int(position) % bytes.size
  if new_byte is some(byte) { bytes[at] = byte } else { bytes.truncate(at) }
  list = PackingList.parse(bytes.utf8_lossy()) catch _ { return }
  expect 1 <= list.kits.size <= 2
}
