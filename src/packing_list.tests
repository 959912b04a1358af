import random
import ./samples { Pick, active, kit, kits_of, placebo }

const header = "shipment,site,kit,group,lot,expiry\n"
const first_line = "S-1,LEEDS,7,active,AX-2291,2028-09-30\n"

fn message_for(list: Str) -> Text {
  _ = PackingList.parse(list) catch e { return "{e}" }
  "accepted"
}

// Returns the message for a list that has these lines after a good one.
fn refusal(lines: Str) -> Text { message_for(header + first_line + lines) }

test "a spreadsheet's export is read, with its columns in any order" {
  text = "\u{feff}kit,expiry,lot,group,site,shipment,shelf\r\n"
    + "0007, 2028-09-30 ,AX-2291,active,LEEDS,S-1,B4\r\n"
    + ",,,,,,\r\n"
    + "3,2028-03-31,\"PB-0417\",placebo,LEEDS,S-2,\r\n"
  expect PackingList.parse(text).kits == [kit(7, active()), kit(3, placebo(), "S-2")]
}

test "each kit is read from its own line, whatever the columns' order, quotes and spaces" (
  first: Pick,
  rest: List<Pick>,
  seed: u32,
) {
  all = kits_of([first] + rest)
  var rng = random.new(seed), order: List<Int> = [0, 1, 2, 3, 4, 5, 6]
  rng.shuffle(edit order)
  rows: List<List<Text>> = [["shipment", "site", "kit", "group", "lot", "expiry", "note"]]
  cells = all.map(each => {
    (to, secret) = (each.shipment, each.assignment)
    row: List<Text> = [
      to.name,
      to.site,
      "{each.number}",
      secret.group,
      secret.lot,
      "{secret.expiry}",
      "7",
    ]
    row
  })

  var text = ""
  for row in rows + cells {
    written = order.map(at => match rng.below(3) {
      0 => "\"{row[at]}\""
      1 => " {row[at]}\t"
      else => row[at]
    })

    endings = ["\n", "\r\n", "\n\n", "\n, ,,,,,\n"]
    text += written.join(",") + endings[rng.below(4)]
  }

  expect PackingList.parse(text).kits == all
}

test "a blank row is skipped wherever it is, and however many cells it has" {
  blank = each(" \n", "\t\r\n", ",,\n", ",,,,,\n", ",,,,,,,,\n")
  expect PackingList.parse(blank + header + blank + first_line + blank).kits == [kit(7, active())]
}

test "other columns are ignored, even if they share a name" {
  expect header_refusal("shipment,site,kit,group,lot,expiry,note,note", "2028-09-30,a,b")
    == "accepted"
}

test "a row that has a cell too few or too many is refused" {
  expect refusal(each("S-1,LEEDS,8,placebo,2028-03-31", "S-1,LEEDS,8,placebo,P,2028-03-31,"))
    == "a row has a different number of cells than the header, on line 3"
}

test "a number or a date is read as a spreadsheet or a database writes it" {
  number = each("7", "007", "+7", "7.0", "7.00")
  suffix = each("", "Z", "+01:00", "-05:00", " 00:00:00", "T00:00:00", " 00:00:00.000")
  expect PackingList.parse(header + "S-1,LEEDS,{number},active,AX-2291,2028-09-30{suffix}").kits
    == [kit(7, active())]
}

test "a number or a date that could mean another one is refused" {
  // 8.000 is eight thousand in much of Europe, and a spreadsheet rounds 12345678 to 1.23457E+07.
  for number in ["8.000", "\"8,000\"", "8.5", "8.", ".0", "1.23457E+07", "0x10", "8 9"] {
    expect refusal("S-1,LEEDS,{number},placebo,P,2028-03-31")
      == "kit: must be a whole number, on line 3"
  }

  not_days: List<Text> = [
    "04/03/2028",
    "2028-03",
    "46843",
    "2028-03-311",
    "2028-03-3é",
    "2028-03-31+24:00",
    "2028-03-31 12:00:00",
    "2028-03-31 00:00:00.5",
    "2028-04-01T00:00:00+14:00",
  ]

  for expiry in not_days {
    expect refusal("S-1,LEEDS,8,placebo,P,{expiry}")
      == "expiry: must be a date, such as 2026-01-02, on line 3"
  }
}

test "a refusal says what the cell has to be" {
  expect refusal("S-2,york,8,placebo,P,2028-03-31")
    == "site: has to be 1 to 40 capitals, digits or hyphens, on line 3"
  expect refusal("S-2,YORK,,placebo,P,2028-03-31")
    == "kit: is empty, but must be a whole number, on line 3"
  expect refusal("S-2,YORK,-1,placebo,P,2028-03-31")
    == "kit: has to be a number of at most 8 digits, on line 3"
  expect refusal("S-2,YORK,8,placebo, ,2028-03-31")
    == "lot: can't be blank or have a control character, on line 3"
}

fn header_refusal(names: Str, cells: Str) -> Text {
  message_for("{names}\nS-1,LEEDS,7,active,AX-2291,{cells}")
}

test "a column can't be missing, or be there twice" {
  expect header_refusal("shipment,site,kit,group,lot,Expiry", "2028-09-30")
    == "expiry: there's no column with this name (no field matches 'Expiry'), on line 1"
  expect header_refusal("shipment,site,kit,group,lot, expiry,expiry", "2028-09-30,2027-01-31")
    == "expiry: appears twice, on line 1"
}

test "a list with no kits is refused" {
  expect PackingList.parse(each("", header)) fails BadList.no_kits
}

test "a kit can't be listed twice, however its number is written" {
  expect refusal("S-2,YORK,007,placebo,P,2028-03-31") == "line 3: kit 7 is listed twice"
}

test "a shipment has one site" {
  expect refusal("S-1,YORK,8,placebo,P,2028-03-31") == "line 3: shipment S-1 already goes to LEEDS"
}

test "a value that doesn't fit the old format is refused" {
  expect refusal("ABCDEFGHIJKL,ABCDEFGHIJKL,99999999,placebo,P,9999-12-31") == "accepted"
  (line, column) = each(
    ("../S,YORK,8,placebo,P,2028-03-31", "shipment"),
    ("S-2,york,8,placebo,P,2028-03-31", "site"),
    ("S-2,YORK,100000000,placebo,P,2028-03-31", "kit"),
    ("S-2,YORK,-1,placebo,P,2028-03-31", "kit"),
    ("S-2,YORK,8,,P,2028-03-31", "group"),
    ("S-2,YORK,8,placebo,P\u{0}Q,2028-03-31", "lot"),
    ("S-2,YORK,8,placebo,P,2028-02-30", "expiry"),
    ("S-2,YORK,8,placebo,P,", "expiry"),
  )
  expect refusal(line).contains("line 3") and refusal(line).contains(column)
}

test "a name may have 1 to 40 characters, and is kept whole" {
  name = "A-1".repeat(14)[..each(1, 12, 13, 40)]
  to = PackingList.parse(header + "{name},{name},8,placebo,P,2028-03-31").kits[0].shipment
  expect to.name == name and to.site == name
}

test "the whole of a name is checked" {
  start = "ABCDEFGHIJKL"
  name = each("", "A".repeat(41), start + "m", start + " M", start + "É", "A".repeat(39) + "/")
  rule = "has to be 1 to 40 capitals, digits or hyphens, on line 3"
  expect refusal("{name},YORK,8,placebo,P,2028-03-31") == "shipment: {rule}"
  expect refusal("S-2,{name},8,placebo,P,2028-03-31") == "site: {rule}"
}

test "a shipment can't go to two sites that a manifest would show alike" {
  expect refusal(
    "SHP-27-00101-AMBIENT,LEEDS-GENERAL-NORTH,8,placebo,P,2028-03-31\n"
      + "SHP-27-00101-AMBIENT,LEEDS-GENERAL-SOUTH,9,placebo,P,2028-03-31"
  ) == "line 4: shipment SHP-27-00101-AMBIENT already goes to LEEDS-GENERAL-NORTH"
}

test "a shipment can't outgrow the old format's count" {
  var lines = ""
  for number in 0..99_999 { lines.add("S-2,YORK,{number + 10},active,A,2028-03-31\n") }
  expect refusal(lines + "S-2,YORK,8,active,A,2028-03-31")
    == "line 100002: shipment S-2 has more kits than a manifest can hold (99,999)"
}

test "a damaged list is read or refused, and never crashes" (position: u16, new_byte: u8?) {
  var bytes = concat([header, first_line, "S-1,LEEDS,8,placebo,\"P\",2028-03-31\n"])
  at = Int(position) % bytes.size
  if new_byte is some(byte) { bytes[at] = byte } else { bytes.truncate(at) }
  list = PackingList.parse(bytes.utf8_lossy()) catch _ { return }
  expect 1 <= list.kits.size <= 2
}

// What someone may type in an unused column. `opens` is whether it leaves a quoted cell open.
table Note | typed: Str        | opens: Bool | is_valid: Bool {
  empty    | ""                | false       | true
  words    | "keep cold"       | false       | true
  quoted   | `"fragile, cold"` | false       | true
  doubled  | `"5"" box"`       | false       | true
  ditto    | `"`               | true        | false
  begun    | `"5"" box, and`   | true        | false
  two_line | "\"keep\ncold\""  | true        | false
  blank    | "\"\r\n\""        | true        | false
  inches   | `5"`              | false       | false
}

// A line of a list, which has a kit, or nothing but its note.
data Line { has_kit: Bool, note: Note, ends_in_cr_lf: Bool }

fn Line.written(self, others: Str, note_at: Size) -> Text {
  var cells = others.trim().split(',').map(cell => "{cell}")
  cells.insert(note_at, @note.typed)
  cells.join(",") + if @ends_in_cr_lf { "\r\n" } else { "\n" }
}

test "every line is one kit, or else the list is refused at its first stray quote" (
  headings: Line,
  lines: List<Line>,
  column: u8,
) {
  note_at = Int(column) % 7
  var text = headings.written(header, note_at), all = List<Kit>()
  for line in lines {
    if line.has_kit {
      all.push(kit(all.size, active()))
      text += line.written(first_line.replace(",7,", ",{all.size - 1},"), note_at)
    } else {
      // A proper note on its own would be a row with no shipment, so that line is left blank.
      text += if line.note.is_valid { ",,\n" } else { line.written(",,,,,", note_at) }
    }
  }

  notes = [headings.note] + lines.map(line => line.note)
  if notes.find_where(note => not note.is_valid) is some(at) {
    expected = if notes[at].opens {
      "line {at + 1}: a cell runs past the end of its line. Is there a stray quote?"
    } else {
      "an unquoted cell contains a quote, on line {at + 1} "
    }

    expect message_for(text).starts_with(expected)
  } else if all.is_empty() {
    expect PackingList.parse(text) fails BadList.no_kits
  } else {
    expect PackingList.parse(text).kits == all
  }
}
