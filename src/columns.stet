// Reads a kit from one row of the packing list. csv's `decode` could do that, but it has no claim
// about which cell a field comes from.
import csv { RecordError }
import error { Sentence }
import time { Date }
import ./kits { Assignment, FullName, Kit, KitNumber, Label, ListedShipment }

const spaces = ascii_set(" \t")

// Where each of a kit's cells is in a row.
pub type Columns { shipment: Size, site: Size, kit: Size, group: Size, lot: Size, expiry: Size }

pub fn Columns.find(headings: [Text], line: Int) -> Columns {
  claim if succeeds { result.is_for(bytes_of(headings)) }

  Columns {
    shipment: column("shipment", headings, line),
    site: column("site", headings, line),
    kit: column("kit", headings, line),
    group: column("group", headings, line),
    lot: column("lot", headings, line),
    expiry: column("expiry", headings, line),
  }
}

fn column(name: Str, headings: [Text], line: Int) -> Size {
  claim if succeeds { position_of(name, bytes_of(headings)) == result }

  names = headings.map(heading => heading.trim_chars(spaces))
  if names.count(each => each == name) > 1 { fail refusal(name, line, "appears twice") }
  names.find_where(each => each == name) else fail RecordError {
    ..refusal(name, line, "there's no column with this name"),
    hint: near_miss(name, names),
  }
}

// No other cell is quoted, since in a list with no headings this row holds a kit's secret.
fn near_miss(name: Str, names: [Str]) -> Text {
  found = names.first_where(each => each.equals_no_case_ascii(name)) else return ""
  "no field matches '{found}'"
}

pub fn Columns.kit_in(self, row: [Text], line: Int) -> Kit {
  claim every headings: List<List<u8>> {
    if succeeds and @is_for(headings) { is_read_from(result, headings, bytes_of(row)) }
  }

  shipment = ListedShipment {
    name: read_name("shipment", row[@shipment].trim_chars(spaces), line),
    site: read_name("site", row[@site].trim_chars(spaces), line),
  }

  number = read_number(row[@kit].trim_chars(spaces), line)
  assignment = Assignment {
    group: read_label("group", row[@group].trim_chars(spaces), line),
    lot: read_label("lot", row[@lot].trim_chars(spaces), line),
    expiry: read_expiry(row[@expiry].trim_chars(spaces), line),
  }

  Kit { number, shipment, assignment }
}

fn read_name(heading: Str, cell: Str, line: Int) -> FullName {
  FullName.of(cell)
    else fail refusal(heading, line, "has to be 1 to 40 capitals, digits or hyphens")
}

fn read_label(heading: Str, cell: Str, line: Int) -> Label {
  Label.of(cell) else fail refusal(heading, line, "can't be blank or have a control character")
}

fn read_number(cell: Str, line: Int) -> KitNumber {
  claim if succeeds { is_number(cell, result) }

  if cell.is_empty() {
    fail refusal("kit", line, "is empty, but must be a whole number")
  }

  number = whole_number(cell) else fail refusal("kit", line, "must be a whole number")
  KitNumber.of(number) else fail refusal("kit", line, "has to be a number of at most 8 digits")
}

// A spreadsheet may write 7 as 7.0. But 7.000 is seven thousand in much of Europe.
fn whole_number(cell: Str) -> Int? {
  (whole, fraction) = cell.cut('.')
  if fraction is some(digits)
      and (digits.size is 0 | 3 or digits.bytes.any(digit => digit != '0')) {
    return none
  }

  whole.to_int()
}

fn read_expiry(cell: Str, line: Int) -> Date {
  claim if succeeds { cell.starts_with(time.date_text(result)) }

  if cell.size >= 10 and Date.parse(cell.bytes[..10]) is some(date) and is_whole_day(cell[10..]) {
    return date
  }

  fail refusal("expiry", line, "must be a date, such as 2026-01-02")
}

// A database may follow a date with midnight or with a time zone. Both together would be a moment,
// which falls on different days in different places.
fn is_whole_day(after_date: Str) -> Bool {
  (time_of_day, fraction) = after_date.cut('.')
  if time_of_day is " 00:00:00" | "T00:00:00" {
    return (fraction else "").bytes.all(digit => digit == '0')
  }

  after_date is "" | "Z" or is_offset(after_date)
}

// Such as +01:00.
fn is_offset(text: Str) -> Bool {
  [sign, _, _, ':', _, _] = text.bytes else return false
  sign is '+' | '-'
    and (text.bytes[1..3].parse_digits(10) is some(0..=23))
    and (text.bytes[4..].parse_digits(10) is some(0..=59))
}

fn refusal(heading: Str, line: Int, take message: Sentence) -> RecordError {
  RecordError { column: heading, line, message }
}

pub spec fn Columns.is_for(self, headings: [[u8]]) -> Bool {
  position_of("shipment", headings) == @shipment
    and position_of("site", headings) == @site
    and position_of("kit", headings) == @kit
    and position_of("group", headings) == @group
    and position_of("lot", headings) == @lot
    and position_of("expiry", headings) == @expiry
}

// Whether all that's known of a kit is what `row` has under the headings of those names.
pub spec fn is_read_from(kit: Kit, headings: [[u8]], row: [[u8]]) -> Bool {
  cell_under("shipment", headings, row) == kit.shipment.name
    and cell_under("site", headings, row) == kit.shipment.site
    and is_number(cell_under("kit", headings, row), kit.number)
    and cell_under("group", headings, row) == kit.assignment.group
    and cell_under("lot", headings, row) == kit.assignment.lot
    and cell_under("expiry", headings, row).starts_with(time.date_text(kit.assignment.expiry))
}

spec fn cell_under(name: [u8], headings: [[u8]], row: [[u8]]) -> [u8] {
  at = position_of(name, headings) else return ""
  (row.get(at) else "").trim_chars(spaces)
}

spec fn position_of(name: [u8], headings: [[u8]]) -> Int? {
  headings.find_where(heading => heading.trim_chars(spaces) == name)
}

spec fn is_number(cell: [u8], number: Int) -> Bool {
  (whole, fraction) = cell.cut('.')
  parsed_int(whole) == number and every digit in fraction else "" { digit == '0' }
}

pub spec fn bytes_of(cells: [Text]) -> [[u8]] { cells.map(cell => cell.bytes) }
