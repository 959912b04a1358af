// Reads the depot's private list of which kit holds what, and where it goes.
import csv
import time { Date }
import ./columns { Columns, bytes_of, is_read_from }
import ./kits { Assignment, FullName, Kit, KitNumber, ListedShipment, max_kits_per_shipment }

pub type PackingList { pub readonly kits: List<Kit> }
  claim @kits.size > 0
  // No two kits have the same number.
  claim every kit in @kits { @kits.count(other => other.number == kit.number) == 1 }
  // A shipment has one site.
  claim every kit in @kits {
    every other in @kits {
      other.shipment.name != kit.shipment.name or other.shipment == kit.shipment
    }
  }

pub type BadList =
  | no_kits
  | spanning_cell(line: Int)
  | repeated_kit(line: Int, KitNumber)
  | second_site(line: Int, ListedShipment)
  | too_many_kits(line: Int, ListedShipment)

pub BadList is Shown {
  fn text(self) -> LogLine {
    match self {
      :no_kits => "there are no kits"
      :spanning_cell(line) =>
        "line {line}: a cell runs past the end of its line. Is there a stray quote?"
      :repeated_kit(line, number) => "line {line}: kit {number} is listed twice"
      :second_site(line, shipment) =>
        "line {line}: shipment {shipment.name} already goes to {shipment.site}"
      :too_many_kits(line, shipment) =>
        "line {line}: shipment {shipment.name} has more kits than a manifest can hold (99,999)"
    }
  }
}

data Load { shipment: ListedShipment, kits: Int = 0 }

pub fn PackingList.parse(text: Str) -> PackingList {
  // The first row that isn't blank has the headings. Each later one gives one kit, in order, and
  // the kit is just what that row says.
  spec rows = filled_rows(csv.without_bom(text, true))
  claim if succeeds {
    rows.size > 0 and are_read_from(result.kits, rows[0], rows[1..])
  }

  // A row is one line, so no kit's line can hide inside another row's cell.
  claim if succeeds { has_one_line_cells(csv.without_bom(text, true)) }

  var reader = csv.reader(text, ',')
  if not next_filled_row(edit reader) { fail BadList.no_kits }
  columns = Columns.find(reader.row, reader.line)
  width = reader.row.size
  var kits = List<Kit>(), numbers = Set<KitNumber>(), loads = Map<FullName, Load>()
  while next_filled_row(edit reader) {
    invariant is_plain(reader)
    invariant has_one_line_cells(reader.remaining())
      == has_one_line_cells(csv.without_bom(text, true))
    invariant kits.size < rows.size and filled_rows(reader.remaining()) == rows[kits.size + 1..]
    invariant are_read_from(kits, rows[0], rows[1..kits.size + 1])
    invariant every kit in kits {
      loads.get(kit.shipment.name) is some(load) and load.shipment == kit.shipment
    }

    invariant every number: KitNumber {
      kits.count(kit => kit.number == number) == if numbers.has(number) { 1 } else { 0 }
    }

    if reader.row.size != width {
      fail csv.ParseError { line: reader.line, kind: :wrong_cell_count }
    }

    kit = columns.kit_in(reader.row, reader.line)
    prove kits.size + 1 < rows.size and rows[kits.size + 1] == bytes_of(reader.row)
    prove is_read_from(kit, rows[0], rows[kits.size + 1])
    if not numbers.add(kit.number) { fail BadList.repeated_kit(reader.line, kit.number) }

    edit load = loads.get_or_insert(kit.shipment.name, Load { shipment: kit.shipment })
    if load.shipment != kit.shipment { fail BadList.second_site(reader.line, load.shipment) }
    if load.kits == max_kits_per_shipment { fail BadList.too_many_kits(reader.line, load.shipment) }
    load.kits += 1
    kits.push(kit)
  }

  if kits.is_empty() { fail BadList.no_kits }
  PackingList { kits }
}

// Moves to the next row that isn't blank, or returns false if there's none.
fn next_filled_row(edit reader: csv.Reader) -> Bool {
  proved require is_plain(reader)
  claim is_plain(reader)
  spec before = filled_rows((old reader).remaining())
  claim if succeeds and result {
    before == [bytes_of(reader.row)] + filled_rows(reader.remaining())
  }

  claim if succeeds and not result { before.size == 0 }
  spec are_one_line = has_one_line_cells((old reader).remaining())
  claim if succeeds {
    are_one_line == (not result or has_one_line_cells(reader.remaining()))
  }

  while next_row(edit reader) {
    invariant is_plain(reader) and filled_rows(reader.remaining()) == before
    invariant has_one_line_cells(reader.remaining()) == are_one_line

    prove is_blank(bytes_of(reader.row)) == reader.row.all(cell => cell.is_blank())
    if not reader.row.all(cell => cell.is_blank()) { return true }
  }

  false
}

// Reads a row, which has to be on one line. If it isn't, then the first cell that runs over begins
// on the row's first line, which is `reader.line`.
fn next_row(edit reader: csv.Reader) -> Bool {
  has_row = reader.next() catch e {
    // A stray quote may only upset the reader at a later quote, or at the end of the list.
    if e.line > reader.line or e.kind is :unclosed_quote { fail BadList.spanning_cell(reader.line) }
    fail e
  }

  if has_row and reader.row.any(cell => cell.has('\n')) { fail BadList.spanning_cell(reader.line) }
  has_row
}

spec fn is_plain(reader: csv.Reader) -> Bool {
  reader.separator_byte() == ',' and not reader.is_exact()
}

spec fn are_read_from(kits: [Kit], headings: [[u8]], rows: [[[u8]]]) -> Bool {
  kits.size == rows.size and every at in 0..rows.size { is_read_from(kits[at], headings, rows[at]) }
}

spec fn filled_rows(text: [u8]) -> [[[u8]]] {
  csv.table_of(text, ',').filter(row => not is_blank(row))
}

spec fn has_one_line_cells(text: [u8]) -> Bool {
  every row in csv.table_of(text, ',') { is_one_line(row) }
}

spec fn is_one_line(row: [[u8]]) -> Bool {
  every cell in row { not cell.has('\n') }
}

spec fn is_blank(row: [[u8]]) -> Bool {
  every cell in row {
    every char in utf8_chars(cell) { is_blank_char(char) }
  }
}

// Returns the list's other kits, or none if there aren't any.
pub fn PackingList.without(self, numbers: Set<KitNumber>) -> PackingList? {
  claim (result is none) == @kits.all(kit => numbers.has(kit.number))
  claim if result is some(rest) {
    rest.kits == @kits.filter(kit => not numbers.has(kit.number))
  }

  kits = @kits.filter(kit => not numbers.has(kit.number))
  if kits.is_empty() { none } else { PackingList { kits } }
}

// The assignment that expires first, and the date on which the last one does.
pub data ShelfLife { first: Assignment, last_expiry: Date }

pub fn PackingList.shelf_life(self) -> ShelfLife {
  first = @kits.min_by(kit => kit.assignment.expiry) else panic("a packing list has kits")
  last = @kits.max_by(kit => kit.assignment.expiry) else panic("a packing list has kits")
  ShelfLife { first: first.assignment, last_expiry: last.assignment.expiry }
}
