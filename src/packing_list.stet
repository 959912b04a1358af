// Reads the depot's private list of which kit holds what, and where it goes.
import csv
import ./columns { Columns, bytes_of, is_read_from }
import ./kits { Kit, KitNumber, Name, Shipment, max_kits_per_shipment }

pub type PackingList { pub readonly kits: List<Kit> }
  claim @kits.size > 0
  // No two kits have the same number.
  claim every kit in @kits { @kits.count(other => other.number == kit.number) == 1 }
  // A shipment has one site.
  claim every kit in @kits {
    every other in @kits {
      other.shipment.name != kit.shipment.name or other.shipment == kit.shipment
    }
  }

pub type BadList =
  | no_kits
  | repeated_kit(line: Int, KitNumber)
  | second_site(line: Int, Shipment)
  | too_many_kits(line: Int, Shipment)

pub BadList is Shown {
  fn text(self) -> LogLine {
    match self {
      :no_kits => "there are no kits"
      :repeated_kit(line, number) => "line {line}: kit {number} is listed twice"
      :second_site(line, shipment) =>
        "line {line}: shipment {shipment.name} already goes to {shipment.site}"
      :too_many_kits(line, shipment) =>
        "line {line}: shipment {shipment.name} has more kits than a manifest can hold (99,999)"
    }
  }
}

data Load { shipment: Shipment, kits: Int = 0 }

pub fn PackingList.parse(text: Str) -> PackingList {
  // Each row that isn't blank gives one kit, in order, and the kit is just what that row says.
  spec table = csv.table_of(csv.without_bom(text, true), ',')
  claim if succeeds {
    table.size > 0 and are_read_from(result.kits, table[0], filled(table[1..]))
  }

  var reader = csv.named_reader(text, ',')
  if reader.names.is_empty() { fail BadList.no_kits }
  columns = Columns.find(reader.names, reader.line)
  var kits = List<Kit>(), numbers = Set<KitNumber>(), loads = Map<Name, Load>()
  proof csv.table_splits_at_first_record(reader.names, csv.without_bom(text, true), ',')
  prove table.size > 0 and table[0] == bytes_of(reader.names)
  spec var done = 1
  while reader.next() {
    invariant reader.separator_byte() == ',' and not reader.is_exact()
    invariant 1 <= done <= table.size and csv.table_of(reader.remaining(), ',') == table[done..]
    invariant are_read_from(kits, table[0], filled(table[1..done]))
    invariant every kit in kits {
      loads.get(kit.shipment.name) is some(load) and load.shipment == kit.shipment
    }

    invariant every number: KitNumber {
      kits.count(kit => kit.number == number) == if numbers.has(number) { 1 } else { 0 }
    }

    prove done < table.size and table[done] == bytes_of(reader.row)
    prove table[1..done + 1] == table[1..done] + [table[done]]
    prove is_blank(table[done]) == reader.row.all(cell => cell.is_blank())
    spec done += 1
    if reader.row.all(cell => cell.is_blank()) { continue }
    kit = columns.kit_in(reader.row, reader.line)
    prove is_read_from(kit, table[0], table[done - 1])
    if not numbers.add(kit.number) { fail BadList.repeated_kit(reader.line, kit.number) }

    edit load = loads.get_or_insert(kit.shipment.name, Load { shipment: kit.shipment })
    if load.shipment != kit.shipment { fail BadList.second_site(reader.line, load.shipment) }
    if load.kits == max_kits_per_shipment { fail BadList.too_many_kits(reader.line, load.shipment) }
    load.kits += 1
    kits.push(kit)
  }

  if kits.is_empty() { fail BadList.no_kits }
  PackingList { kits }
}

spec fn are_read_from(kits: [Kit], headings: [[u8]], rows: [[[u8]]]) -> Bool {
  kits.size == rows.size and every at in 0..rows.size { is_read_from(kits[at], headings, rows[at]) }
}

spec fn filled(rows: [[[u8]]]) -> [[[u8]]] { rows.filter(row => not is_blank(row)) }

spec fn is_blank(row: [[u8]]) -> Bool {
  every cell in row {
    every char in utf8_chars(cell) { is_blank_char(char) }
  }
}

pub fn PackingList.first_to_expire(self) -> Kit {
  @kits.min_by(kit => kit.assignment.expiry) else panic("a packing list has kits")
}
