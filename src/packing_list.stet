// Reads the depot's private list of which kit holds what, and where it goes.
import csv
import time { Date }
import ./kits { Assignment, Kit, KitNumber, Label, Name, Shipment, max_kits_per_shipment }

pub type PackingList { pub readonly kits: List<Kit> }
  claim @kits.size > 0
  // No two kits have the same number.
  claim every kit in @kits { @kits.count(other => other.number == kit.number) == 1 }

data Line { shipment: Name, site: Name, kit: KitNumber, group: Label, lot: Label, expiry: Date }

Line is csv.Csv

pub type BadList =
  | no_kits
  | repeated_kit(line: Int, KitNumber)
  | second_site(line: Int, Shipment)
  | too_many_kits(line: Int, Shipment)

pub BadList is Shown {
  fn text(self) -> LogLine {
    match self {
      :no_kits => "there are no kits"
      :repeated_kit(line, number) => "line {line}: kit {number} is listed twice"
      :second_site(line, shipment) =>
        "line {line}: shipment {shipment.name} already goes to {shipment.site}"
      :too_many_kits(line, shipment) =>
        "line {line}: shipment {shipment.name} has more kits than a manifest can hold (99,999)"
    }
  }
}

data Load { shipment: Shipment, kits: Int = 0 }

pub fn PackingList.parse(text: Str) -> PackingList {
  var reader = csv.named_reader(text, ',')
  var kits = List<Kit>(), numbers = Set<KitNumber>(), loads = Map<Name, Load>()
  while reader.next() {
    invariant every number: KitNumber {
      kits.count(kit => kit.number == number) == if numbers.has(number) { 1 } else { 0 }
    }

    if reader.row.all(cell => cell.is_blank()) { continue }
    kit = reader.decode<Line>(csv.RecordOptions { trim_cells: true }).to_kit()
    if not numbers.add(kit.number) { fail BadList.repeated_kit(reader.line, kit.number) }

    edit load = loads.get_or_insert(kit.shipment.name, Load { shipment: kit.shipment })
    if load.shipment != kit.shipment { fail BadList.second_site(reader.line, load.shipment) }
    if load.kits == max_kits_per_shipment { fail BadList.too_many_kits(reader.line, load.shipment) }
    load.kits += 1
    kits.push(kit)
  }

  if kits.is_empty() { fail BadList.no_kits }
  PackingList { kits }
}

pub fn PackingList.first_to_expire(self) -> Kit {
  @kits.min_by(kit => kit.assignment.expiry) else panic("a packing list has kits")
}

fn Line.to_kit(self) -> Kit {
  Kit {
    number: @kit,
    shipment: Shipment { name: @shipment, site: @site },
    assignment: Assignment { group: @group, lot: @lot, expiry: @expiry },
  }
}
