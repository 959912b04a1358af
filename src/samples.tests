// Kits for the other tests.
import random
import time { Date }
import ./kits { Assignment, FullName, Kit, KitNumber, Label, ListedShipment, Name, Shipment }
import ./legacy { Legacy, Paper }
import ./packing_list { PackingList }

pub fn date(text: Str) -> Date { Date.parse(text) else panic("not a date") }

pub fn active() -> Assignment {
  Assignment { group: "active", lot: "AX-2291", expiry: date("2028-09-30") }
}

pub fn placebo() -> Assignment {
  Assignment { group: "placebo", lot: "PB-0417", expiry: date("2028-03-31") }
}

// One of four groups, which only differ in name. The first is placebo, and the second is active.
pub fn in_group(at: Size) -> Assignment {
  groups: List<Label> = ["placebo", "active", "low dose", "high dose"]
  Assignment { ..placebo(), group: groups[at] }
}

pub fn shipment(name: Name) -> Shipment { Shipment { name, site: "LEEDS" } }

pub fn listed(name: FullName) -> ListedShipment { ListedShipment { name, site: "LEEDS" } }

pub fn kit(
  number: KitNumber,
  take assignment: Assignment,
  name: FullName = "S-1",
  site: FullName = "LEEDS",
) -> Kit {
  Kit { number, shipment: ListedShipment { name, site }, assignment }
}

// Reads a shipment's kits, where A is active and P is placebo. "P987 A994" has two kits. Several
// letters count up from their number, so "APP1001" is "A1001 P1002 P1003".
pub fn box_of(text: Str, name: FullName = "S-1", site: FullName = "LEEDS") -> List<Kit> {
  text.words().list().flat_map(word => {
    letters = word.bytes.count(byte => byte is 'A' | 'P')
    first = word[letters..].to_int() else panic("not a number")
    List.filled_by(letters, at => {
      kit(first + at, if word[at] == 'A' { active() } else { placebo() }, name, site)
    })
  })
}

// Takes a number far from its neighbors, so that kit numbers are seldom a clue too. The modulus is
// prime, so no two numbers below it get the same one.
pub fn scatter(number: Int) -> KitNumber { number * 7919 % 99_991 }

// A box whose groups were drawn. Two of the four choices are spellings of placebo.
pub data DrawnBox { name: FullName, site: FullName = "LEEDS", groups: List<Choice> }

// Gives each box's kits, with scattered numbers.
pub fn scattered_kits(boxes: [DrawnBox]) -> List<List<Kit>> {
  groups: List<Label> = ["placebo", "active", "Placebo", "low dose"]
  var number = 1
  boxes.map(box => box.groups.map(group => {
    number = scatter(number)
    kit(number, Assignment { ..placebo(), group: groups[group] }, box.name, box.site)
  }))
}

pub fn csv_of(all: [Kit]) -> Text {
  var text = "shipment,site,kit,group,lot,expiry\n"
  for each in all {
    secret = each.assignment
    text.add("{each.shipment.name},{each.shipment.site},{each.number},")
    text.add("{secret.group},{secret.lot},{secret.expiry}\n")
  }

  text
}

pub fn list_of(all: [Kit]) -> PackingList { PackingList.parse(csv_of(all)) }

// What the old writer makes of one shipment's kits. Each row has its kit's real expiry.
pub fn paper_of(all: [Kit]) -> Paper { Legacy.read(Legacy.write(all[0].shipment.shown(), all)) }

// A kit to generate. It has few shipments and lots to choose from, so that kits often share them.
pub data Pick { number: KitNumber, shipment: Choice, lot: Choice, expiry: Date }
pub type Choice = Int where 0 <= it <= 3

// Two of these share a site, and one has names that fill their columns.
const destinations: List<ListedShipment> = [
  ListedShipment { name: "S-0", site: "LEEDS" },
  ListedShipment { name: "S-1", site: "YORK" },
  ListedShipment { name: "S-10", site: "LEEDS" },
  ListedShipment { name: "2028-SPRING2", site: "ST-MARYS-W12" },
]

// Keeps the first pick of each number.
pub fn kits_of(picks: [Pick]) -> List<Kit> {
  var numbers = Set<KitNumber>()
  picks.filter(pick => numbers.add(pick.number)).map(pick => {
    group = if pick.lot < 2 { "active" } else { "placebo" }
    Kit {
      number: pick.number,
      shipment: destinations[pick.shipment],
      assignment: Assignment { group, lot: "LOT-{pick.lot}", expiry: pick.expiry },
    }
  })
}

// Kits 1001 to 1060 in three shipments, half of them placebo, at random.
pub fn mixed_kits() -> List<Kit> {
  var rng = random.new(7), is_placebo = List.filled_by(60, at => at < 30)
  rng.shuffle(edit is_placebo)
  List.filled_by(
    60,
    at => kit(1001 + at, if is_placebo[at] { placebo() } else { active() }, "S-{at / 20 + 1}"),
  )
}

// The same, but kits 1001 to 1030 are the active ones, and each shipment has ten of each group.
pub fn blocked_kits() -> List<Kit> {
  List.filled_by(
    60,
    at => kit(1001 + at, if at < 30 { active() } else { placebo() }, "S-{at % 3 + 1}"),
  )
}

pub const example_list: [u8] = embed "../examples/packing-list.csv"

// Kits 1001 to 1024, well mixed, in S-101 to LEEDS and S-102 to OSLO.
pub fn example_kits() -> List<Kit> { PackingList.parse(example_list.utf8_lossy()).kits }

// A manifest to generate. With so few names and groups, they're often shared.
pub data Parcel { shipment: Choice, site: Choice, groups: GroupPicks }
pub type GroupPicks = List<Choice> where 1 <= it.size <= 6
pub type Parcels = List<Parcel> where 1 <= it.size <= 8

pub fn Parcel.sent_as(self, name: FullName, site: FullName) -> DrawnBox {
  DrawnBox { name, site, groups: @groups }
}

pub const few_names: List<FullName> = ["B", "A1", "A-2", "A"]
