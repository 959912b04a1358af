// Kits for the other tests.
import time { Date }
import ./kits { Assignment, Kit, KitNumber, Name, Shipment }
import ./packing_list { PackingList }

pub fn date(text: Str) -> Date { Date.parse(text) else panic("not a date") }

pub fn active() -> Assignment {
  Assignment { group: "active", lot: "AX-2291", expiry: date("2028-09-30") }
}

pub fn placebo() -> Assignment {
  Assignment { group: "placebo", lot: "PB-0417", expiry: date("2028-03-31") }
}

pub fn shipment(name: Name) -> Shipment { Shipment { name, site: "LEEDS" } }

pub fn kit(number: KitNumber, take assignment: Assignment, name: Name = "S-1") -> Kit {
  Kit { number, shipment: shipment(name), assignment }
}

pub fn csv_of(all: [Kit]) -> Text {
  var text = "shipment,site,kit,group,lot,expiry\n"
  for each in all {
    secret = each.assignment
    text.add("{each.shipment.name},{each.shipment.site},{each.number},")
    text.add("{secret.group},{secret.lot},{secret.expiry}\n")
  }

  text
}

pub fn list_of(all: [Kit]) -> PackingList { PackingList.parse(csv_of(all)) }

// A kit to generate. It has few shipments and lots to choose from, so that kits often share them.
pub data Pick { number: KitNumber, shipment: Choice, lot: Choice, expiry: Date }
pub type Choice = Int where 0 <= it <= 3

// Keeps the first pick of each number.
pub fn kits_of(picks: [Pick]) -> List<Kit> {
  var numbers = Set<KitNumber>()
  picks.filter(pick => numbers.add(pick.number)).map(pick => {
    group = if pick.lot < 2 { "active" } else { "placebo" }
    kit(
      pick.number,
      Assignment { group, lot: "LOT-{pick.lot}", expiry: pick.expiry },
      "S-{pick.shipment}",
    )
  })
}
