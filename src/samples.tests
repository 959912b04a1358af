// Kits for the other tests.
import time { Date }
import ./kits { Assignment, Kit, KitNumber, Name, Shipment }

pub fn date(text: Str) -> Date { Date.parse(text) else panic("not a date") }

pub fn active() -> Assignment {
  Assignment { group: "active", lot: "AX-2291", expiry: date("2028-09-30") }
}

pub fn placebo() -> Assignment {
  Assignment { group: "placebo", lot: "PB-0417", expiry: date("2028-03-31") }
}

pub fn shipment(name: Name) -> Shipment { Shipment { name, site: "LEEDS" } }

pub fn kit(number: KitNumber, take assignment: Assignment, name: Name = "S-1") -> Kit {
  Kit { number, shipment: shipment(name), assignment }
}
