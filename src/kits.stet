// What the depot knows about a kit. Most limits here are the widths of the old format's columns.
import time { Date }

pub const max_kits_per_shipment = 99_999

pub type KitNumber = Int where 0 <= it <= 99_999_999

// The name of a shipment or a site, as a manifest shows it.
pub type Name = Text where is_name(it, 12)

// The same, as the packing list has it.
pub type FullName = Text where is_name(it, 40)

fn is_name(text: Str, max_size: Int) -> Bool {
  1 <= text.size <= max_size and text.bytes.all(c => c is 'A'..='Z' | '0'..='9' | '-')
}

pub fn shown_name(full: FullName) -> Name {
  claim result.bytes == full.bytes[..min(full.size, 12)]
  claim if full.size <= 12 { result == full }

  full.first_bytes(12)
}

// A group's name or a lot's code. The old writer takes it as a C string, so it has no zero byte.
pub type Label = Text where is_label(it)

fn is_label(text: Str) -> Bool {
  not text.is_blank() and text.bytes.all(c => c >= ' ' and c != 127)
}

// What a manifest's header says.
pub data Shipment { name: Name, site: Name }

// A shipment in the packing list. Two that differ may be shown alike.
pub data ListedShipment { name: FullName, site: FullName }

pub fn ListedShipment.shown(self) -> Shipment {
  claim result.name == shown_name(@name) and result.site == shown_name(@site)

  Shipment { name: shown_name(@name), site: shown_name(@site) }
}

// A kit's secret. The lot and the real expiry are part of it, since either can tell the group.
pub data Assignment { group: Label, lot: Label, expiry: Date }

pub data Kit { number: KitNumber, shipment: ListedShipment, assignment: Assignment }
