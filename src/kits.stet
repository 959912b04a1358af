// What the depot knows about a kit. The limits here are the widths of the old format's columns.
import time { Date }

pub const max_kits_per_shipment = 99_999

pub type KitNumber = Int where 0 <= it <= 99_999_999

// The name of a shipment or a site.
pub type Name = Text where is_name(it)

fn is_name(text: Str) -> Bool {
  1 <= text.size <= 12 and text.bytes.all(c => c is 'A'..='Z' | '0'..='9' | '-')
}

// A group's name or a lot's code. The old writer takes it as a C string, so it has no zero byte.
pub type Label = Text where is_label(it)

fn is_label(text: Str) -> Bool {
  not text.is_blank() and text.bytes.all(c => c >= ' ' and c != 127)
}

pub data Shipment { name: Name, site: Name }

// A kit's secret. The lot and the real expiry are part of it, since either can tell the group.
pub data Assignment { group: Label, lot: Label, expiry: Date }

pub data Kit { number: KitNumber, shipment: Shipment, assignment: Assignment }
