// The old C module in legacy/, which legacy.c connects to this port.
import time { Date }
import ./kits { Kit, KitNumber, Shipment, max_kits_per_shipment }
import ./packing_list { PackingList }

// What staff can see on a manifest.
pub data Paper { shipment: Shipment, rows: List<Row> }
pub data Row { number: KitNumber, alias: Text, expiry: Date, padding: Text }

pub data Rejected { line: Size, reason: Text }

pub port Legacy {
  // The old writer. Its manifests have clues, so they're only for comparison.
  write(shipment: Shipment, kits: [Kit]) readonly -> Text
    require 1 <= kits.size <= max_kits_per_shipment

  // The old reader, which the sites still use.
  read(manifest: [u8]) readonly -> Paper fails Rejected
}

// What the old writer would have sent, as the old reader sees it.
pub fn old_papers(list: PackingList) -> List<Paper> {
  list.kits.group_by(kit => kit.shipment).map((shipment, kits) => {
    Legacy.read(Legacy.write(shipment.shown(), kits)) catch e {
      panic("the old reader rejects the old writer's manifest: {e.reason}")
    }
  })
}
