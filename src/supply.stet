// Which run of a trial this is, and what it sends.
import ./legacy { Paper }
import ./manifest { Manifest }
import ./packing_list { ShelfLife }

// A resupply follows on from the manifests that have been sent.
pub type Supply = first | resupply(sent: List<Paper>)

pub fn Supply.sent(self) -> [Paper] {
  match self {
    :first => []
    :resupply(sent) => sent
  }
}

// A run's new manifests, and for its report, the shelf life of the kits on them.
pub data Plan { manifests: List<Manifest>, shelf_life: ShelfLife }
