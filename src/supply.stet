// Which run of a trial this is.
import ./legacy { Paper }

// A resupply follows on from the manifests that have been sent.
pub type Supply = first | resupply(sent: List<Paper>)

pub fn Supply.sent(self) -> [Paper] {
  match self {
    :first => []
    :resupply(sent) => sent
  }
}
