// Follows on from the manifests that were already sent. The list is then the whole trial's.
import time { Date }
import ./clues { Audit, Mismatch }
import ./kits { KitNumber, Name, Shipment }
import ./legacy { Paper }
import ./manifest { Manifest }
import ./neutral
import ./packing_list { PackingList }

pub const min_kits_to_test_alone = 10

// None of these holds a date. There may be just one new kit, and a sent row may have a real expiry.
pub type Refusal =
  | mismatch(Mismatch)
  | moved_kit(KitNumber, listed: Shipment, sent: Shipment)
  | gone_shipment(Name)
  | no_new_kits
  | several_dates
  | too_late

pub Refusal is Shown {
  fn text(self) -> Text {
    match self {
      :mismatch(mismatch) => "{mismatch}"
      :moved_kit(number, listed, sent) =>
        "kit {number} was sent in {destination(sent)}, but is listed in {destination(listed)}"
      :gone_shipment(name) => "shipment {name} has already been sent, so it can't take a new kit"
      :no_new_kits => "there are no new kits: every kit in the list has been sent"
      :several_dates => "the sent manifests have several dates, so choose one with --expiry"
      :too_late => "the date to print is too late for a new kit, so give an earlier --expiry"
    }
  }
}

fn destination(to: Shipment) -> Text { "{to.name} to {to.site}" }

// Returns a manifest for each shipment of new kits.
pub fn manifests(list: PackingList, sent: [Paper], chosen: Date?) -> List<Manifest> {
  new = new_kits(list, sent)

  // The date never comes from the new kits, where it could show which lot was sent.
  expiry = chosen else sent_date(sent)
  neutral.manifests(new, expiry) else fail Refusal.too_late
}

fn sent_date(sent: [Paper]) -> Date {
  [date] = dates_on(sent) else fail Refusal.several_dates
  date
}

// Returns each date that a row has, earliest first.
pub fn dates_on(papers: [Paper]) -> List<Date> {
  Set.of(papers.flat_map(paper => paper.rows.map(row => row.expiry))).keys().sorted()
}

// Returns the kits that no sent manifest has, if the list agrees with what was sent.
pub fn new_kits(list: PackingList, sent: [Paper]) -> PackingList {
  new = list.without(sent_numbers(list, sent)) else fail Refusal.no_new_kits
  names = Set.of(new.kits.map(kit => kit.shipment.name))
  if sent.first_where(paper => names.has(paper.shipment.name)) is some(gone) {
    fail Refusal.gone_shipment(gone.shipment.name)
  }

  new
}

// Each sent kit has to be on the manifests once, and in the list under the same shipment and site.
fn sent_numbers(list: PackingList, sent: [Paper]) -> Set<KitNumber> {
  shipments = Map.of(list.kits, kit => (kit.number, kit.shipment))
  var numbers = Set<KitNumber>()
  for paper in sent {
    for row in paper.rows {
      listed = shipments.get(row.number) else fail Refusal.mismatch(:unknown_kit(row.number))
      if not numbers.add(row.number) { fail Refusal.mismatch(:repeated_kit(row.number)) }
      if listed != paper.shipment { fail Refusal.moved_kit(row.number, listed, paper.shipment) }
    }
  }

  numbers
}

// A large trial can drown a clue among the new kits. Returns none if they're too few to test alone.
pub fn audit_alone(list: PackingList, new: [Paper]) -> Audit? {
  if new.sum(paper => paper.rows.size) < min_kits_to_test_alone { return none }
  clues.audit(list, new)
}
