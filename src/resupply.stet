// Follows on from the manifests that were already sent. The list is then the whole trial's.
import time { Date }
import ./clues { Audit }
import ./grouping { Mismatch }
import ./kits { Kit, KitNumber, ListedShipment, Name, Shipment, shown_name }
import ./legacy { Paper }
import ./neutral { Clash, times_listed }
import ./packing_list { PackingList }
import ./supply { Plan }

pub const min_kits_to_test_alone = 10

// None of these holds a date. There may be just one new kit, and a sent row may have a real expiry.
pub type Refusal =
  | mismatch(Mismatch)
  | moved_kit(KitNumber, listed: ListedShipment, sent: Shipment)
  | gone_shipment(Name)
  | no_new_kits
  | clash(Clash)
  | several_dates
  | too_late

pub Refusal is Shown {
  fn text(self) -> Text {
    match self {
      :mismatch(mismatch) => "{mismatch}"
      :moved_kit(number, listed, sent) => "kit {number} was sent in {sent.name} to {sent.site}, "
        + "but is listed in {listed.name} to {listed.site}"
      :gone_shipment(name) => "shipment {name} has already been sent, so it can't take a new kit"
      :no_new_kits => "there are no new kits: every kit in the list has been sent"
      :clash(clash) => "{clash}"
      :several_dates => "the sent manifests have several dates, so choose one with --expiry"
      :too_late => "the date to print is too late for a new kit, so give an earlier --expiry"
    }
  }
}

// Plans a manifest for each shipment of new kits.
pub fn plan(list: PackingList, sent: [Paper], chosen: Date?) -> Plan {
  // Across the sent and new manifests, each kit has one row, and nothing else has any.
  claim if succeeds {
    every number: KitNumber {
      times_sent(sent, number) + times_listed(result.manifests, number)
        == if list.kits.any(kit => kit.number == number) { 1 } else { 0 }
    }
  }

  // No kit goes out twice, and no box that has gone gets another manifest.
  claim if succeeds {
    every each in result.manifests {
      every paper in sent {
        paper.shipment.name != each.shipment.name
          and every row in paper.rows { not each.kits.has(row.number) }
      }
    }
  }

  // A kit's row is under its own shipment and site.
  claim if succeeds { agrees_with(list, sent) }
  claim if succeeds {
    every kit in list.kits {
      is_sent(sent, kit.number) or any each in result.manifests {
        each.shipment == kit.shipment.shown() and each.kits.has(kit.number)
      }
    }
  }

  // However alike their names are, no two shipments share a new manifest or its file. Only new kits
  // can be refused for that.
  claim if succeeds { neutral.keeps_apart(result.manifests, list.kits) }
  claim if fails Refusal.clash(_) {
    not neutral.has_no_clash(list.kits.filter(kit => not is_sent(sent, kit.number)))
  }

  // No new manifest gives a later expiry than any new kit's real one.
  claim if succeeds {
    every each in result.manifests {
      every kit in list.kits {
        is_sent(sent, kit.number) or each.expiry <= kit.assignment.expiry
      }
    }
  }

  // It gives the chosen date, or else the one that every sent row has.
  claim if succeeds {
    every each in result.manifests { is_date_to_print(each.expiry, sent, chosen) }
  }

  // Only a new kit can make that date too late, and only rows that differ call for a chosen one.
  claim if fails Refusal.too_late {
    any kit in list.kits {
      not is_sent(sent, kit.number) and any date: Date {
        is_date_to_print(date, sent, chosen) and kit.assignment.expiry < date
      }
    }
  }

  claim if fails Refusal.several_dates {
    chosen is none and every date: Date { not is_date_to_print(date, sent, none) }
  }

  new = new_kits(list, sent)
  if neutral.find_clash(new) is some(clash) { fail Refusal.clash(clash) }

  // The date never comes from the new kits, where it could show which lot was sent.
  expiry = chosen else sent_date(sent)
  all = neutral.manifests(new, expiry) else fail Refusal.too_late
  prove every each in all {
    any kit in new.kits {
      kit.number == each.kits[0] and kit.shipment.shown() == each.shipment
    }
  }

  Plan { manifests: all, shelf_life: new.shelf_life() }
}

spec fn times_sent(sent: [Paper], number: KitNumber) -> Int {
  sent.sum(paper => paper.rows.count(row => row.number == number))
}

spec fn is_sent(sent: [Paper], number: KitNumber) -> Bool {
  any paper in sent {
    any row in paper.rows { row.number == number }
  }
}

// Whether each sent row's kit is in the list, with its manifest's shipment and site.
spec fn agrees_with(list: PackingList, sent: [Paper]) -> Bool {
  every paper in sent {
    every row in paper.rows { is_listed(list, row.number, paper.shipment) }
  }
}

spec fn is_listed(list: PackingList, number: KitNumber, shipment: Shipment) -> Bool {
  any kit in list.kits { kit.number == number and kit.shipment.shown() == shipment }
}

spec fn is_date_to_print(date: Date, sent: [Paper], chosen: Date?) -> Bool {
  if chosen is some(given) { return date == given }
  (any paper in sent { paper.rows.size > 0 }) and every paper in sent {
    every row in paper.rows { row.expiry == date }
  }
}

fn sent_date(sent: [Paper]) -> Date {
  claim if succeeds { is_date_to_print(result, sent, none) }
  claim if fails {
    fails Refusal.several_dates and every date: Date { not is_date_to_print(date, sent, none) }
  }

  [date] = dates_on(sent) else fail Refusal.several_dates
  date
}

// Returns each date that a row has, earliest first.
pub fn dates_on(papers: [Paper]) -> List<Date> {
  Set.of(papers.flat_map(paper => paper.rows.map(row => row.expiry))).keys().sorted()
}

// Returns the kits that no sent manifest has, if the list agrees with what was sent.
pub fn new_kits(list: PackingList, sent: [Paper]) -> PackingList {
  claim if succeeds {
    result.kits == list.kits.filter(kit => not is_sent(sent, kit.number))
  }

  claim if succeeds { agrees_with(list, sent) }
  claim if succeeds {
    every number: KitNumber {
      times_sent(sent, number) == if is_sent(sent, number) { 1 } else { 0 }
    }
  }

  claim if succeeds {
    every kit in result.kits {
      every paper in sent { paper.shipment.name != shown_name(kit.shipment.name) }
    }
  }

  new = list.without(sent_numbers(list, sent)) else fail Refusal.no_new_kits
  names = Set.of(new.kits.map(kit => shown_name(kit.shipment.name)))
  if sent.first_where(paper => names.has(paper.shipment.name)) is some(gone) {
    fail Refusal.gone_shipment(gone.shipment.name)
  }

  new
}

// Each sent kit has to be on the manifests once, and in the list under the same shipment and site.
fn sent_numbers(list: PackingList, sent: [Paper]) -> Set<KitNumber> {
  claim if succeeds { agrees_with(list, sent) }
  claim if succeeds {
    every number: KitNumber {
      result.has(number) == is_sent(sent, number)
        and times_sent(sent, number) == if result.has(number) { 1 } else { 0 }
    }
  }

  shipments = Map.of(list.kits, kit => (kit.number, kit.shipment))
  var numbers = Set<KitNumber>()
  for at, paper in sent {
    for row_at, row in paper.rows {
      invariant every done in paper.rows[..row_at] { is_listed(list, done.number, paper.shipment) }
      invariant every number: KitNumber {
        times_sent(sent[..at], number) + paper.rows[..row_at].count(done => done.number == number)
          == if numbers.has(number) { 1 } else { 0 }
      }

      listed = shipments.get(row.number) else fail Refusal.mismatch(:unknown_kit(row.number))
      if not numbers.add(row.number) { fail Refusal.mismatch(:repeated_kit(row.number)) }
      if listed.shown() != paper.shipment {
        fail Refusal.moved_kit(row.number, listed, paper.shipment)
      }
    }
  }

  numbers
}

// A large trial can drown a clue among the new kits. Returns none if they're too few to test alone.
pub fn audit_alone(list: PackingList, new: [Paper]) -> Audit? {
  claim if succeeds { (result is none) == (new.sum(paper => paper.rows.size) < 10) }
  claim if succeeds and result is some(alone) {
    any clues.audit(given, papers) returned found {
      given == list and papers == new and found == alone
    }
  }

  if new.sum(paper => paper.rows.size) < min_kits_to_test_alone { return none }
  clues.audit(list, new)
}

// Swapping two kits' groups, lots and real expiries changes no new manifest, if there are any.
pub proof fn swap_changes_nothing(
  before: PackingList,
  after: PackingList,
  i: Int,
  j: Int,
  sent: [Paper],
  chosen: Date?,
) {
  require neutral.is_swapped(before.kits, after.kits, i, j)
  claim if plan(before, sent, chosen) succeeds and plan(after, sent, chosen) succeeds {
    plan(after, sent, chosen).manifests == plan(before, sent, chosen).manifests
  }

  if new_kits(before, sent) succeeds and new_kits(after, sent) succeeds {
    same_new_boxes(before.kits, after.kits, sent)
    (first, second) = (new_kits(before, sent), new_kits(after, sent))
    prove every date: Date {
      neutral.manifests(first, date) is none
        or neutral.manifests(second, date) is none
        or neutral.manifests(second, date) == neutral.manifests(first, date)
    } by {
      neutral.chosen_date_hides_assignments(first, second, date)
    }
  }
}

proof fn same_new_boxes(before: [Kit], after: [Kit], sent: [Paper]) {
  require neutral.has_same_boxes(before, after)
  claim neutral.has_same_boxes(
    before.filter(kit => not is_sent(sent, kit.number)),
    after.filter(kit => not is_sent(sent, kit.number)),
  )

  if before.size > 0 {
    same_new_boxes(before[..before.size - 1], after[..before.size - 1], sent)
  }
}
