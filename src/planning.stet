// Makes the manifests that `write` saves, and has the old reader read each one back.
import time { Date }
import ./legacy { Legacy, Paper }
import ./manifest { Manifest }
import ./neutral
import ./packing_list { PackingList }
import ./resupply
import ./supply { Plan, Supply }

// Why there can be no manifests.
pub data Refused { message: Text }

pub fn plan(list: PackingList, supply: Supply, expiry: Date?) -> Plan {
  claim if succeeds { neutral.keeps_apart(result.manifests, list.kits) }

  // A first run with no chosen date is only refused for a clash.
  claim if supply is :first and neutral.has_no_clash(list.kits) and expiry is none { succeeds }
  claim if succeeds and supply is :first {
    any neutral.manifests(given, chosen) returned some(planned) {
      given == list and chosen == expiry and planned == result.manifests
    }
  }

  claim if succeeds and supply is :resupply(sent) {
    any resupply.plan(given, followed, chosen) returned planned {
      given == list and followed == sent and chosen == expiry and planned == result
    }
  }

  match supply {
    :first => plan_first(list, expiry)
    :resupply(sent) => resupply.plan(list, sent, expiry) catch e { fail Refused { message: "{e}" } }
  }
}

fn plan_first(list: PackingList, expiry: Date?) -> Plan {
  if neutral.find_clash(list) is some(clash) { fail Refused { message: "{clash}" } }
  shelf_life = list.shelf_life()
  manifests = neutral.manifests(list, expiry) else {
    // Which kit has that date is a secret, but the date is what a manifest would have shown.
    earliest = shelf_life.first.expiry
    fail Refused { message: "--expiry is too late: the list's earliest is {earliest}" }
  }

  Plan { manifests, shelf_life }
}

// A manifest that the old reader has read back.
pub data Accepted { text: Text, paper: Paper }

pub fn accept(planned: Manifest) -> Accepted {
  claim is_for(result, planned)
  claim any Legacy.read(text) returned paper { text == result.text.bytes and paper == result.paper }

  text = planned.text()
  paper = Legacy.read(text) catch e { panic("the old reader rejects a new manifest: {e.reason}") }
  is_same = paper.shipment == planned.shipment
    and paper.rows.map(row => row.number) == planned.kits
    and paper.rows.all(row => row.expiry == planned.expiry)
  if not is_same { panic("the old reader misreads a new manifest") }
  Accepted { text, paper }
}

pub spec fn is_for(accepted: Accepted, planned: Manifest) -> Bool {
  accepted.text == manifest.laid_out(planned)
    and accepted.paper.shipment == planned.shipment
    and accepted.paper.rows.map(row => row.number) == planned.kits
}
