import ./kits { Kit }
import ./legacy { Legacy }
import ./samples { active, kit, list_of, placebo, shipment }

// What the old writer makes of one shipment's kits. Each row has its kit's real expiry.
fn paper_of(all: [Kit]) -> Paper { Legacy.read(Legacy.write(all[0].shipment, all)) }

fn first_box() -> List<Kit> { [kit(1, placebo()), kit(3, placebo())] }

test "the new kits are those that no sent manifest has" {
  (second, third) = (kit(2, active(), "S-2"), kit(4, placebo(), "S-3"))
  list = list_of([second] + first_box() + [third])
  papers = [paper_of(first_box()), paper_of([third]), paper_of([second])]
  expect new_kits(list, papers[..1]).kits == [second, third]
  expect new_kits(list, papers[..2]).kits == [second]
  expect new_kits(list, papers) fails Refusal.no_new_kits
}

test "a sent kit has to be in the list, and sent once" {
  list = list_of(first_box() + [kit(2, active(), "S-2")])
  with_unknown = [paper_of(first_box() + [kit(9, active())])]
  expect new_kits(list, with_unknown) fails Refusal.mismatch(:unknown_kit(9))
  with_repeat = [paper_of(first_box()), paper_of([kit(3, placebo())])]
  expect new_kits(list, with_repeat) fails Refusal.mismatch(:repeated_kit(3))
}

test "a sent kit keeps its shipment and its site" {
  went = each(shipment("S-9"), Shipment { name: "S-1", site: "YORK" })
  list = list_of(first_box() + [kit(2, active(), "S-2")])
  sent = [paper_of([kit(1, placebo())]), paper_of([Kit { ..kit(3, placebo()), shipment: went }])]
  message = {
    _ = new_kits(list, sent)
    "accepted"
  } catch e {
    "{e}"
  }

  expect message == "kit 3 was sent in {went.name} to {went.site}, but is listed in S-1 to LEEDS"
}

test "a box that has gone can't take a new kit, even if it's the only one" {
  others: List<Kit> = each([], [kit(2, active(), "S-2")])
  list = list_of(others + first_box() + [kit(4, active())])
  expect new_kits(list, [paper_of(first_box())]) fails Refusal.gone_shipment("S-1")
}

test "two sent manifests may have one name" {
  list = list_of(first_box() + [kit(2, active(), "S-2")])
  expect new_kits(list, first_box().map(each => paper_of([each]))).kits == [kit(2, active(), "S-2")]
}
