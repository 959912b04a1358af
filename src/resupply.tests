import ./kits { Assignment, Kit }
import ./manifest { Manifest }
import ./packing_list { ShelfLife }
import ./samples { active, date, kit, list_of, listed, paper_of, placebo, shipment }

fn first_box() -> List<Kit> { [kit(1, placebo()), kit(3, placebo())] }

test "the new kits are those that no sent manifest has" {
  (second, third) = (kit(2, active(), "S-2"), kit(4, placebo(), "S-3"))
  list = list_of([second] + first_box() + [third])
  papers = [paper_of(first_box()), paper_of([third]), paper_of([second])]
  expect new_kits(list, papers[..1]).kits == [second, third]
  expect new_kits(list, papers[..2]).kits == [second]
  expect new_kits(list, papers) fails Refusal.no_new_kits
}

test "a sent kit has to be in the list, and sent once" {
  list = list_of(first_box() + [kit(2, active(), "S-2")])
  with_unknown = [paper_of(first_box() + [kit(9, active())])]
  expect new_kits(list, with_unknown) fails Refusal.mismatch(:unknown_kit(9))
  with_repeat = [paper_of(first_box()), paper_of([kit(3, placebo())])]
  expect new_kits(list, with_repeat) fails Refusal.mismatch(:repeated_kit(3))
}

test "a sent kit keeps its shipment and its site" {
  went = each(listed("S-9"), ListedShipment { name: "S-1", site: "YORK" })
  list = list_of(first_box() + [kit(2, active(), "S-2")])
  sent = [paper_of([kit(1, placebo())]), paper_of([Kit { ..kit(3, placebo()), shipment: went }])]
  message = {
    _ = new_kits(list, sent)
    "accepted"
  } catch e {
    "{e}"
  }

  expect message == "kit 3 was sent in {went.name} to {went.site}, but is listed in S-1 to LEEDS"
}

test "a box that has gone can't take a new kit, even if it's the only one" {
  others: List<Kit> = each([], [kit(2, active(), "S-2")])
  list = list_of(others + first_box() + [kit(4, active())])
  expect new_kits(list, [paper_of(first_box())]) fails Refusal.gone_shipment("S-1")
}

test "two sent manifests may have one name" {
  list = list_of(first_box() + [kit(2, active(), "S-2")])
  expect new_kits(list, first_box().map(each => paper_of([each]))).kits == [kit(2, active(), "S-2")]
}

fn expiring(day: Str) -> Assignment { Assignment { ..active(), expiry: date(day) } }

test "a lone new kit gets the sent rows' date, and not its own" {
  list = list_of(first_box() + [kit(2, active(), "S-2")])
  expect plan(list, [paper_of(first_box())], none).manifests
    == [Manifest { shipment: shipment("S-2"), kits: [2], expiry: date("2028-03-31") }]
}

test "the shelf life that's reported is the new kits' alone" {
  (sooner, later) = (expiring("2028-06-30"), expiring("2028-07-31"))
  gone = first_box() + [kit(5, expiring("2030-01-31"))]
  list = list_of(gone + [kit(2, later, "S-2"), kit(4, sooner, "S-2")])
  expect plan(list, [paper_of(gone)], date("2028-01-31")).shelf_life
    == ShelfLife { first: sooner, last_expiry: later.expiry }
}

test "a chosen date wins, and only the new kits limit it" {
  list = list_of(first_box() + [kit(2, active(), "S-2")])
  sent = [paper_of(first_box())]
  chosen = date(each("2027-12-31", "2028-04-01", "2028-09-30"))
  expect plan(list, sent, chosen).manifests[0].expiry == chosen
  expect plan(list, sent, date("2028-10-01")) fails Refusal.too_late
}

test "the sent rows' date is used up to the day that a new kit expires" {
  sent = [paper_of(first_box())]
  others = first_box() + [kit(2, active(), "S-2")]
  in_time = list_of(others + [kit(4, expiring("2028-03-31"), "S-3")])
  expect plan(in_time, sent, none).manifests.map(each => "{each.expiry}")
    == ["2028-03-31", "2028-03-31"]
  short = list_of(others + [kit(4, expiring("2028-03-30"), "S-3")])
  expect plan(short, sent, none) fails Refusal.too_late
}

test "sent rows with several dates need a chosen one, even if they're on one manifest" {
  gone = first_box() + [kit(5, active(), each("S-1", "S-0"))]
  sent = gone.group_by(each => each.shipment).values().map(box => paper_of(box))
  list = list_of(gone + [kit(2, active(), "S-2")])
  expect plan(list, sent, none) fails Refusal.several_dates
  expect plan(list, sent, date("2028-01-31")).manifests[0].expiry == date("2028-01-31")
}

test "the first and last dates that a row can have are taken over" {
  assignment = expiring(each("0000-01-01", "9999-12-31"))
  gone = [kit(1, assignment)]
  list = list_of(gone + [kit(2, expiring("9999-12-31"), "S-2")])
  expect plan(list, [paper_of(gone)], none).manifests[0].expiry == assignment.expiry
}
