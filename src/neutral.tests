import ./kits { Assignment, Name }
import ./samples { Pick, active, date, kit, kits_of, list_of, placebo, shipment }

test "rows go by kit number, and every shipment gets the earliest expiry of the whole list" {
  list = list_of([kit(9, placebo()), kit(12, active(), "S-2"), kit(10, active()), kit(3, active())])
  expect manifests(list, none) == some([
    Manifest { shipment: shipment("S-1"), kits: [3, 9, 10], expiry: date("2028-03-31") },
    Manifest { shipment: shipment("S-2"), kits: [12], expiry: date("2028-03-31") },
  ])
}

test "a chosen expiry is used up to the day that the first kit expires" {
  list = list_of([kit(1, active()), kit(2, placebo())])
  in_time = date(each("2027-12-31", "2028-03-31"))
  expect manifests(list, in_time).map(all => all[0].expiry) == some(in_time)
  expect manifests(list, date("2028-04-01")) is none
}

fn texts(all: [Kit]) -> List<Text> {
  written = manifests(list_of(all), none) else panic("no date was chosen")
  written.map(each => each.text())
}

test "swapping assignments changes no byte" (first: Pick, rest: List<Pick>, i: u8, j: u8) {
  before = kits_of([first] + rest)
  (left, right) = (Int(i) % before.size, Int(j) % before.size)
  var after = copy before
  after[left].assignment = before[right].assignment
  after[right].assignment = before[left].assignment
  expect texts(after) == texts(before)
}

test "the order of the packing list's lines changes no byte" (first: Pick, rest: List<Pick>) {
  all = kits_of([first] + rest)
  expect texts(all.reversed()) == texts(all)
  expect texts(all.sorted_by(each => each.assignment.lot)) == texts(all)
}
