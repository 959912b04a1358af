// Decides what goes on each manifest. All that it learns from the assignments is one date.
import time { Date }
import ./kits { FullName, Kit, KitNumber, Name, Shipment, shown_name }
import ./manifest { Manifest }
import ./packing_list { PackingList }

// What's known of a kit without its secret.
data Box { number: KitNumber, shipment: Shipment }

// Two shipments whose manifests would have the same name, and so the same file.
pub data Clash { first: FullName, second: FullName }

pub Clash is Shown {
  fn text(self) -> Text {
    "shipments {@first} and {@second} can't share the manifest {shown_name(@first)}.man, "
      + "so their names have to differ in the first 12 characters"
  }
}

pub fn find_clash(list: PackingList) -> Clash? {
  claim (result is none) == has_no_clash(list.kits)

  var full_names = Map<Name, FullName>()
  for at, kit in list.kits {
    invariant every done in list.kits[..at] {
      full_names.get(shown_name(done.shipment.name)) == done.shipment.name
    }

    invariant every shown, full in full_names {
      shown_name(full) == shown and any other in list.kits { other.shipment.name == full }
    }

    name = kit.shipment.name
    first = full_names.get_or_insert(shown_name(name), name)
    if first != name { return Clash { first, second: name } }
  }

  none
}

pub spec fn has_no_clash(kits: [Kit]) -> Bool {
  every kit in kits {
    every other in kits {
      other.shipment.name == kit.shipment.name
        or shown_name(other.shipment.name) != shown_name(kit.shipment.name)
    }
  }
}

// Whether no manifest has kits of two of the list's shipments, and no two would get the same file.
pub spec fn keeps_apart(all: [Manifest], kits: [Kit]) -> Bool {
  (every each in all { has_one_shipment(each, kits) }) and every later in 0..all.size {
    every earlier in 0..later { all[earlier].shipment.name != all[later].shipment.name }
  }
}

pub spec fn has_one_shipment(manifest: Manifest, kits: [Kit]) -> Bool {
  every kit in kits {
    every other in kits {
      if manifest.kits.has(kit.number) and manifest.kits.has(other.number) {
        other.shipment == kit.shipment
      }
    }
  }
}

// Returns a manifest for each shipment, or none if a kit expires before the `chosen` date. A list
// with a clash has to be refused first.
pub fn manifests(list: PackingList, chosen: Date?) -> List<Manifest>? {
  claim (result is none)
    == (chosen is some(date) and list.kits.any(kit => kit.assignment.expiry < date))

  // Each kit is listed once, and nothing else is.
  claim if result is some(all) {
    every number: KitNumber {
      times_listed(all, number) == if list.kits.any(kit => kit.number == number) { 1 } else { 0 }
    }
  }

  // A manifest has only its own shipment's kits.
  claim if result is some(all) {
    every each in all {
      every number in each.kits {
        any kit in list.kits {
          kit.number == number and kit.shipment.shown() == each.shipment
        }
      }
    }
  }

  // It's listed under its own shipment and site.
  claim if result is some(all) {
    every kit in list.kits {
      any each in all {
        each.shipment == kit.shipment.shown() and each.kits.has(kit.number)
      }
    }
  }

  // Rows go by kit number, and a shipment has one manifest.
  claim if result is some(all) {
    every each in all { is_rising(each.kits) }
  }

  claim if result is some(all) { has_no_shipment_twice(all) }
  claim if result is some(all) and has_no_clash(list.kits) { keeps_apart(all, list.kits) }

  // No manifest gives a later expiry than any kit's real one.
  claim if result is some(all) {
    every each in all {
      every kit in list.kits { each.expiry <= kit.assignment.expiry }
    }
  }

  // It gives the chosen date, or else takes no more shelf life than it has to.
  claim if result is some(all) {
    every each in all {
      if chosen is some(date) {
        each.expiry == date
      } else {
        list.kits.any(kit => kit.assignment.expiry == each.expiry)
      }
    }
  }

  earliest = earliest_expiry(list)
  expiry = chosen else earliest
  if expiry > earliest { return none }
  all = arrange(boxes_by_number(list), expiry)
  prove every each in all {
    any kit in list.kits {
      kit.number == each.kits[0] and kit.shipment.shown() == each.shipment
    }
  }

  // Numbers aren't shared, so a row can only be for a kit whose shipment is shown on its header.
  prove every each in all {
    every kit in list.kits {
      if each.kits.has(kit.number) { kit.shipment.shown() == each.shipment }
    }
  }

  all
}

pub spec fn times_listed(all: [Manifest], wanted: KitNumber) -> Int {
  all.sum(each => each.kits.count(number => number == wanted))
}

spec fn is_rising(numbers: [KitNumber]) -> Bool {
  every later in 0..numbers.size {
    every earlier in 0..later { numbers[earlier] < numbers[later] }
  }
}

spec fn has_no_shipment_twice(all: [Manifest]) -> Bool {
  every later in 0..all.size {
    every earlier in 0..later { all[earlier].shipment != all[later].shipment }
  }
}

// This is over the whole list and not each shipment, where a lone kit would show its lot's date.
fn earliest_expiry(list: PackingList) -> Date {
  claim every kit in list.kits { result <= kit.assignment.expiry }
  claim any kit in list.kits { result == kit.assignment.expiry }

  list.kits.map(kit => kit.assignment.expiry).min() else panic("a packing list has kits")
}

fn boxes(list: PackingList) -> List<Box> {
  list.kits.map(kit => Box { number: kit.number, shipment: kit.shipment.shown() })
}

// Rows go by kit number, since the packing list's own order is often by lot.
fn boxes_by_number(list: PackingList) -> List<Box> {
  claim is_permutation(result, boxes(list))
  claim is_by_number(result)

  boxes(list).sorted_by(box => box.number)
}

spec fn is_by_number(all: [Box]) -> Bool {
  every later in 0..all.size {
    every earlier in 0..later { all[earlier].number < all[later].number }
  }
}

fn arrange(sorted: [Box], expiry: Date) -> List<Manifest> {
  claim has_no_shipment_twice(result)
  claim if is_by_number(sorted) {
    every each in result { is_rising(each.kits) }
  }

  claim every each in result { each.expiry == expiry }
  claim every each in result {
    every number in each.kits { sorted.has(Box { number, shipment: each.shipment }) }
  }

  claim every number: KitNumber {
    times_listed(result, number) == sorted.count(box => box.number == number)
  }

  claim every box in sorted {
    any each in result { each.shipment == box.shipment and each.kits.has(box.number) }
  }

  by_shipment = sorted.group_by(box => box.shipment)
  all = by_shipment.entry_list().map(entry => {
    Manifest { shipment: entry.key, kits: entry.value.map(box => box.number), expiry }
  })

  prove every number: KitNumber {
    times_listed(all, number) == sorted.count(box => box.number == number)
  } by {
    sum_by_groups(sorted, box => box.shipment, by_shipment, box => ones(box, number))
    count_as_sum(sorted, number)
    listed_by_groups(by_shipment.entry_list(), all, number)
  }

  prove every box in sorted {
    any each in all { each.shipment == box.shipment and each.kits.has(box.number) }
  } by {
    prove by_shipment.has(box.shipment) and by_shipment[box.shipment].has(box)
    prove any entry in by_shipment.entry_list() {
      entry.key == box.shipment and entry.value.has(box)
    }
  }

  prove every entry in by_shipment.entry_list() {
    if is_by_number(sorted) { is_by_number(entry.value) }
  } by {
    filter_keeps_order(sorted, entry.key)
  }

  all
}

proof fn filter_keeps_order(all: [Box], to: Shipment) {
  claim if is_by_number(all) { is_by_number(all.filter(box => box.shipment == to)) }

  if all.size > 0 { filter_keeps_order(all[..all.size - 1], to) }
}

// std's lemma about groups is for sums, so these restate a count as a sum of ones.
spec fn ones(box: Box, number: KitNumber) -> Int {
  if box.number == number { 1 } else { 0 }
}

proof fn count_as_sum(group: [Box], number: KitNumber) {
  claim group.sum(box => ones(box, number)) == group.count(box => box.number == number)
  claim group.sum(box => ones(box, number))
    == group.map(box => box.number).count(each => each == number)
}

proof fn listed_by_groups(
  groups: [MapEntry<Shipment, List<Box>>],
  all: [Manifest],
  number: KitNumber,
) {
  require all.size == groups.size
  require every at in 0..all.size { all[at].kits == groups[at].value.map(box => box.number) }
  claim times_listed(all, number) == groups.sum(entry => entry.value.sum(box => ones(box, number)))

  if all.size > 0 {
    last = all.size - 1
    count_as_sum(groups[last].value, number)
    listed_by_groups(groups[..last], all[..last], number)
  }
}

// Whether `after` is `before` with the assignments of the kits at i and j exchanged.
pub spec fn is_swapped(before: [Kit], after: [Kit], i: Int, j: Int) -> Bool {
  0 <= i < before.size
    and 0 <= j < before.size
    and after.size == before.size
    and every at in 0..before.size {
      after[at].number == before[at].number
        and after[at].shipment == before[at].shipment
        and after[at].assignment
          == before[if at == i { j } else if at == j { i } else { at }].assignment
    }
}

// Swapping two kits' groups, lots and real expiries changes no manifest, nor their order, nor
// whether there are any.
pub proof fn swap_changes_nothing(
  before: PackingList,
  after: PackingList,
  i: Int,
  j: Int,
  chosen: Date?,
) {
  require is_swapped(before.kits, after.kits, i, j)
  claim manifests(after, chosen) == manifests(before, chosen)
  claim manifests(after, chosen).map(all => all.map(each => each.text()))
    == manifests(before, chosen).map(all => all.map(each => each.text()))

  // The manifests are made from the boxes and the earliest date alone.
  prove boxes(after) == boxes(before)

  // The list has the same dates as before, in another order.
  prove earliest_expiry(after) == earliest_expiry(before)
}

// Nor does the order of the packing list's lines.
pub proof fn order_changes_nothing(before: PackingList, after: PackingList, chosen: Date?) {
  require is_permutation(before.kits, after.kits)
  claim manifests(after, chosen) == manifests(before, chosen)
  claim manifests(after, chosen).map(all => all.map(each => each.text()))
    == manifests(before, chosen).map(all => all.map(each => each.text()))

  // The earliest date is the same.
  prove earliest_expiry(after) == earliest_expiry(before)

  // So are the boxes, and since no two have the same number, they only sort one way.
  prove is_permutation(boxes_by_number(before), boxes_by_number(after))

  permutation_sorted(boxes_by_number(before), boxes_by_number(after), (a, b) => a.number < b.number)
}

// Whether two lists differ at most in their assignments.
pub spec fn has_same_boxes(before: [Kit], after: [Kit]) -> Bool {
  after.size == before.size and every at in 0..before.size {
    after[at].number == before[at].number and after[at].shipment == before[at].shipment
  }
}

// With a chosen date, the assignments decide only whether there are manifests.
pub proof fn chosen_date_hides_assignments(before: PackingList, after: PackingList, chosen: Date) {
  require has_same_boxes(before.kits, after.kits)
  claim manifests(before, chosen) is none
    or manifests(after, chosen) is none
    or manifests(after, chosen) == manifests(before, chosen)

  prove boxes(after) == boxes(before)
}
