import ./kits { Assignment, Kit, Shipment }
import ./neutral
import ./samples { active, blocked_kits, kit, list_of, mixed_kits, placebo }

fn new_papers(list: PackingList) -> List<Paper> {
  all = neutral.manifests(list, none) else panic("no date was chosen")
  all.map(each => Legacy.read(each.text()))
}

fn fields_with_clues(found: Audit) -> List<Field> {
  Field.all.filter(field => found.clues.any(clue => clue.field == field))
}

fn remaining(all: [Kit]) -> List<Field> {
  list = list_of(all)
  fields_with_clues(audit(list, new_papers(list)))
}

test "each of the old writer's clues is found, and the new writer has none of them" {
  list = list_of(mixed_kits())
  expect fields_with_clues(audit(list, old_papers(list))) == [:row, :alias, :expiry, :padding]
  expect audit(list, new_papers(list)).is_clean()
}

test "the old writer's clues are found even with one kit of each group" {
  list = list_of([kit(1, active()), kit(2, placebo())])
  expect fields_with_clues(audit(list, old_papers(list))) == [:alias, :expiry, :padding]
  expect audit(list, new_papers(list)).is_clean()
}

test "kits that were numbered by group are still a clue, and so is their order" {
  expect remaining(blocked_kits()) == [:row, :kit_number]
}

test "a site that gets only placebo is still a clue" {
  all = mixed_kits().map(each => {
    if each.assignment != placebo() { return each }
    Kit { ..each, shipment: Shipment { name: "S-9", site: "YORK" } }
  })

  expect remaining(all).has(each(Field.shipment, Field.site, Field.kit_count))
}

test "one group, however it's spelled, can't be tested and isn't called clean" {
  list = list_of([kit(1, placebo()), kit(2, Assignment { ..placebo(), group: "PLACEBO" })])
  found = audit(list, new_papers(list))
  expect found == Audit { groups: [Group { name: "placebo", kits: 2 }], clues: [], unmixed: [] }
  expect not found.is_clean()
}

test "only the kits on the manifests are counted" {
  list = list_of([kit(1, placebo()), kit(2, active()), kit(3, active(), "S-2")])
  expect audit(list, new_papers(list)[..1]).groups
    == [Group { name: "active", kits: 1 }, Group { name: "placebo", kits: 1 }]
}

test "manifests have to agree with the packing list" {
  list = list_of([kit(1, placebo())])
  papers = new_papers(list)
  expect audit(list_of([kit(2, placebo())]), papers) fails Mismatch.unknown_kit(1)
  expect audit(list, papers + papers) fails Mismatch.repeated_kit(1)
}
