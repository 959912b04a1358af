// Tests every field that staff can see on some manifests against the secret groups.
import unicode
import ./kits { KitNumber, Shipment }
import ./legacy { Legacy, Paper }
import ./packing_list { PackingList }
import ./separation { Cell, Finding, Kind }

// Everything else on a manifest is fixed text, or the total of these fields' bytes.
pub table Field | title: Str   | kind: Kind {
  shipment      | "Shipment"   | :ordered
  site          | "Site"       | :ordered
  kit_count     | "Kit count"  | :ordered
  row           | "Row"        | :position
  kit_number    | "Kit number" | :serial
  alias         | "Lot alias"  | :code
  expiry        | "Expiry"     | :ordered
  padding       | "Padding"    | :code
}

fn Field.shown(self, paper: Paper, at: Size) -> Text {
  row = paper.rows[at]
  match self {
    :shipment => paper.shipment.name.pad_end(12)
    :site => paper.shipment.site.pad_end(12)
    :kit_count => paper.rows.size.zero_pad(5)
    :row => (at + 1).zero_pad(5)
    :kit_number => row.number.zero_pad(8)
    :alias => row.alias
    :expiry => "{row.expiry}"
    :padding => row.padding
  }
}

pub data Group { name: Text, kits: Size }
pub data Clue { field: Field, finding: Finding }

// A finding's group is a position in `groups`, which has those that are on the manifests.
pub data Audit { groups: List<Group>, clues: List<Clue> }

pub type Mismatch = unknown_kit(KitNumber) | repeated_kit(KitNumber)

pub Mismatch is Shown {
  fn text(self) -> LogLine {
    match self {
      :unknown_kit(number) => "kit {number} isn't in the packing list"
      :repeated_kit(number) => "kit {number} is on the manifests twice"
    }
  }
}

pub fn audit(list: PackingList, papers: [Paper]) -> Audit {
  // Manifests aren't called clean if unblinding one kit unblinds its whole shipment or site.
  claim if succeeds and result.is_clean() {
    every field: Field, name: Text, group: Text { not has_only(list, papers, field, name, group) }
  }

  (groups, row_groups) = groups_of_rows(list, papers)
  var clues = List<Clue>()
  for field in Field.all {
    var cells = List<Cell>()
    for paper in papers {
      for at in 0..paper.rows.size {
        cells.push(Cell { text: field.shown(paper, at), group: row_groups[cells.size] })
      }
    }

    for finding in separation.find(cells, field.kind, groups.map(group => group.kits)) {
      clues.push(Clue { field, finding })
    }
  }

  Audit { groups, clues }
}

// Whether the shipment or site of this name gets two or more kits, and all of them are in `group`.
spec fn has_only(list: PackingList, papers: [Paper], field: Field, name: Str, group: Str) -> Bool {
  kits_sent(papers, field, name) >= 2 and every paper in papers {
    if goes_to(paper.shipment, field, name) {
      every row in paper.rows { is_in_group(list, row.number, group) }
    }
  }
}

spec fn kits_sent(papers: [Paper], field: Field, name: Str) -> Int {
  papers.filter(paper => goes_to(paper.shipment, field, name)).sum(paper => paper.rows.size)
}

spec fn goes_to(shipment: Shipment, field: Field, name: Str) -> Bool {
  (field is :shipment and shipment.name == name) or (field is :site and shipment.site == name)
}

spec fn is_in_group(list: PackingList, number: KitNumber, group: Str) -> Bool {
  any kit in list.kits {
    kit.number == number and unicode.name_key(kit.assignment.group) == group
  }
}

// Whether the tests could run, and found nothing. One group alone has none to be compared with.
pub fn Audit.is_clean(self) -> Bool { @groups.size >= 2 and @clues.is_empty() }

// Returns the groups by name, and each row's position among them. "Placebo" is "placebo".
fn groups_of_rows(list: PackingList, papers: [Paper]) -> (List<Group>, List<Size>) {
  names = Map.of(list.kits, kit => (kit.number, unicode.name_key(kit.assignment.group)))
  var seen = Set<KitNumber>(), sizes = Map<Text, Int>(), row_names = List<Text>()
  for paper in papers {
    for row in paper.rows {
      name = names.get(row.number) else fail Mismatch.unknown_kit(row.number)
      if not seen.add(row.number) { fail Mismatch.repeated_kit(row.number) }
      sizes.increment(name)
      row_names.push(name)
    }
  }

  groups = sizes.keys().sorted().map(name => Group { name, kits: sizes[name] })
  (groups, row_names.map(name => groups.partition_point(group => group.name < name)))
}

// What the old writer would have sent, as the old reader sees it.
pub fn old_papers(list: PackingList) -> List<Paper> {
  list.kits.group_by(kit => kit.shipment).map((shipment, kits) => {
    Legacy.read(Legacy.write(shipment, kits)) catch e {
      panic("the old reader rejects the old writer's manifest: {e.reason}")
    }
  })
}
