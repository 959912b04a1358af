// Tests every field that staff can see on some manifests against the secret groups.
import unicode
import ./kits { KitNumber, Name, Shipment }
import ./legacy { Legacy, Paper }
import ./packing_list { PackingList }
import ./separation { Cell, Finding, Kind }

// Everything else on a manifest is fixed text, or the total of these fields' bytes.
pub table Field | title: Str   | kind: Kind {
  shipment      | "Shipment"   | :ordered
  site          | "Site"       | :ordered
  kit_count     | "Kit count"  | :ordered
  row           | "Row"        | :position
  kit_number    | "Kit number" | :serial
  alias         | "Lot alias"  | :code
  expiry        | "Expiry"     | :ordered
  padding       | "Padding"    | :code
}

fn Field.shown(self, paper: Paper, at: Size) -> Text {
  row = paper.rows[at]
  match self {
    :shipment => paper.shipment.name.pad_end(12)
    :site => paper.shipment.site.pad_end(12)
    :kit_count => paper.rows.size.zero_pad(5)
    :row => (at + 1).zero_pad(5)
    :kit_number => row.number.zero_pad(8)
    :alias => row.alias
    :expiry => "{row.expiry}"
    :padding => row.padding
  }
}

pub data Group { name: Text, kits: Size }
pub data Clue { field: Field, finding: Finding }

// A shipment or a site, as `field` says, whose kits are all in one group. It counts however likely
// that is by luck, since unblinding one kit there unblinds them all.
pub data Unmixed { field: Field, name: Name, group: Text, kits: Int }
  where field is :shipment | :site

// A finding's group is a position in `groups`, which has those that are on the manifests.
pub data Audit { groups: List<Group>, clues: List<Clue>, unmixed: List<Unmixed> }

pub type Mismatch = unknown_kit(KitNumber) | repeated_kit(KitNumber)

pub Mismatch is Shown {
  fn text(self) -> LogLine {
    match self {
      :unknown_kit(number) => "kit {number} isn't in the packing list"
      :repeated_kit(number) => "kit {number} is on the manifests twice"
    }
  }
}

pub fn audit(list: PackingList, papers: [Paper]) -> Audit {
  // Whatever its header says, no box of two or more kits that are all of one group is called clean.
  claim if succeeds and result.is_clean() {
    every paper in papers {
      every group: Text { paper.rows.size < 2 or not is_all_in(group_names(list), paper, group) }
    }
  }

  // Manifests aren't called clean if unblinding one kit unblinds its whole shipment or site.
  claim if succeeds and result.is_clean() {
    every field: Field, name: Text, group: Text {
      not has_only(group_names(list), papers, field, name, group)
    }
  }

  // Each such shipment and site is listed, unless all the kits on the manifests are in its group.
  claim if succeeds {
    every field: Field, name: Text, group: Text {
      if has_only(group_names(list), papers, field, name, group) {
        is_listed(result.unmixed, field, name, group)
          or every paper in papers { is_all_in(group_names(list), paper, group) }
      }
    }
  }

  // Nothing else is, and the counts are right.
  claim if succeeds {
    every each in result.unmixed {
      has_only(group_names(list), papers, each.field, each.name, each.group)
        and each.kits == kits_sent(papers, each.field, each.name)
    }
  }

  // The report has no room for them where it says that nothing could be tested.
  claim if succeeds and result.groups.size < 2 { result.unmixed.is_empty() }

  names = group_names(list)
  (groups, row_groups) = groups_of_rows(names, papers)
  unmixed: List<Unmixed> = if groups.size < 2 {
    []
  } else {
    find_unmixed(names, papers, :shipment) + find_unmixed(names, papers, :site)
  }

  // A run of rows goes on into the next manifest, so their order has to be one that staff can see.
  order = List
    .filled_by(papers.size, at => at)
    .sorted_by(at => (papers[at].shipment.name[..], papers[at].rows[0].number))
  var clues = List<Clue>()
  for field in Field.all {
    var cells = List<Cell>()
    for paper_at in order {
      for at, group in row_groups[paper_at] {
        cells.push(Cell { text: field.shown(papers[paper_at], at), group })
      }
    }

    for finding in separation.find(cells, field.kind, groups.map(group => group.kits)) {
      clues.push(Clue { field, finding })
    }
  }

  Audit { groups, clues, unmixed }
}

// Whether the shipment or site of this name gets two or more kits, and all of them are in `group`.
pub spec fn has_only(
  names: GroupNames,
  papers: [Paper],
  field: Field,
  name: Str,
  group: Str,
) -> Bool {
  kits_sent(papers, field, name) >= 2 and every paper in papers {
    if goes_to(paper.shipment, field, name) { is_all_in(names, paper, group) }
  }
}

pub spec fn kits_sent(papers: [Paper], field: Field, name: Str) -> Int {
  papers.filter(paper => goes_to(paper.shipment, field, name)).sum(paper => paper.rows.size)
}

spec fn goes_to(shipment: Shipment, field: Field, name: Str) -> Bool {
  (field is :shipment and shipment.name == name) or (field is :site and shipment.site == name)
}

pub spec fn is_all_in(names: GroupNames, paper: Paper, group: Str) -> Bool {
  every row in paper.rows { names.get(row.number) == group }
}

spec fn is_listed(found: [Unmixed], field: Field, name: Str, group: Str) -> Bool {
  any each in found {
    each.field == field and each.name == name and each.group == group
  }
}

// Whether the tests could run, and found nothing. One group alone has none to be compared with.
pub fn Audit.is_clean(self) -> Bool {
  @groups.size >= 2 and @clues.is_empty() and @unmixed.is_empty()
}

// The name of each kit's group. "Placebo" is "placebo".
pub type GroupNames = Map<KitNumber, Text>

pub fn group_names(list: PackingList) -> GroupNames {
  claim every kit in list.kits {
    result.get(kit.number) == unicode.name_key(kit.assignment.group)
  }

  Map.of(list.kits, kit => (kit.number, unicode.name_key(kit.assignment.group)))
}

// Returns the groups by name, and for each paper, its rows' positions among them.
fn groups_of_rows(names: GroupNames, papers: [Paper]) -> (List<Group>, List<List<Size>>) {
  claim if succeeds {
    every paper in papers {
      every row in paper.rows {
        any group in result.0 { names.get(row.number) == group.name }
      }
    }
  }

  var seen = Set<KitNumber>(), sizes = Map<Text, Int>()
  for at, paper in papers {
    invariant every done in papers[..at] {
      every row in done.rows { names.get(row.number) is some(name) and sizes.has(name) }
    }

    for row_at, row in paper.rows {
      invariant every done in papers[..at] {
        every each in done.rows { names.get(each.number) is some(name) and sizes.has(name) }
      }

      invariant every each in paper.rows[..row_at] {
        names.get(each.number) is some(name) and sizes.has(name)
      }

      name = names.get(row.number) else fail Mismatch.unknown_kit(row.number)
      if not seen.add(row.number) { fail Mismatch.repeated_kit(row.number) }
      sizes.increment(name)
    }
  }

  groups = sizes.keys().sorted().map(name => Group { name, kits: sizes[name] })
  positions: List<List<Size>> = papers.map(paper => paper.rows.map(row => {
    name = names[row.number]
    groups.partition_point(group => group.name < name)
  }))

  (groups, positions)
}

// What a shipment or a site gets. `only_group` is none if that's a mix.
data Load { kits: Int, only_group: Text? }

// Returns the shipments or the sites of one group, in order of name. Manifests whose headers have
// the same name are counted together.
fn find_unmixed(names: GroupNames, papers: [Paper], field: Field) -> List<Unmixed> {
  require field is :shipment | :site
  claim every name: Text, group: Text {
    if has_only(names, papers, field, name, group) { is_listed(result, field, name, group) }
  }

  claim every each in result {
    has_only(names, papers, each.field, each.name, each.group)
      and each.kits == kits_sent(papers, each.field, each.name)
  }

  var loads = Map<Name, Load>()
  for at, paper in papers {
    invariant every name: Text {
      kits_sent(papers[..at], field, name)
        == if loads.get(name) is some(load) { load.kits } else { 0 }
    }

    invariant every done in papers[..at] { loads.has(field.name_in(done)) }

    invariant every name, load in loads {
      every group: Text {
        (load.only_group == group) == every done in papers[..at] {
          if goes_to(done.shipment, field, name) { is_all_in(names, done, group) }
        }
      }
    }

    name = field.name_in(paper)
    group = only_group(names, paper)
    edit load = loads.get_or_insert(name, Load { kits: 0, only_group: group })
    load.kits += paper.rows.size
    if load.only_group != group { load.only_group = none }
  }

  found = loads.filter_map((name, load) => {
    if load.kits < 2 { return none }
    Unmixed { field, name, group: try load.only_group, kits: load.kits }
  })

  found.sorted_by(each => each.name)
}

fn Field.name_in(self, paper: Paper) -> Name {
  require self is :shipment | :site

  if self is :site { paper.shipment.site } else { paper.shipment.name }
}

fn only_group(names: GroupNames, paper: Paper) -> Text? {
  claim every group: Text { (result == group) == is_all_in(names, paper, group) }

  first = names[paper.rows[0].number]
  if paper.rows.all(row => names[row.number] == first) { first } else { none }
}

// What the old writer would have sent, as the old reader sees it.
pub fn old_papers(list: PackingList) -> List<Paper> {
  list.kits.group_by(kit => kit.shipment).map((shipment, kits) => {
    Legacy.read(Legacy.write(shipment, kits)) catch e {
      panic("the old reader rejects the old writer's manifest: {e.reason}")
    }
  })
}
