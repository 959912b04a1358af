// Tests every field that staff can see on some manifests against the secret groups.
import ./grouping { Group, GroupNames, group_names, groups_of_rows, is_all_in, only_group }
import ./kits { FullName, Kit, Name, shown_name }
import ./legacy { Paper }
import ./packing_list { PackingList }
import ./separation { Cell, Finding, Kind }
import ./turns { InTurns, boxes_in_turns, lists_turns, takes_turns }

// Everything else on a manifest is fixed text, or the total of these fields' bytes.
pub table Field | title: Str   | kind: Kind {
  shipment      | "Shipment"   | :named
  site          | "Site"       | :named
  kit_count     | "Kit count"  | :ordered
  row           | "Row"        | :position
  kit_number    | "Kit number" | :serial
  alias         | "Lot alias"  | :code
  expiry        | "Expiry"     | :ordered
  padding       | "Padding"    | :code
}

fn Field.shown(self, paper: Paper, at: Size) -> Text {
  row = paper.rows[at]
  match self {
    :shipment => paper.shipment.name.pad_end(12)
    :site => paper.shipment.site.pad_end(12)
    :kit_count => paper.rows.size.zero_pad(5)
    :row => (at + 1).zero_pad(5)
    :kit_number => row.number.zero_pad(8)
    :alias => row.alias
    :expiry => "{row.expiry}"
    :padding => row.padding
  }
}

pub data Clue { field: Field, finding: Finding }

// A shipment or a site, as `field` says, whose kits are all in one group. It counts however likely
// that is by luck, since unblinding one kit there unblinds them all. Each manifest travels with its
// own box, so it's a shipment of its own, whatever its name. A name is as the manifests show it,
// unless it's that of one site among several that are shown alike.
pub data Unmixed { field: Field, name: FullName, group: Text, kits: Int }
  where field is :shipment | :site

// A finding's group is a position in `groups`, which has those that are on the manifests.
pub data Audit {
  groups: List<Group>,
  clues: List<Clue>,
  unmixed: List<Unmixed>,
  in_turns: List<InTurns>,
}

pub fn audit(list: PackingList, papers: [Paper]) -> Audit {
  // Whatever its header says, no box of two or more kits that are all of one group is called clean.
  claim if succeeds and result.is_clean() {
    every paper in papers {
      every group: Text {
        paper.rows.size < 2 or not is_all_in(group_names(list), paper, group)
      }
    }
  }

  // Manifests aren't called clean if unblinding one kit unblinds its whole shipment or site.
  claim if succeeds and result.is_clean() {
    every field: Field, name: Text, group: Text, kits: Int {
      not has_only(group_names(list), papers, field, name, group, kits)
    }
  }

  // Each such shipment and site is listed, unless all the kits on the manifests are in its group.
  // If a site's kits are all for one namesake, the next claim has it listed by that one's name.
  claim if succeeds {
    every field: Field, name: Text, group: Text, kits: Int {
      if has_only(group_names(list), papers, field, name, group, kits) {
        is_listed(result.unmixed, field, name, group, kits)
          or is_one_namesake(list, group_names(list), papers, field, name, group, kits)
          or every paper in papers { is_all_in(group_names(list), paper, group) }
      }
    }
  }

  // A site can't hide behind another that's shown alike, and is listed by its full name.
  claim if succeeds {
    every site: FullName, group: Text, kits: Int {
      if namesake_has_only(list, group_names(list), papers, site, group, kits) {
        not result.is_clean()
          and (is_listed(result.unmixed, :site, site, group, kits)
            or every paper in papers { is_all_in(group_names(list), paper, group) })
      }
    }
  }

  // Nothing else is listed, and the counts are right.
  claim if succeeds {
    every each in result.unmixed {
      has_only(group_names(list), papers, each.field, each.name, each.group, each.kits)
        or is_for_namesake(each, list, group_names(list), papers)
    }
  }

  // No box is called clean if its rows take turns between two groups.
  claim if succeeds and result.is_clean() {
    every paper in papers {
      every first: Text, second: Text { not takes_turns(group_names(list), paper, first, second) }
    }
  }

  // Just those boxes are listed, and the report has room for them.
  claim if succeeds { lists_turns(result.in_turns, group_names(list), papers) }
  claim if succeeds and result.groups.size < 2 { result.in_turns.is_empty() }

  // The report has no room for them where it says that nothing could be tested.
  claim if succeeds and result.groups.size < 2 { result.unmixed.is_empty() }

  names = group_names(list)
  (groups, row_groups) = groups_of_rows(names, papers)
  unmixed: List<Unmixed> = if groups.size < 2 {
    // Nothing is listed, since the one group has all the kits.
    prove every paper in papers {
      paper.rows.is_empty() or (groups.size == 1 and is_all_in(names, paper, groups[0].name))
    }

    []
  } else {
    unmixed_shipments(names, papers) + all_unmixed_sites(list, names, papers)
  }

  // A run of rows goes on into the next manifest, so their order has to be one that staff can see.
  order = List
    .filled_by(papers.size, at => at)
    .sorted_by(at => (papers[at].shipment.name[..], papers[at].rows[0].number))
  var clues = List<Clue>()
  for field in Field.all {
    var cells = List<Cell>()
    for paper_at in order {
      for at, group in row_groups[paper_at] {
        cells.push(Cell { text: field.shown(papers[paper_at], at), group })
      }
    }

    parts = if field is :site { namesake_cells(list, papers, row_groups) } else { [] }
    for finding in separation.find(cells, field.kind, groups.map(group => group.kits), parts) {
      clues.push(Clue { field, finding })
    }
  }

  Audit { groups, clues, unmixed, in_turns: boxes_in_turns(names, papers) }
}

// Whether a shipment or a site of this name gets just `kits` kits, which is two or more, and all of
// them are in `group`. A shipment is one manifest, and a site gets all those that name it.
pub spec fn has_only(
  names: GroupNames,
  papers: [Paper],
  field: Field,
  name: Str,
  group: Str,
  kits: Int,
) -> Bool {
  // So some kit on the manifests is in that group.
  claim if result {
    any paper in papers {
      paper.rows.size > 0 and names.get(paper.rows[0].number) == group
    }
  }

  kits >= 2 and match field {
    :shipment => any paper in papers {
      paper.shipment.name == name and paper.rows.size == kits and is_all_in(names, paper, group)
    }
    :site => kits_sent(papers, name) == kits and is_all_sent_in(names, papers, name, group)
    else => false
  }
}

spec fn kits_sent(papers: [Paper], site: Str) -> Int {
  papers.filter(paper => paper.shipment.site == site).sum(paper => paper.rows.size)
}

spec fn is_all_sent_in(names: GroupNames, papers: [Paper], site: Str, group: Str) -> Bool {
  every paper in papers {
    if paper.shipment.site == site { is_all_in(names, paper, group) }
  }
}

// The same for one of the list's sites, by its full name, if another is shown like it.
pub spec fn namesake_has_only(
  list: PackingList,
  names: GroupNames,
  papers: [Paper],
  site: FullName,
  group: Str,
  kits: Int,
) -> Bool {
  // So some kit on the manifests is in that group.
  claim if result {
    any paper in papers {
      any row in paper.rows { names.get(row.number) == group }
    }
  }

  kits >= 2
    and has_namesake(list.kits, site)
    and list.kits.count(kit => goes_to(kit, site, papers)) == kits
    and is_all_for_in(names, list.kits, papers, site, group)
}

// Whether a site that's shown as `name`, and like another, has just these kits by itself.
pub spec fn is_one_namesake(
  list: PackingList,
  names: GroupNames,
  papers: [Paper],
  field: Field,
  name: Str,
  group: Str,
  kits: Int,
) -> Bool {
  field == :site and any site: FullName {
    shown_name(site) == name and namesake_has_only(list, names, papers, site, group, kits)
  }
}

spec fn is_all_for_in(
  names: GroupNames,
  kits: [Kit],
  papers: [Paper],
  site: FullName,
  group: Str,
) -> Bool {
  every kit in kits {
    if goes_to(kit, site, papers) { names.get(kit.number) == group }
  }
}

spec fn has_namesake(kits: [Kit], site: FullName) -> Bool {
  any kit in kits {
    kit.shipment.site != site and shown_name(kit.shipment.site) == shown_name(site)
  }
}

// Whether the list sends `kit` to `site`, and it's on a manifest that shows that site's name.
spec fn goes_to(kit: Kit, site: FullName, papers: [Paper]) -> Bool {
  kit.shipment.site == site and any paper in papers {
    paper.shipment.site == shown_name(site) and any row in paper.rows { row.number == kit.number }
  }
}

spec fn is_for_namesake(
  found: Unmixed,
  list: PackingList,
  names: GroupNames,
  papers: [Paper],
) -> Bool {
  found.field == :site and any site: FullName {
    found.name == site and namesake_has_only(list, names, papers, site, found.group, found.kits)
  }
}

spec fn is_listed(found: [Unmixed], field: Field, name: Str, group: Str, kits: Int) -> Bool {
  any each in found {
    each.field == field and each.name == name and each.group == group and each.kits == kits
  }
}

// Whether the tests could run, and found nothing. One group alone has none to be compared with.
pub fn Audit.is_clean(self) -> Bool {
  @groups.size >= 2 and @clues.is_empty() and @unmixed.is_empty() and @in_turns.is_empty()
}

// Returns the manifests of one group, in order of name, then of group and then of count.
fn unmixed_shipments(names: GroupNames, papers: [Paper]) -> List<Unmixed> {
  claim every name: Text, group: Text, kits: Int {
    if has_only(names, papers, :shipment, name, group, kits) {
      is_listed(result, :shipment, name, group, kits)
    }
  }

  claim every each in result {
    has_only(names, papers, each.field, each.name, each.group, each.kits)
  }

  found = papers.filter_map(paper => {
    if paper.rows.size < 2 { return none }
    group = try only_group(names, paper)
    Unmixed { field: :shipment, name: paper.shipment.name, group, kits: paper.rows.size }
  })

  found.sorted_by(each => (each.name[..], each.group[..], each.kits))
}

// Returns the sites of one group, in order of name, then of group and then of count. Sites that are
// shown alike are counted together, as staff see them, and apart, so that none hides another.
fn all_unmixed_sites(list: PackingList, names: GroupNames, papers: [Paper]) -> List<Unmixed> {
  claim every name: Text, group: Text, kits: Int {
    if has_only(names, papers, :site, name, group, kits) {
      is_listed(result, :site, name, group, kits)
        or is_one_namesake(list, names, papers, :site, name, group, kits)
    }
  }

  claim every site: FullName, group: Text, kits: Int {
    if namesake_has_only(list, names, papers, site, group, kits) {
      is_listed(result, :site, site, group, kits)
    }
  }

  claim every each in result {
    has_only(names, papers, each.field, each.name, each.group, each.kits)
      or is_for_namesake(each, list, names, papers)
  }

  // If one of them has all the kits, its own line is enough.
  apart = unmixed_namesakes(list, names, papers)
  known = Set.of(apart.map(each => Unmixed { ..each, name: shown_name(each.name) }))
  together = unmixed_sites(names, papers).filter(each => not known.has(each))
  (together + apart).sorted_by(each => (each.name[..], each.group[..], each.kits))
}

// What a site gets. `only_group` is none if that's a mix.
data Load { kits: Int, only_group: Text? }

fn Load.add(edit self, kits: Size, only_group: Text?) {
  @kits += kits
  if @only_group != only_group { @only_group = none }
}

fn Load.unmixed(self, site: FullName) -> Unmixed? {
  if @kits < 2 { return none }
  Unmixed { field: :site, name: site, group: try @only_group, kits: @kits }
}

// Goes by the headers. The manifests that show a site's name are counted together.
fn unmixed_sites(names: GroupNames, papers: [Paper]) -> List<Unmixed> {
  claim every name: Text, group: Text, kits: Int {
    if has_only(names, papers, :site, name, group, kits) {
      is_listed(result, :site, name, group, kits)
    }
  }

  claim every each in result {
    has_only(names, papers, each.field, each.name, each.group, each.kits)
  }

  var loads = Map<Name, Load>()
  for at, paper in papers {
    invariant every name: Text {
      kits_sent(papers[..at], name) == if loads.get(name) is some(load) { load.kits } else { 0 }
    }

    invariant every done in papers[..at] { loads.has(done.shipment.site) }

    invariant every name, load in loads {
      every group: Text {
        (load.only_group == group) == is_all_sent_in(names, papers[..at], name, group)
      }
    }

    group = only_group(names, paper)
    edit load = loads.get_or_insert(paper.shipment.site, Load { kits: 0, only_group: group })
    load.add(paper.rows.size, group)
  }

  loads.filter_map((name, load) => load.unmixed(name))
}

// Goes by the list's full names, for the sites that a header can't tell from another.
fn unmixed_namesakes(list: PackingList, names: GroupNames, papers: [Paper]) -> List<Unmixed> {
  claim every site: FullName, group: Text, kits: Int {
    if namesake_has_only(list, names, papers, site, group, kits) {
      is_listed(result, :site, site, group, kits)
    }
  }

  claim every each in result { is_for_namesake(each, list, names, papers) }

  sites = namesakes(list)
  if sites.is_empty() { return [] }
  sent = Set.of(papers.flat_map(paper => paper.rows.map(row => (row.number, paper.shipment.site))))
  var loads = Map<FullName, Load>()
  for at, kit in list.kits {
    invariant every site: FullName {
      if sites.has(site) {
        list.kits[..at].count(done => goes_to(done, site, papers))
          == if loads.get(site) is some(load) { load.kits } else { 0 }
      }
    }

    invariant every done in list.kits[..at] {
      if sites.has(done.shipment.site) and goes_to(done, done.shipment.site, papers) {
        loads.has(done.shipment.site)
      }
    }

    invariant every site, load in loads {
      sites.has(site) and every group: Text {
        (load.only_group == group) == is_all_for_in(names, list.kits[..at], papers, site, group)
      }
    }

    site = kit.shipment.site
    prove sent.has((kit.number, shown_name(site))) == goes_to(kit, site, papers)
    if not sites.has(site) or not sent.has((kit.number, shown_name(site))) { continue }
    group = names[kit.number]
    loads.get_or_insert(site, Load { kits: 0, only_group: group }).add(1, group)
  }

  loads.filter_map((site, load) => load.unmixed(site))
}

// Gives the full name of each kit's site, if that's shown like another and its manifest shows it.
fn namesake_cells(list: PackingList, papers: [Paper], row_groups: [List<Size>]) -> List<Cell> {
  sites = namesakes(list)
  if sites.is_empty() { return [] }
  site_of = Map.of(list.kits, kit => (kit.number, kit.shipment.site[..]))
  var cells = List<Cell>()
  for paper_at, paper in papers {
    for at, row in paper.rows {
      site = site_of[row.number]
      if sites.has(site) and shown_name(site) == paper.shipment.site {
        cells.push(Cell { text: site, group: row_groups[paper_at][at] })
      }
    }
  }

  cells
}

// Returns each of the list's sites that's shown like another.
fn namesakes(list: PackingList) -> Set<FullName> {
  claim every kit in list.kits {
    if has_namesake(list.kits, kit.shipment.site) { result.has(kit.shipment.site) }
  }

  claim every site in result { has_namesake(list.kits, site) }

  var first_sites = Map<Name, FullName>(), found = Set<FullName>()
  for at, kit in list.kits {
    invariant every name, first in first_sites {
      shown_name(first) == name and any other in list.kits { other.shipment.site == first }
    }

    invariant every done in list.kits[..at] {
      first_sites.get(shown_name(done.shipment.site)) is some(first)
        and (first == done.shipment.site or (found.has(first) and found.has(done.shipment.site)))
    }

    invariant every site in found { has_namesake(list.kits, site) }

    site = kit.shipment.site
    first = first_sites.get_or_insert(shown_name(site), site)
    if first != site { found.extend([first, site]) }
  }

  found
}
