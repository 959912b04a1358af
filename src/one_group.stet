// Finds the shipments and sites whose kits are all in one group. A site is taken as the headers
// show it, and also by itself if it's a namesake: one of several whose names begin alike.
import ./fields { Field }
import ./grouping { GroupNames, is_all_in, only_group }
import ./kits { FullName, Kit, KitNumber, Name, shown_name }
import ./legacy { Paper }
import ./namesakes { OwnKits, are_own_kits, goes_to, has_namesake }
import ./packing_list { PackingList }

// A shipment or a site, as `field` says, whose kits are all in one group. It counts however likely
// that is by luck, since unblinding one kit there unblinds them all. Each manifest travels with its
// own box, so it's a shipment of its own, whatever its name. A name is as the manifests show it,
// unless it's a namesake's.
pub data Unmixed { field: Field, name: FullName, group: Text, kits: Int }
  where field is :shipment | :site

// Returns the manifests of one group, in order of name, then of group and then of count.
pub fn unmixed_shipments(names: GroupNames, papers: [Paper]) -> List<Unmixed> {
  claim every name: Text, group: Text, kits: Int {
    if has_only(names, papers, :shipment, name, group, kits) {
      is_listed(result, :shipment, name, group, kits)
    }
  }

  claim every each in result {
    has_only(names, papers, each.field, each.name, each.group, each.kits)
  }

  found = papers.filter_map(paper => {
    if paper.rows.size < 2 { return none }
    group = try only_group(names, paper)
    Unmixed { field: :shipment, name: paper.shipment.name, group, kits: paper.rows.size }
  })

  found.sorted_by(each => (each.name[..], each.group[..], each.kits))
}

// Returns the sites of one group, in order of name, then of group and then of count. Namesakes are
// counted together, as the headers show them, and apart, so that none hides another.
pub fn unmixed_sites(
  list: PackingList,
  names: GroupNames,
  papers: [Paper],
  own: OwnKits,
) -> List<Unmixed> {
  proved require are_own_kits(own, list, papers)
  claim every name: Text, group: Text, kits: Int {
    if has_only(names, papers, :site, name, group, kits) {
      is_listed(result, :site, name, group, kits)
        or is_one_namesake(list, names, papers, :site, name, group, kits)
    }
  }

  claim every site: FullName, group: Text, kits: Int {
    if namesake_has_only(list, names, papers, site, group, kits) {
      is_listed(result, :site, site, group, kits)
    }
  }

  claim every each in result {
    has_only(names, papers, each.field, each.name, each.group, each.kits)
      or is_for_namesake(each, list, names, papers)
  }

  // If one of them has all the kits, its own line is enough.
  apart = unmixed_namesakes(list, names, papers, own)
  known = Set.of(apart.map(each => Unmixed { ..each, name: shown_name(each.name) }))
  together = unmixed_by_headers(names, papers).filter(each => not known.has(each))
  (together + apart).sorted_by(each => (each.name[..], each.group[..], each.kits))
}

// What a site gets. `only_group` is none if that's a mix.
data Load { kits: Int, only_group: Text? }

fn Load.add(edit self, kits: Size, only_group: Text?) {
  @kits += kits
  if @only_group != only_group { @only_group = none }
}

fn Load.unmixed(self, site: FullName) -> Unmixed? {
  if @kits < 2 { return none }
  Unmixed { field: :site, name: site, group: try @only_group, kits: @kits }
}

// Goes by the headers. The manifests that show a site's name are counted together.
fn unmixed_by_headers(names: GroupNames, papers: [Paper]) -> List<Unmixed> {
  claim every name: Text, group: Text, kits: Int {
    if has_only(names, papers, :site, name, group, kits) {
      is_listed(result, :site, name, group, kits)
    }
  }

  claim every each in result {
    has_only(names, papers, each.field, each.name, each.group, each.kits)
  }

  var loads = Map<Name, Load>()
  for at, paper in papers {
    invariant every name: Text {
      kits_sent(papers[..at], name) == if loads.get(name) is some(load) { load.kits } else { 0 }
    }

    invariant every done in papers[..at] { loads.has(done.shipment.site) }

    invariant every name, load in loads {
      every group: Text {
        (load.only_group == group) == is_all_sent_in(names, papers[..at], name, group)
      }
    }

    group = only_group(names, paper)
    edit load = loads.get_or_insert(paper.shipment.site, Load { kits: 0, only_group: group })
    load.add(paper.rows.size, group)
  }

  loads.filter_map((name, load) => load.unmixed(name))
}

// Goes by each namesake's own kits.
fn unmixed_namesakes(
  list: PackingList,
  names: GroupNames,
  papers: [Paper],
  own: OwnKits,
) -> List<Unmixed> {
  proved require are_own_kits(own, list, papers)
  claim every site: FullName, group: Text, kits: Int {
    if namesake_has_only(list, names, papers, site, group, kits) {
      is_listed(result, :site, site, group, kits)
    }
  }

  claim every each in result { is_for_namesake(each, list, names, papers) }

  prove every site, numbers in own {
    every group: Text {
      namesake_has_only(list, names, papers, site, group, numbers.size)
        == (numbers.size >= 2 and every number in numbers { names.get(number) == group })
    }
  }

  own.filter_map((site, numbers) => unmixed_namesake(names, site, numbers))
}

fn unmixed_namesake(names: GroupNames, site: FullName, numbers: [KitNumber]) -> Unmixed? {
  claim if result is some(found) {
    found.field == :site and found.name == site and found.kits == numbers.size
  }

  claim every group: Text {
    (result is some(found) and found.group == group)
      == (numbers.size >= 2 and every number in numbers { names.get(number) == group })
  }

  if numbers.size < 2 { return none }
  first = names[numbers[0]]
  if not numbers.all(number => names[number] == first) { return none }
  Unmixed { field: :site, name: site, group: first, kits: numbers.size }
}

// Whether a shipment or a site of this name gets just `kits` kits, which is two or more, and all of
// them are in `group`. A shipment is one manifest, and a site gets all those that name it.
pub spec fn has_only(
  names: GroupNames,
  papers: [Paper],
  field: Field,
  name: Str,
  group: Str,
  kits: Int,
) -> Bool {
  // So some kit on the manifests is in that group.
  claim if result {
    any paper in papers {
      paper.rows.size > 0 and names.get(paper.rows[0].number) == group
    }
  }

  kits >= 2 and match field {
    :shipment => any paper in papers {
      paper.shipment.name == name and paper.rows.size == kits and is_all_in(names, paper, group)
    }
    :site => kits_sent(papers, name) == kits and is_all_sent_in(names, papers, name, group)
    else => false
  }
}

spec fn kits_sent(papers: [Paper], site: Str) -> Int {
  papers.filter(paper => paper.shipment.site == site).sum(paper => paper.rows.size)
}

spec fn is_all_sent_in(names: GroupNames, papers: [Paper], site: Str, group: Str) -> Bool {
  every paper in papers {
    if paper.shipment.site == site { is_all_in(names, paper, group) }
  }
}

// The same as `has_only`, for a namesake's own kits, by its full name.
pub spec fn namesake_has_only(
  list: PackingList,
  names: GroupNames,
  papers: [Paper],
  site: FullName,
  group: Str,
  kits: Int,
) -> Bool {
  // So some kit on the manifests is in that group.
  claim if result {
    any paper in papers {
      any row in paper.rows { names.get(row.number) == group }
    }
  }

  kits >= 2
    and has_namesake(list.kits, site)
    and list.kits.count(kit => goes_to(kit, site, papers)) == kits
    and is_all_for_in(names, list.kits, papers, site, group)
}

spec fn is_all_for_in(
  names: GroupNames,
  kits: [Kit],
  papers: [Paper],
  site: FullName,
  group: Str,
) -> Bool {
  every kit in kits {
    if goes_to(kit, site, papers) { names.get(kit.number) == group }
  }
}

// Whether a namesake that's shown as `name` has just these kits by itself.
pub spec fn is_one_namesake(
  list: PackingList,
  names: GroupNames,
  papers: [Paper],
  field: Field,
  name: Str,
  group: Str,
  kits: Int,
) -> Bool {
  field == :site and any site: FullName {
    shown_name(site) == name and namesake_has_only(list, names, papers, site, group, kits)
  }
}

pub spec fn is_for_namesake(
  found: Unmixed,
  list: PackingList,
  names: GroupNames,
  papers: [Paper],
) -> Bool {
  found.field == :site and any site: FullName {
    found.name == site and namesake_has_only(list, names, papers, site, found.group, found.kits)
  }
}

pub spec fn is_listed(found: [Unmixed], field: Field, name: Str, group: Str, kits: Int) -> Bool {
  any each in found {
    each.field == field and each.name == name and each.group == group and each.kits == kits
  }
}
