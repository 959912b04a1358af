// A namesake is a site in the packing list whose name begins with the same 12 characters as
// another's, such as ROYAL-INFIRMARY-HULL and ROYAL-INFIRMARY-PERTH. Their manifests show one name,
// but each site's staff know which kits are theirs, so each is also tested by itself.
import ./kits { FullName, Kit, KitNumber, Name, shown_name }
import ./legacy { Paper }
import ./packing_list { PackingList }

// The numbers of each namesake's own kits: those that the list sends there, on manifests that show
// its name. A namesake that has none is left out.
pub type OwnKits = Map<FullName, List<KitNumber>>

pub fn own_kits(list: PackingList, papers: [Paper]) -> OwnKits {
  claim are_own_kits(result, list, papers)

  var own = OwnKits()
  sites = namesakes(list)
  if sites.is_empty() { return own }
  sent = Set.of(papers.flat_map(paper => paper.rows.map(row => (row.number, paper.shipment.site))))
  for at, kit in list.kits {
    invariant every site, numbers in own {
      sites.has(site) and are_sent_to(numbers, list.kits[..at], site, papers)
    }

    invariant every done in list.kits[..at] {
      if sites.has(done.shipment.site) and goes_to(done, done.shipment.site, papers) {
        own.has(done.shipment.site)
      }
    }

    site = kit.shipment.site
    prove sent.has((kit.number, shown_name(site))) == goes_to(kit, site, papers)
    if sites.has(site) and sent.has((kit.number, shown_name(site))) {
      own.get_or_insert(site, []).push(kit.number)
    }
  }

  own
}

// Returns each of the list's sites that's shown like another.
fn namesakes(list: PackingList) -> Set<FullName> {
  claim every kit in list.kits {
    if has_namesake(list.kits, kit.shipment.site) { result.has(kit.shipment.site) }
  }

  claim every site in result { has_namesake(list.kits, site) }

  var first_sites = Map<Name, FullName>(), found = Set<FullName>()
  for at, kit in list.kits {
    invariant every name, first in first_sites {
      shown_name(first) == name and any other in list.kits { other.shipment.site == first }
    }

    invariant every done in list.kits[..at] {
      first_sites.get(shown_name(done.shipment.site)) is some(first)
        and (first == done.shipment.site or (found.has(first) and found.has(done.shipment.site)))
    }

    invariant every site in found { has_namesake(list.kits, site) }

    site = kit.shipment.site
    first = first_sites.get_or_insert(shown_name(site), site)
    if first != site { found.extend([first, site]) }
  }

  found
}

pub spec fn are_own_kits(own: OwnKits, list: PackingList, papers: [Paper]) -> Bool {
  (every site, numbers in own {
    has_namesake(list.kits, site) and are_sent_to(numbers, list.kits, site, papers)
  })
    and every kit in list.kits {
      site = kit.shipment.site
      if has_namesake(list.kits, site) and goes_to(kit, site, papers) { own.has(site) }
    }
}

// Whether `numbers` are those of just the kits that go to `site`.
spec fn are_sent_to(numbers: [KitNumber], kits: [Kit], site: FullName, papers: [Paper]) -> Bool {
  numbers.size == kits.count(kit => goes_to(kit, site, papers))
    and (every kit in kits {
      if goes_to(kit, site, papers) { numbers.has(kit.number) }
    })
    and every number in numbers {
      any kit in kits { kit.number == number and goes_to(kit, site, papers) }
    }
}

pub spec fn has_namesake(kits: [Kit], site: FullName) -> Bool {
  any kit in kits {
    kit.shipment.site != site and shown_name(kit.shipment.site) == shown_name(site)
  }
}

// Whether the list sends `kit` to `site`, and it's on a manifest that shows that site's name.
pub spec fn goes_to(kit: Kit, site: FullName, papers: [Paper]) -> Bool {
  kit.shipment.site == site and any paper in papers {
    paper.shipment.site == shown_name(site) and any row in paper.rows { row.number == kit.number }
  }
}
