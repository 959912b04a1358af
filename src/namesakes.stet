// A namesake is a site in the packing list whose name begins with the same 12 characters as
// another's, such as ROYAL-INFIRMARY-HULL and ROYAL-INFIRMARY-PERTH. Their manifests show one name,
// but each site's staff know which kits are theirs, so each is also tested by itself.
import ./kits { FullName, Kit, Name, shown_name }
import ./legacy { Paper }
import ./packing_list { PackingList }

// Returns each of the list's sites that's shown like another.
pub fn namesakes(list: PackingList) -> Set<FullName> {
  claim every kit in list.kits {
    if has_namesake(list.kits, kit.shipment.site) { result.has(kit.shipment.site) }
  }

  claim every site in result { has_namesake(list.kits, site) }

  var first_sites = Map<Name, FullName>(), found = Set<FullName>()
  for at, kit in list.kits {
    invariant every name, first in first_sites {
      shown_name(first) == name and any other in list.kits { other.shipment.site == first }
    }

    invariant every done in list.kits[..at] {
      first_sites.get(shown_name(done.shipment.site)) is some(first)
        and (first == done.shipment.site or (found.has(first) and found.has(done.shipment.site)))
    }

    invariant every site in found { has_namesake(list.kits, site) }

    site = kit.shipment.site
    first = first_sites.get_or_insert(shown_name(site), site)
    if first != site { found.extend([first, site]) }
  }

  found
}

pub spec fn has_namesake(kits: [Kit], site: FullName) -> Bool {
  any kit in kits {
    kit.shipment.site != site and shown_name(kit.shipment.site) == shown_name(site)
  }
}

// Whether the list sends `kit` to `site`, and it's on a manifest that shows that site's name.
pub spec fn goes_to(kit: Kit, site: FullName, papers: [Paper]) -> Bool {
  kit.shipment.site == site and any paper in papers {
    paper.shipment.site == shown_name(site) and any row in paper.rows { row.number == kit.number }
  }
}
