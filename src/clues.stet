// Audits some manifests against the secret groups, by putting three searches together: for patterns
// in each field, for shipments and sites of one group, and for boxes in turns.
import ./fields { Clue, Field, find_clues }
import ./grouping { Group, group_names, groups_of_rows, is_all_in }
import ./kits { FullName }
import ./legacy { Paper }
import ./namesakes { own_kits }
import ./one_group {
  Unmixed, has_only, is_for_namesake, is_listed, is_one_namesake, namesake_has_only,
  unmixed_shipments, unmixed_sites,
}
import ./packing_list { PackingList }
import ./turns { InTurns, boxes_in_turns, lists_turns, takes_turns }

// A finding's group is a position in `groups`, which has those that are on the manifests.
pub data Audit {
  groups: List<Group>,
  clues: List<Clue>,
  unmixed: List<Unmixed>,
  in_turns: List<InTurns>,
}

pub fn audit(list: PackingList, papers: [Paper]) -> Audit {
  // Whatever its header says, no box of two or more kits that are all of one group is called clean.
  // The next claim covers this only while `has_only` takes each manifest by itself. It once merged
  // those of one name, as the code did, and a box of placebo got past both. So this doesn't use it.
  claim if succeeds and result.is_clean() {
    every paper in papers {
      every group: Text {
        paper.rows.size < 2 or not is_all_in(group_names(list), paper, group)
      }
    }
  }

  // Manifests aren't called clean if unblinding one kit unblinds its whole shipment or site.
  claim if succeeds and result.is_clean() {
    every field: Field, name: Text, group: Text, kits: Int {
      not has_only(group_names(list), papers, field, name, group, kits)
    }
  }

  // Each such shipment and site is listed, unless all the kits on the manifests are in its group.
  // A namesake is one of several sites that manifests show by one name. If it has all their kits,
  // the next claim has it listed by its own name.
  claim if succeeds {
    every field: Field, name: Text, group: Text, kits: Int {
      if has_only(group_names(list), papers, field, name, group, kits) {
        is_listed(result.unmixed, field, name, group, kits)
          or is_one_namesake(list, group_names(list), papers, field, name, group, kits)
          or every paper in papers { is_all_in(group_names(list), paper, group) }
      }
    }
  }

  // A namesake can't hide behind another, and is listed by its full name.
  claim if succeeds {
    every site: FullName, group: Text, kits: Int {
      if namesake_has_only(list, group_names(list), papers, site, group, kits) {
        not result.is_clean()
          and (is_listed(result.unmixed, :site, site, group, kits)
            or every paper in papers { is_all_in(group_names(list), paper, group) })
      }
    }
  }

  // Nothing else is listed, and the counts are right.
  claim if succeeds {
    every each in result.unmixed {
      has_only(group_names(list), papers, each.field, each.name, each.group, each.kits)
        or is_for_namesake(each, list, group_names(list), papers)
    }
  }

  // No box is called clean if its rows take turns between two groups.
  claim if succeeds and result.is_clean() {
    every paper in papers {
      every first: Text, second: Text { not takes_turns(group_names(list), paper, first, second) }
    }
  }

  // Just those boxes are listed, and the report has room for them.
  claim if succeeds { lists_turns(result.in_turns, group_names(list), papers) }
  claim if succeeds and result.groups.size < 2 { result.in_turns.is_empty() }

  // The report has no room for them where it says that nothing could be tested.
  claim if succeeds and result.groups.size < 2 { result.unmixed.is_empty() }

  names = group_names(list)
  (groups, row_groups) = groups_of_rows(names, papers)
  own = own_kits(list, papers)
  unmixed: List<Unmixed> = if groups.size < 2 {
    // Nothing is listed, since the one group has all the kits.
    prove every paper in papers {
      paper.rows.is_empty() or (groups.size == 1 and is_all_in(names, paper, groups[0].name))
    }

    // Nor can a box take turns. The prover needs its longer search without this.
    prove every paper in papers {
      every first: Text, second: Text { not takes_turns(names, paper, first, second) }
    }

    []
  } else {
    unmixed_shipments(names, papers) + unmixed_sites(list, names, papers, own)
  }

  clues = find_clues(names, papers, groups, row_groups, own)
  Audit { groups, clues, unmixed, in_turns: boxes_in_turns(names, papers) }
}

// Whether the tests could run, and found nothing. One group alone has none to be compared with.
pub fn Audit.is_clean(self) -> Bool {
  @groups.size >= 2 and @clues.is_empty() and @unmixed.is_empty() and @in_turns.is_empty()
}

// What an audit found in one field.
pub data Found { clues: List<Clue>, unmixed: List<Unmixed>, in_turns: List<InTurns> }

// It's the order of a box's rows that shows its turns, so they belong to Row.
pub fn Audit.found_in(self, field: Field) -> Found {
  claim every each in @unmixed {
    if each.field == field { result.unmixed.has(each) }
  }

  claim if field is :row { result.in_turns == @in_turns }

  Found {
    clues: @clues.filter(clue => clue.field == field),
    unmixed: @unmixed.filter(each => each.field == field),
    in_turns: @in_turns.filter(_ => field is :row),
  }
}

pub fn Found.is_empty(self) -> Bool {
  @clues.is_empty() and @unmixed.is_empty() and @in_turns.is_empty()
}
