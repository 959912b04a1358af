// Finds the boxes whose kits take turns between two groups, where unblinding one unblinds them all.
import ./grouping { GroupNames }
import ./kits { Name }
import ./legacy { Paper }

const min_kits_in_turns = 16

// A manifest whose rows take turns between two groups, which are in order of name. It counts
// however likely that is by luck.
pub data InTurns { shipment: Name, first: Text, second: Text, kits: Int }

// Returns the manifests that take turns, in order of name, then of groups and then of count.
pub fn boxes_in_turns(names: GroupNames, papers: [Paper]) -> List<InTurns> {
  claim lists_turns(result, names, papers)

  found = papers.filter_map(paper => turns_in(names, paper))
  found.sorted_by(each => (each.shipment[..], each.first[..], each.second[..], each.kits))
}

fn turns_in(names: GroupNames, paper: Paper) -> InTurns? {
  claim if result is some(found) { is_for_box(found, paper) }
  claim every first: Text, second: Text {
    takes_turns(names, paper, first, second)
      == (result is some(found) and found.first == first and found.second == second)
  }

  if paper.rows.size < min_kits_in_turns { return none }
  (even, odd) = (names[paper.rows[0].number], names[paper.rows[1].number])
  if even == odd { return none }
  for at, row in paper.rows {
    if names[row.number] != if at % 2 == 0 { even } else { odd } { return none }
  }

  (first, second) = if even < odd { (even, odd) } else { (odd, even) }
  InTurns { shipment: paper.shipment.name, first, second, kits: paper.rows.size }
}

// Whether a manifest has 16 or more rows, which take turns between two groups from top to bottom.
// The groups are in order of name, whichever of them begins.
pub spec fn takes_turns(names: GroupNames, paper: Paper, first: Str, second: Str) -> Bool {
  // So it has kits of several groups.
  claim if result {
    paper.rows.size >= 2 and names.get(paper.rows[0].number) != names.get(paper.rows[1].number)
  }

  paper.rows.size >= 16
    and first < second
    and (goes_by_turns(names, paper, first, second) or goes_by_turns(names, paper, second, first))
}

spec fn goes_by_turns(names: GroupNames, paper: Paper, even: Str, odd: Str) -> Bool {
  every at in 0..paper.rows.size {
    names.get(paper.rows[at].number) == if at % 2 == 0 { even } else { odd }
  }
}

// Whether `found` has each manifest that takes turns, and nothing else.
pub spec fn lists_turns(found: [InTurns], names: GroupNames, papers: [Paper]) -> Bool {
  (every paper in papers {
    every first: Text, second: Text {
      if takes_turns(names, paper, first, second) {
        any each in found {
          each.first == first and each.second == second and is_for_box(each, paper)
        }
      }
    }
  })
    and every each in found {
      any paper in papers {
        takes_turns(names, paper, each.first, each.second) and is_for_box(each, paper)
      }
    }
}

spec fn is_for_box(found: InTurns, paper: Paper) -> Bool {
  found.shipment == paper.shipment.name and found.kits == paper.rows.size
}
