// Looks up the secret group of each kit on some manifests.
import unicode
import ./kits { KitNumber }
import ./legacy { Paper }
import ./packing_list { PackingList }

// The name of each kit's group. "Placebo" is "placebo".
pub type GroupNames = Map<KitNumber, Text>

pub fn group_names(list: PackingList) -> GroupNames {
  claim every kit in list.kits {
    result.get(kit.number) == unicode.name_key(kit.assignment.group)
  }

  Map.of(list.kits, kit => (kit.number, unicode.name_key(kit.assignment.group)))
}

pub spec fn is_all_in(names: GroupNames, paper: Paper, group: Str) -> Bool {
  every row in paper.rows { names.get(row.number) == group }
}

pub fn only_group(names: GroupNames, paper: Paper) -> Text? {
  claim every group: Text { (result == group) == is_all_in(names, paper, group) }

  first = names[paper.rows[0].number]
  if paper.rows.all(row => names[row.number] == first) { first } else { none }
}

pub data Group { name: Text, kits: Size }

pub type Mismatch = unknown_kit(KitNumber) | repeated_kit(KitNumber)

pub Mismatch is Shown {
  fn text(self) -> LogLine {
    match self {
      :unknown_kit(number) => "kit {number} isn't in the packing list"
      :repeated_kit(number) => "kit {number} is on the manifests twice"
    }
  }
}

// Returns the groups by name, and for each paper, its rows' positions among them.
pub fn groups_of_rows(names: GroupNames, papers: [Paper]) -> (List<Group>, List<List<Size>>) {
  claim if succeeds {
    every paper in papers {
      every row in paper.rows {
        any group in result.0 { names.get(row.number) == group.name }
      }
    }
  }

  var seen = Set<KitNumber>(), sizes = Map<Text, Int>()
  for at, paper in papers {
    invariant every done in papers[..at] {
      every row in done.rows { names.get(row.number) is some(name) and sizes.has(name) }
    }

    for row_at, row in paper.rows {
      invariant every done in papers[..at] {
        every each in done.rows { names.get(each.number) is some(name) and sizes.has(name) }
      }

      invariant every each in paper.rows[..row_at] {
        names.get(each.number) is some(name) and sizes.has(name)
      }

      name = names.get(row.number) else fail Mismatch.unknown_kit(row.number)
      if not seen.add(row.number) { fail Mismatch.repeated_kit(row.number) }
      sizes.increment(name)
    }
  }

  groups = sizes.keys().sorted().map(name => Group { name, kits: sizes[name] })
  (groups, papers.map(paper => paper.rows.map(row => position_in(groups, names[row.number]))))
}

// The groups are in order of name.
pub fn position_in(groups: [Group], name: Str) -> Size {
  groups.partition_point(group => group.name < name)
}
