// Searches each field that staff can see on some manifests for a pattern that picks out a group.
import ./grouping { Group, GroupNames, position_in }
import ./legacy { Paper }
import ./namesakes { OwnKits }
import ./separation { Cell, Finding, Kind }

// Everything else on a manifest is fixed text, or the total of these fields' bytes.
pub table Field | title: Str   | kind: Kind {
  shipment      | "Shipment"   | :named
  site          | "Site"       | :named
  kit_count     | "Kit count"  | :ordered
  row           | "Row"        | :position
  kit_number    | "Kit number" | :serial
  alias         | "Lot alias"  | :code
  expiry        | "Expiry"     | :ordered
  padding       | "Padding"    | :code
}

fn Field.shown(self, paper: Paper, at: Size) -> Text {
  row = paper.rows[at]
  match self {
    :shipment => paper.shipment.name.pad_end(12)
    :site => paper.shipment.site.pad_end(12)
    :kit_count => paper.rows.size.zero_pad(5)
    :row => (at + 1).zero_pad(5)
    :kit_number => row.number.zero_pad(8)
    :alias => row.alias
    :expiry => "{row.expiry}"
    :padding => row.padding
  }
}

pub data Clue { field: Field, finding: Finding }

// `row_groups` has each paper's rows, as positions in `groups`.
pub fn find_clues(
  names: GroupNames,
  papers: [Paper],
  groups: [Group],
  row_groups: [List<Size>],
  own: OwnKits,
) -> List<Clue> {
  // A run of rows goes on into the next manifest, so their order has to be one that staff can see.
  order = List
    .filled_by(papers.size, at => at)
    .sorted_by(at => (papers[at].shipment.name[..], papers[at].rows[0].number))
  var clues = List<Clue>()
  for field in Field.all {
    var cells = List<Cell>()
    for paper_at in order {
      for at, group in row_groups[paper_at] {
        cells.push(Cell { text: field.shown(papers[paper_at], at), group })
      }
    }

    namesakes = if field is :site { namesake_cells(own, names, groups) } else { [] }
    for finding in separation.find(cells, field.kind, groups.map(group => group.kits), namesakes) {
      clues.push(Clue { field, finding })
    }
  }

  clues
}

// Gives each namesake's own kits again, under its full name.
fn namesake_cells(own: OwnKits, names: GroupNames, groups: [Group]) -> List<Cell> {
  var cells = List<Cell>()
  for site, numbers in own {
    for number in numbers {
      cells.push(Cell { text: site, group: position_in(groups, names[number]) })
    }
  }

  cells
}
