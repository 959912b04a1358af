// Searches each field that staff can see on some manifests for a pattern that picks out a group.
import ./grouping { Group }
import ./kits { shown_name }
import ./legacy { Paper }
import ./namesakes { namesakes }
import ./packing_list { PackingList }
import ./separation { Cell, Finding, Kind }

// Everything else on a manifest is fixed text, or the total of these fields' bytes.
pub table Field | title: Str   | kind: Kind {
  shipment      | "Shipment"   | :named
  site          | "Site"       | :named
  kit_count     | "Kit count"  | :ordered
  row           | "Row"        | :position
  kit_number    | "Kit number" | :serial
  alias         | "Lot alias"  | :code
  expiry        | "Expiry"     | :ordered
  padding       | "Padding"    | :code
}

fn Field.shown(self, paper: Paper, at: Size) -> Text {
  row = paper.rows[at]
  match self {
    :shipment => paper.shipment.name.pad_end(12)
    :site => paper.shipment.site.pad_end(12)
    :kit_count => paper.rows.size.zero_pad(5)
    :row => (at + 1).zero_pad(5)
    :kit_number => row.number.zero_pad(8)
    :alias => row.alias
    :expiry => "{row.expiry}"
    :padding => row.padding
  }
}

pub data Clue { field: Field, finding: Finding }

// `row_groups` has each paper's rows, as positions in `groups`.
pub fn find_clues(
  list: PackingList,
  papers: [Paper],
  groups: [Group],
  row_groups: [List<Size>],
) -> List<Clue> {
  // A run of rows goes on into the next manifest, so their order has to be one that staff can see.
  order = List
    .filled_by(papers.size, at => at)
    .sorted_by(at => (papers[at].shipment.name[..], papers[at].rows[0].number))
  var clues = List<Clue>()
  for field in Field.all {
    var cells = List<Cell>()
    for paper_at in order {
      for at, group in row_groups[paper_at] {
        cells.push(Cell { text: field.shown(papers[paper_at], at), group })
      }
    }

    parts = if field is :site { namesake_cells(list, papers, row_groups) } else { [] }
    for finding in separation.find(cells, field.kind, groups.map(group => group.kits), parts) {
      clues.push(Clue { field, finding })
    }
  }

  clues
}

// Gives the full name of each kit's site, if that's shown like another and its manifest shows it.
fn namesake_cells(list: PackingList, papers: [Paper], row_groups: [List<Size>]) -> List<Cell> {
  sites = namesakes(list)
  if sites.is_empty() { return [] }
  site_of = Map.of(list.kits, kit => (kit.number, kit.shipment.site[..]))
  var cells = List<Cell>()
  for paper_at, paper in papers {
    for at, row in paper.rows {
      site = site_of[row.number]
      if sites.has(site) and shown_name(site) == paper.shipment.site {
        cells.push(Cell { text: site, group: row_groups[paper_at][at] })
      }
    }
  }

  cells
}
