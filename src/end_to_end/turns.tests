// A box of 16 or more kits whose rows take turns between two groups is always reported.
import server/scenarios
import ../kits { Kit, Name }
import ../main { with_kits }
import ../samples { Choice, DrawnBox, box_of, example_kits, scattered_kits }
import ./helpers { audit_boxes, findings, outcome_for, saved }
import ./models { group_names }

// The example's kits, and a box for YORK whose kits go active, placebo, active and so on.
fn example_with_turns(count: Size) -> List<Kit> {
  example_kits() + box_of("AP".repeat(count)[..count] + "1025", "S-103", "YORK")
}

test "a box of 16 kits that take turns is reported, and one of 15 isn't" with scenarios {
  found = "  Row\n    Shipment S-103 has active and placebo in turns: 16 kits.\n"
    + "    Remedy: list the kits by number, and number them at random."
  (count, outcome, verdict) =
    each((16, (1, found), "possible"), (15, (0, "  None found."), "none found"))
  with_kits([], () => {
    expect outcome_for(example_with_turns(count)) == outcome
    expect saved("report.txt").contains("Row          CLUE         {verdict}\n")
  })
}

// A box to generate. Its rows take turns between two groups, which may be the same, except that
// `stray` puts one row in any group.
data Turns { shipment: Choice, groups: [Choice; 2], rows: TurnRows, stray: (u8, Choice)? }
type TurnRows = Int where 14 <= it <= 19
type AllTurns = List<Turns> where 1 <= it.size <= 5

fn Turns.row_groups(self) -> List<Choice> {
  var groups: List<Choice> = List.filled_by(@rows, at => @groups[at % 2])
  if @stray is some((at, group)) { groups[Int(at) % @rows] = group }
  groups
}

// Works out the lines about boxes in turns, with none of the program's code.
fn model_turn_lines(boxes: [List<Kit>]) -> List<Text> {
  boxes
    .filter(box => box.size >= 16 and group_names(box).size == 2)
    .filter(box => List.filled_by(box.size - 1, at => group_names(box[at..at + 2]).size).min() == 2)
    .map(box => (box[0].shipment.name, group_names(box).sorted(), box.size))
    .sorted()
    .map(((name, groups, kits)) => {
      "    Shipment {name} has {groups.join(" and ")} in turns: {kits} kits."
    })
}

test "just the boxes of 16 or more kits in strict turns are named, after Row's findings" (
  drawn: AllTurns,
) with scenarios {
  names: List<Name> = ["S-2", "S-10", "B", "A"]
  boxes = scattered_kits(drawn.map(turns => DrawnBox {
    name: names[turns.shipment],
    groups: turns.row_groups(),
  }))

  expected = model_turn_lines(boxes)
  with_kits(boxes.join([]), () => {
    exit_code = audit_boxes(boxes).exit_code
    found = findings(saved("report.txt"), "Clues")
    expect found.lines().filter(line => line.contains(" in turns")).map(line => "{line}")
      == expected
    if expected.is_empty() { return }
    expect exit_code == 1 and found.contains("{expected.join("\n")}\n    Remedy: list the kits by")
  })
}
