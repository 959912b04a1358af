// A shipment or a site whose kits are all in one group is always reported.
import server/scenarios { CommandResult, run_command, write_file }
import ../kits { Assignment, Kit }
import ../main { with_example, with_kits }
import ../samples {
  Choice, Parcel, Parcels, active, box_of, csv_of, example_kits, few_names, in_group, kit, placebo,
  scattered_kits,
}
import ./helpers {
  audit_boxes, findings, one_group_lines, saved, warning, write_command, write_kits,
}
import ./models { group_names, model_lines_for }

test "a shipment of nothing but placebo is reported, and so is its site" with scenarios {
  found = """
      Shipment
        Shipment S-103 has only placebo: 6 kits.
        Remedy: send a mix of the groups in each shipment.
      Site
        Site YORK has only placebo: 6 kits.
        Remedy: send a mix of the groups in each shipment.

    """
  with_example(() => {
    expect write_kits(example_kits() + box_of("P987 P994 P1000 P1031 P1040 P1052", "S-103", "YORK"))
      == CommandResult { exit_code: 1, stdout: "Wrote 3 manifests of 30 kits.\n{warning}" }
    text = saved("report.txt")
    expect text.contains("Shipment     possible     possible\nSite         possible     possible\n")
    expect text.contains("Remaining clues\n{found}\n")
    expect text.contains("What the old writer would have shown\n{found}")

    expect run_command("audit list.csv out/S-101.man out/S-102.man out/S-103.man --report a.txt")
      == CommandResult { exit_code: 1, stdout: warning }
    expect saved("a.txt").contains("Clues\n{found}\n")
    expect run_command("audit list.csv out/S-101.man out/S-102.man --report a.txt")
      == CommandResult { stdout: "No clues were found.\n" }
  })
}

test "two kits of one group are reported, though their site gets a mix" with scenarios {
  with_example(() => {
    respelled = Assignment { ..active(), group: "Active" }
    expect write_kits(example_kits() + [kit(994, active(), "S-103"), kit(1031, respelled, "S-103")])
      == CommandResult { exit_code: 1, stdout: "Wrote 3 manifests of 26 kits.\n{warning}" }
    expect saved("report.txt").contains("    Shipment S-103 has only active: 2 kits.\n")
    expect saved("report.txt").contains("Site         none found   none found\n")
  })
}

test "a site's shipments are counted together" with scenarios {
  york = box_of("P994", "S-103", "YORK") + box_of("P1031", "S-104", "YORK")
  with_example(() => {
    expect write_kits(example_kits() + york)
      == CommandResult { exit_code: 1, stdout: "Wrote 4 manifests of 26 kits.\n{warning}" }
    expect saved("report.txt").contains("    Site YORK has only placebo: 2 kits.\n")
    expect saved("report.txt").contains("Shipment     none found   none found\n")
  })
}

test "one kit of another group makes a mix, and a single kit isn't reported" with scenarios {
  (more, written) = each(
    (box_of("P987 P994 P1000 A1031 P1040 P1052", "S-103", "YORK"), "3 manifests of 30"),
    (box_of("P994", "S-103", "YORK") + box_of("A1031", "S-104", "YORK"), "4 manifests of 26"),
    (box_of("P994", "S-103", "YORK"), "3 manifests of 25"),
  )
  with_example(() => {
    expect write_kits(example_kits() + more)
      == CommandResult { stdout: "Wrote {written} kits.\nNo clues were found.\n" }
  })
}

test "a last box of two is reported, though half of all such boxes have one group" with scenarios {
  all = box_of("APAPAAPPPAPAAAPPPAAP1001", "S-101", "LEEDS")
    + box_of("PAPAAAPPAPPAPPAAAPAP1021", "S-102", "OSLO")
    + box_of("PAAPAPPAPPAAPAPAAAPP1041", "S-103", "LEEDS")
    + box_of("PPAAPAAPAPPAPPAAAAPP1061", "S-104", "OSLO")
    + box_of("APAPAPAPPPAAPPAAAPAP1081", "S-105", "LEEDS")
    + box_of("PP1101", "S-106", "OSLO")
  with_kits(all, () => {
    expect run_command(write_command)
      == CommandResult { exit_code: 1, stdout: "Wrote 6 manifests of 102 kits.\n{warning}" }
    expect one_group_lines(findings(saved("report.txt"), "Remaining clues"))
      == ["    Shipment S-106 has only placebo: 2 kits."]
  })
}

test "a trial of one group gets its manifests, but isn't called clean" with scenarios {
  respelled = Assignment { ..placebo(), group: "Placebo" }
  with_kits([kit(1001, placebo(), "S-101"), kit(1002, respelled, "S-102", "OSLO")], () => {
    expect run_command(write_command)
      == CommandResult { exit_code: 1, stdout: "Wrote 2 manifests of 2 kits.\n{warning}" }
  })
}

test "a box of several doses and no placebo counts as a mix" with scenarios {
  doses = [kit(1, in_group(2)), kit(2, in_group(3))]
  with_kits(doses + [kit(3, placebo(), "S-2"), kit(4, in_group(2), "S-2")], () => {
    expect run_command(write_command).stderr == ""
    expect one_group_lines(saved("report.txt")).is_empty()
  })
}

// Works out the report's lines about shipments and sites of one group, with none of its code.
// Each box has the kits of one manifest.
fn model_lines(boxes: [List<Kit>]) -> List<Text> {
  sent = boxes.join([])
  if group_names(sent).size == 1 { return [] }
  model_lines_for("Shipment", boxes, to => to.name)
    + model_lines_for("Site", sent.group_by(each => each.shipment.site).values(), to => to.site)
}

test "write names each shipment and site of one group, in the report alone" (
  parcels: Parcels,
  sites: [Choice; 4],
) with scenarios {
  // A packing list gives a shipment one site.
  boxes =
    parcels.map(each => each.sent_as(few_names[each.shipment], few_names[sites[each.shipment]]))
  sent = scattered_kits(boxes).join([])
  expected = model_lines(sent.group_by(each => each.shipment.name).values())
  with_kits(sent, () => {
    result = run_command(write_command)
    text = saved("report.txt")
    expect one_group_lines(text) == expected + expected  // for the new writer, and for the old
    if expected.is_empty() { return }

    shipments = Set.of(sent.map(each => each.shipment.name))
    written = "Wrote {shipments.size.with_noun("manifest")} of {sent.size} kits.\n"
    expect result == CommandResult { exit_code: 1, stdout: written + warning }
    for line in expected {
      title = line.words().first() else panic("a line has words")
      verdicts = text.lines().first_where(row => row.starts_with(title)) else panic("no such row")
      expect verdicts.words().list()[1..].all(verdict => verdict is "possible" | "CLUE")
    }
  })
}

test "audit names each shipment and site of one group, by the manifests that it's given" (
  parcels: Parcels,
  unsent: Parcel,
) with scenarios {
  drawn = parcels + [unsent]
  all = scattered_kits(
    drawn.map(each => each.sent_as(few_names[each.shipment], few_names[each.site]))
  )
  given = all[..parcels.size]
  expected = model_lines(given)

  // The list puts every kit in one shipment, which no header agrees with.
  with_kits(all.join([]).map(each => kit(each.number, each.assignment)), () => {
    result = audit_boxes(given)
    expect one_group_lines(saved("report.txt")) == expected
    if not expected.is_empty() {
      expect result == CommandResult { exit_code: 1, stdout: warning }
    }
  })
}

// Audits the example's manifests with those of two more runs, which both used the name S-103. The
// audit's list calls February's shipment S-104.
fn audit_with_reused_name(january: [Kit], february: [Kit]) -> CommandResult {
  expect run_command(write_command).exit_code == 0
  for (folder, sent) in [("jan", january), ("feb", february)] {
    renamed = sent.map(each => kit(each.number, each.assignment, "S-103", each.shipment.site))
    expect write_kits(renamed, "--out {folder} --expiry 2028-03-31").stderr == ""
  }

  write_file("list.csv", csv_of(example_kits() + january + february))
  run_command(
    "audit list.csv out/S-101.man out/S-102.man jan/S-103.man feb/S-103.man --report audit.txt"
  )
}

test "a box of placebo is reported, though a box of active kits has its name" with scenarios {
  (january, february) = (box_of("P987 P1031 P1040", "S-103"), box_of("A994 A1000 A1052", "S-104"))
  with_example(() => {
    expect audit_with_reused_name(january, february)
      == CommandResult { exit_code: 1, stdout: warning }
    expect one_group_lines(saved("audit.txt")) == [
      "    Shipment S-103 has only active: 3 kits.",
      "    Shipment S-103 has only placebo: 3 kits.",
    ]
  })
}

test "manifests that share a name are clean if each is a mix, or has one kit" with scenarios {
  (january, february) = each(
    (box_of("P987 A1000 P1040", "S-103"), box_of("A994 P1031 A1052", "S-104")),
    (box_of("P994", "S-103"), box_of("P1031", "S-104", "OSLO")),
  )
  with_example(() => {
    expect audit_with_reused_name(january, february)
      == CommandResult { stdout: "No clues were found.\n" }
  })
}
