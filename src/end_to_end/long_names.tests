// A manifest shows the first 12 characters of a name, and two shipments never share one.
import server/scenarios { CommandResult, read_file, run_command, write_file }
import ../kits { FullName, Kit, ListedShipment }
import ../main { with_example, with_kits }
import ../samples { Pick, active, box_of, csv_of, example_kits, kit, kits_of }
import ./helpers {
  clean, files_on_disk, findings, one_group_lines, refusal, resupplied, save_as_sent, saved,
  saved_folder, warning, write_command, write_kits,
}
import ./models { cut_by_hand, model_folder }

// The example's kits, with long names.
fn long_example() -> List<Kit> {
  example_kits().map(each => if each.shipment.name == "S-101" {
    kit(each.number, each.assignment, "SHP-27-00101-AMBIENT", "LEEDS-GENERAL-INFIRMARY")
  } else {
    kit(each.number, each.assignment, "SHP-27-00102-AMBIENT", "OSLO-UNIVERSITY-HOSPITAL")
  })
}

// Those kits have been sent, and their manifests are in jan.
fn with_long_january(scene: fn()) {
  with_kits(long_example(), () => {
    expect run_command("write list.csv --out jan --report jan.txt")
      == CommandResult { stdout: "Wrote 2 manifests of 24 kits.\n{clean}" }
    scene()
  })
}

// Each manifest's name in a folder, with its first line.
fn headers_in(folder: Str) -> List<Text> {
  saved_folder(folder).map((name, text) => "{name}: {text.lines()[0].trim_end()}").sorted()
}

test "a manifest and its file have the first 12 characters of a long name" with scenarios {
  with_long_january(() => {
    expect headers_in("jan") == [
      "SHP-27-00101.man: H KITMAN1 SHP-27-00101 LEEDS-GENERA",
      "SHP-27-00102.man: H KITMAN1 SHP-27-00102 OSLO-UNIVERS",
    ]

    expect run_command("audit list.csv jan/SHP-27-00101.man jan/SHP-27-00102.man --report a.txt")
      == CommandResult { stdout: clean }
  })
}

test "the report gives long names as the manifests do" with scenarios {
  york = box_of("P994 P1031", "SHP-27-00105-AMBIENT", "YORK-DISTRICT-HOSPITAL")
  with_kits(long_example() + york, () => {
    expect run_command(write_command)
      == CommandResult { exit_code: 1, stdout: "Wrote 3 manifests of 26 kits.\n{warning}" }
    expect one_group_lines(findings(saved("report.txt"), "Remaining clues")) == [
      "    Shipment SHP-27-00105 has only placebo: 2 kits.",
      "    Site YORK-DISTRIC has only placebo: 2 kits.",
    ]
  })
}

test "both commands refuse a name that's too long, or goes wrong after 12 characters"
    with scenarios {
  command = each(write_command, "audit list.csv old/a.man --report report.txt")
  (start, column) = each(
    ("S-2,ROYAL-LIVERPOOL-UNIVERSITY-HOSPITAL-NORTH,2", "site"),
    ("SHP-27-00101-Ambient,LEEDS,3", "shipment"),
  )
  with_example(() => {
    write_file("list.csv", csv_of([kit(1, active())]) + "{start},placebo,PB-0417,2028-03-31")
    expect run_command(command)
      == refusal("list.csv: {column}: has to be 1 to 40 capitals, digits or hyphens, on line 3")
    expect read_file("report.txt") is none and saved_folder("out").is_empty()
  })
}

fn clash(first: Str, second: Str) -> CommandResult {
  refusal(
    "shipments {first} and {second} can't share the manifest {first[..12]}.man, "
      + "so their names have to differ in the first 12 characters"
  )
}

test "a first run is refused if its two shipments begin alike" with scenarios {
  alike = csv_of(example_kits()).replace("S-101", "SHP-27-00101-AMBIENT")
  with_kits([], () => {
    write_file("list.csv", alike.replace("S-102", "SHP-27-00101-COLD"))
    expect run_command(write_command) == clash("SHP-27-00101-AMBIENT", "SHP-27-00101-COLD")
    expect files_on_disk().keys() == ["list.csv"]
  })
}

test "two shipments are never merged, nor one's manifest saved over the other's" with scenarios {
  second: FullName = each("SHP-27-00103-COLD", "SHP-27-00103", "SHP-27-00103-AMBIENT-2")
  all = long_example()
    + box_of("A987", "SHP-27-00103-AMBIENT")
    + box_of("P1031", "S-104")
    + box_of("P994", second, each("LEEDS", "OSLO"))
  options = each("", " --sent jan", " --sent jan --expiry 2030-01-01")
  with_long_january(() => {
    expect write_kits(all, "--out out{options}") == clash("SHP-27-00103-AMBIENT", second)
    expect read_file("report.txt") is none and saved_folder("out").is_empty()
  })
}

test "a resupply matches long names by their first 12 characters" with scenarios {
  all = long_example()
    + box_of("A987 P994 P1031 A1040", "SHP-27-00103-AMBIENT", "LEEDS-GENERAL-INFIRMARY")
  with_long_january(() => {
    write_file("list.csv", csv_of(all).replace("LEEDS-GENERAL", "YORK-DISTRICT"))
    expect run_command("{write_command} --sent jan") == refusal(
      "kit 1001 was sent in SHP-27-00101 to LEEDS-GENERA, "
        + "but is listed in SHP-27-00101-AMBIENT to YORK-DISTRICT-INFIRMARY"
    )

    names: List<FullName> = ["SHP-27-00101-AMBIENT", "SHP-27-00101-COLD"]
    for name in names {
      late = box_of("A987", name, "LEEDS-GENERAL-INFIRMARY")
      expect write_kits(long_example() + late, "--sent jan --out out")
        == refusal("shipment SHP-27-00101 has already been sent, so it can't take a new kit")
    }

    expect write_kits(all, "--sent jan --out out")
      == resupplied("2 manifests of 24 kits", "1 manifest of 4 kits")
    expect headers_in("out") == ["SHP-27-00103.man: H KITMAN1 SHP-27-00103 LEEDS-GENERA"]
  })
}

test "full names follow on from ones that were cut by hand, and may be cut at a hyphen"
    with scenarios {
  with_kits([], () => {
    by_hand = csv_of(long_example()).replace("-AMBIENT", "").replace("L-INFIRMARY", "")
    write_file("list.csv", by_hand.replace("ITY-HOSPITAL", ""))
    expect run_command("write list.csv --out first --report report.txt").exit_code == 0
    replacement = box_of("A1052", "SHP-27-0104-REPLACEMENT-FOR-DAMAGED-KITS", "OSLO-CLINIC-2")
    expect write_kits(long_example() + replacement, "--sent first --out out")
      == resupplied("2 manifests of 24 kits", "1 manifest of 1 kit")
    expect headers_in("out") == ["SHP-27-0104-.man: H KITMAN1 SHP-27-0104- OSLO-CLINIC-"]
  })
}

test "shipments that were sent under one name can be audited, and followed on from" with scenarios {
  cold = box_of("A987 P994", "SHP-27-00101-COLD", each("LEEDS-GENERAL-INFIRMARY", "YORK"))
  with_long_january(() => {
    expect write_kits(cold, "--out cold").exit_code == 0
    write_file("list.csv", csv_of(long_example() + cold + box_of("A1052", "S-104", "OSLO")))
    expect run_command("audit list.csv jan/SHP-27-00101.man cold/SHP-27-00101.man --report a.txt")
      == CommandResult { stdout: clean }
    expect run_command("{write_command} --sent jan --sent cold")
      == resupplied("3 manifests of 26 kits", "1 manifest of 1 kit")
  })
}

test "a sent manifest may have the kits of two shipments that were cut to one name" with scenarios {
  with_long_january(() => {
    listed = csv_of(long_example() + box_of("A1052", "S-104", "OSLO"))
    line = "LEEDS-GENERAL-INFIRMARY,1001"
    expect listed.contains("AMBIENT,{line}")
    write_file("list.csv", listed.replace("AMBIENT,{line}", "COLD,{line}"))
    expect run_command("{write_command} --sent jan")
      == resupplied("2 manifests of 24 kits", "1 manifest of 1 kit")
  })
}

test "any names get the manifests and reports that cutting them by hand does" (
  first: Pick,
  rest: List<Pick>,
  drawn: [ListedShipment; 4],
) with scenarios {
  // Each name begins with its own digit, so no two are shown alike. Two shipments share a site.
  to = List.filled_by(4, at => ListedShipment {
    name: "{at}{drawn[at].name[1..]}",
    site: "{at % 3}{drawn[at % 3].site[1..]}",
  })

  // The first shipment goes ahead of the rest, and there's always a kit for each run.
  picks = [
    Pick { ..first, shipment: 0 },
    Pick { ..first, number: (first.number + 1) % 100_000_000, shipment: 1 },
  ] + rest
  shipments = Map.of(picks.reversed(), pick => (pick.number, to[pick.shipment]))
  full = kits_of(picks).map(each => Kit { ..each, shipment: shipments[each.number] })
  cut = full.map(each => Kit {
    ..each,
    shipment: ListedShipment {
      name: cut_by_hand(each.shipment.name),
      site: cut_by_hand(each.shipment.site),
    },
  })

  earliest = cut.map(each => each.assignment.expiry).sorted()[0]
  (gone, new) = (
    cut.filter(each => each.shipment == cut[0].shipment),
    cut.filter(each => each.shipment != cut[0].shipment),
  )
  with_kits([], () => {
    write_file("full.csv", csv_of(full))
    write_file("cut.csv", csv_of(cut))
    for (folder, options, written) in [
      ("all", "", cut),
      ("new", save_as_sent(gone, earliest), new),
    ] {
      result = run_command("write full.csv --out full-{folder} --report full.txt {options}")
      expect result == run_command("write cut.csv --out cut-{folder} --report cut.txt {options}")
      expect result.stderr == "" and saved("full.txt") == saved("cut.txt")
      expect saved_folder("full-{folder}") == model_folder(written, earliest)
    }

    paths = saved_folder("full-all").keys().map(name => "full-all/{name}").join(" ")
    result = run_command("audit full.csv {paths} --report full.txt")
    expect result == run_command("audit cut.csv {paths} --report cut.txt")
    expect result.stderr == "" and saved("full.txt") == saved("cut.txt")
  })
}
