// These tests run the real main on a simulated machine.
import file_details
import server/scenarios { CommandResult, main_host, read_file, run_command, write_file }
import ./end_to_end/helpers {
  audit_boxes, audit_folders, beside_manifests, clean, findings, make_link, old_101, old_102,
  one_group_lines, outcome_for, refusal, resupplied, resupply_after, save_as_sent, saved,
  saved_folder, warning, write_command, write_kits,
}
import ./end_to_end/models { as_shown, cut_by_hand, group_names, model_folder, model_lines_for }
import ./kits { Assignment, FullName, Kit, ListedShipment, Name }
import ./samples {
  Choice, DrawnBox, Parcel, Parcels, Pick, active, blocked_kits, box_of, csv_of, date, example_kits,
  example_list, few_names, kit, kits_of, mixed_kits, placebo, scatter, scattered_kits,
}

// list.csv has these kits.
pub fn with_kits(all: [Kit], scene: fn()) {
  scenarios.run(main, autostart: false, files: [("list.csv", csv_of(all))], scene)
}

// list.csv is the example, and old/ has the old writer's manifests for it.
pub fn with_example(scene: fn()) {
  scenarios.run(main, autostart: false, () => {
    write_file("list.csv", example_list)
    write_file("old/a.man", old_101)
    write_file("old/b.man", old_102)
    scene()
  })
}

test "well-mixed kits get manifests and a clean report" with scenarios {
  with_kits(mixed_kits(), () => {
    expect run_command(write_command)
      == CommandResult { stdout: "Wrote 3 manifests of 60 kits.\nNo clues were found.\n" }
    expect saved("out/S-2.man").lines()[1] == "K 00001 00001021 L00000 20280331        "
    expect saved("report.txt").contains("Padding      CLUE         none found\n")
    expect saved("report.txt").contains("Remaining clues\n  None found.\n")
  })
}

test "kits that are numbered by group get manifests too, and exit code 1" with scenarios {
  with_kits(blocked_kits(), () => {
    result = run_command(write_command)
    expect result.exit_code == 1 and result.stdout.contains("Read the report before you send")
    expect saved("out/S-3.man").lines().size == 22
    expect saved("report.txt")
      .contains(`30 of the 30 kits from "00001031" to "00001060" are placebo`)
  })
}

test "a shipment of nothing but placebo is reported, and so is its site" with scenarios {
  found = """
      Shipment
        Shipment S-103 has only placebo: 6 kits.
        Remedy: send a mix of the groups in each shipment.
      Site
        Site YORK has only placebo: 6 kits.
        Remedy: send a mix of the groups in each shipment.

    """
  with_example(() => {
    expect write_kits(example_kits() + box_of("P987 P994 P1000 P1031 P1040 P1052", "S-103", "YORK"))
      == CommandResult { exit_code: 1, stdout: "Wrote 3 manifests of 30 kits.\n{warning}" }
    text = saved("report.txt")
    expect text.contains("Shipment     possible     possible\nSite         possible     possible\n")
    expect text.contains("Remaining clues\n{found}\n")
    expect text.contains("What the old writer would have shown\n{found}")

    expect run_command("audit list.csv out/S-101.man out/S-102.man out/S-103.man --report a.txt")
      == CommandResult { exit_code: 1, stdout: warning }
    expect saved("a.txt").contains("Clues\n{found}\n")
    expect run_command("audit list.csv out/S-101.man out/S-102.man --report a.txt")
      == CommandResult { stdout: "No clues were found.\n" }
  })
}

test "two kits of one group are reported, though their site gets a mix" with scenarios {
  with_example(() => {
    respelled = Assignment { ..active(), group: "Active" }
    expect write_kits(example_kits() + [kit(994, active(), "S-103"), kit(1031, respelled, "S-103")])
      == CommandResult { exit_code: 1, stdout: "Wrote 3 manifests of 26 kits.\n{warning}" }
    expect saved("report.txt").contains("    Shipment S-103 has only active: 2 kits.\n")
    expect saved("report.txt").contains("Site         none found   none found\n")
  })
}

test "a site's shipments are counted together" with scenarios {
  york = box_of("P994", "S-103", "YORK") + box_of("P1031", "S-104", "YORK")
  with_example(() => {
    expect write_kits(example_kits() + york)
      == CommandResult { exit_code: 1, stdout: "Wrote 4 manifests of 26 kits.\n{warning}" }
    expect saved("report.txt").contains("    Site YORK has only placebo: 2 kits.\n")
    expect saved("report.txt").contains("Shipment     none found   none found\n")
  })
}

test "one kit of another group makes a mix, and a single kit isn't reported" with scenarios {
  (more, written) = each(
    (box_of("P987 P994 P1000 A1031 P1040 P1052", "S-103", "YORK"), "3 manifests of 30"),
    (box_of("P994", "S-103", "YORK") + box_of("A1031", "S-104", "YORK"), "4 manifests of 26"),
    (box_of("P994", "S-103", "YORK"), "3 manifests of 25"),
  )
  with_example(() => {
    expect write_kits(example_kits() + more)
      == CommandResult { stdout: "Wrote {written} kits.\nNo clues were found.\n" }
  })
}

// Works out the report's lines about shipments and sites of one group, with none of its code.
// Each box has the kits of one manifest.
fn model_lines(boxes: [List<Kit>]) -> List<Text> {
  sent = boxes.join([])
  if group_names(sent).size == 1 { return [] }
  model_lines_for("Shipment", boxes, to => to.name)
    + model_lines_for("Site", sent.group_by(each => each.shipment.site).values(), to => to.site)
}

test "write names each shipment and site of one group, in the report alone" (
  parcels: Parcels,
  sites: [Choice; 4],
) with scenarios {
  // A packing list gives a shipment one site.
  boxes =
    parcels.map(each => each.sent_as(few_names[each.shipment], few_names[sites[each.shipment]]))
  sent = scattered_kits(boxes).join([])
  expected = model_lines(sent.group_by(each => each.shipment.name).values())
  with_kits(sent, () => {
    result = run_command(write_command)
    text = saved("report.txt")
    expect one_group_lines(text) == expected + expected  // for the new writer, and for the old
    if expected.is_empty() { return }

    shipments = Set.of(sent.map(each => each.shipment.name))
    written = "Wrote {shipments.size.with_noun("manifest")} of {sent.size} kits.\n"
    expect result == CommandResult { exit_code: 1, stdout: written + warning }
    for line in expected {
      title = line.words().first() else panic("a line has words")
      verdicts = text.lines().first_where(row => row.starts_with(title)) else panic("no such row")
      expect verdicts.words().list()[1..].all(verdict => verdict is "possible" | "CLUE")
    }
  })
}

test "audit names each shipment and site of one group, by the manifests that it's given" (
  parcels: Parcels,
  unsent: Parcel,
) with scenarios {
  drawn = parcels + [unsent]
  all = scattered_kits(
    drawn.map(each => each.sent_as(few_names[each.shipment], few_names[each.site]))
  )
  given = all[..parcels.size]
  expected = model_lines(given)

  // The list puts every kit in one shipment, which no header agrees with.
  with_kits(all.join([]).map(each => kit(each.number, each.assignment)), () => {
    result = audit_boxes(given)
    expect one_group_lines(saved("report.txt")) == expected
    if not expected.is_empty() {
      expect result == CommandResult { exit_code: 1, stdout: warning }
    }
  })
}

// Audits the example's manifests with those of two more runs, which both used the name S-103. The
// audit's list calls February's shipment S-104.
fn audit_with_reused_name(january: [Kit], february: [Kit]) -> CommandResult {
  expect run_command(write_command).exit_code == 0
  for (folder, sent) in [("jan", january), ("feb", february)] {
    renamed = sent.map(each => kit(each.number, each.assignment, "S-103", each.shipment.site))
    expect write_kits(renamed, "--out {folder} --expiry 2028-03-31").stderr == ""
  }

  write_file("list.csv", csv_of(example_kits() + january + february))
  run_command(
    "audit list.csv out/S-101.man out/S-102.man jan/S-103.man feb/S-103.man --report audit.txt"
  )
}

test "a box of placebo is reported, though a box of active kits has its name" with scenarios {
  (january, february) = (box_of("P987 P1031 P1040", "S-103"), box_of("A994 A1000 A1052", "S-104"))
  with_example(() => {
    expect audit_with_reused_name(january, february)
      == CommandResult { exit_code: 1, stdout: warning }
    expect one_group_lines(saved("audit.txt")) == [
      "    Shipment S-103 has only active: 3 kits.",
      "    Shipment S-103 has only placebo: 3 kits.",
    ]
  })
}

test "manifests that share a name are clean if each is a mix, or has one kit" with scenarios {
  (january, february) = each(
    (box_of("P987 A1000 P1040", "S-103"), box_of("A994 P1031 A1052", "S-104")),
    (box_of("P994", "S-103"), box_of("P1031", "S-104", "OSLO")),
  )
  with_example(() => {
    expect audit_with_reused_name(january, february)
      == CommandResult { stdout: "No clues were found.\n" }
  })
}

// The example's kits, and one more box.
fn february() -> List<Kit> { example_kits() + box_of("A987 P994 P1031 A1040", "S-103") }

// The example's kits have been sent, and their manifests are in jan.
fn with_january(scene: fn()) {
  with_example(() => {
    expect run_command("write list.csv --out jan --report jan.txt").exit_code == 0
    write_file("jan/courier.txt", "Collected on Monday.\n")
    scene()
  })
}

// Each manifest's name in a folder, with the kit and the date on each of its rows.
fn rows_in(folder: Str) -> List<Text> {
  saved_folder(folder).map((name, text) => {
    rows = Legacy.read(text).rows.map(row => "{row.number} {row.expiry}")
    "{name}: {rows.join(", ")}"
  })
}

const several_dates = "the sent manifests have several dates, so choose one with --expiry"
const too_late = "the date to print is too late for a new kit, so give an earlier --expiry"

test "each resupply follows on from all that was sent before it" with scenarios {
  fresh_active = Assignment { ..active(), lot: "AX-3050", expiry: date("2029-09-30") }
  fresh_placebo = Assignment { ..placebo(), lot: "PB-0533", expiry: date("2029-06-30") }
  old_placebo = Assignment { ..placebo(), lot: "PB-0398", expiry: date("2028-03-30") }
  with_january(() => {
    january = saved_folder("jan")
    expect write_kits(february(), "--sent jan --out feb")
      == resupplied("2 manifests of 24 kits", "1 manifest of 4 kits")
    expect rows_in("feb")
      == ["S-103.man: 987 2028-03-31, 994 2028-03-31, 1031 2028-03-31, 1040 2028-03-31"]
    expect write_kits(february(), "--sent jan --sent feb --out again")
      == refusal("there are no new kits: every kit in the list has been sent")
    late = february() + box_of("A1083", "S-101")
    expect write_kits(late, "--sent jan --sent feb --out mar")
      == refusal("shipment S-101 has already been sent, so it can't take a new kit")

    march = february() + box_of("A1052", "S-104", "OSLO")
    expect write_kits(march, "--sent feb --sent jan --out mar")
      == resupplied("3 manifests of 28 kits", "1 manifest of 1 kit")
    expect rows_in("mar") == ["S-104.man: 1052 2028-03-31"]

    sent = "--sent jan --sent feb --sent mar"
    short = [kit(1083, active(), "S-106"), kit(1090, old_placebo, "S-106")]
    expect write_kits(march + short, "{sent} --out apr") == refusal(too_late)
    april = march + [
      kit(1000, fresh_placebo, "S-105", "OSLO"),
      kit(1061, fresh_active, "S-105", "OSLO"),
      kit(1075, fresh_placebo, "S-105", "OSLO"),
    ]

    expect write_kits(april, "{sent} --expiry 2029-07-01 --out apr") == refusal(too_late)
    expect write_kits(april, "{sent} --expiry 2029-03-31 --out apr")
      == resupplied("4 manifests of 29 kits", "1 manifest of 3 kits")
    expect rows_in("apr") == ["S-105.man: 1000 2029-03-31, 1061 2029-03-31, 1075 2029-03-31"]
    expect saved("report.txt")
      .contains("isn't the only date in the trial: sent rows say 2028-03-31.")

    may = april + [kit(1083, fresh_active, "S-106"), kit(1090, fresh_placebo, "S-106")]
    expect write_kits(may, "{sent} --sent apr --out may") == refusal(several_dates)
    expect saved_folder("jan") == january
  })
}

test "a resupply that can't follow on is refused, and changes nothing" with scenarios {
  (options, message) = each(
    ("--sent none", "none: no such file or folder"),
    ("--sent jan --sent list.csv", "list.csv: it isn't a folder"),
    ("--sent jan --sent locked", "locked: access is denied"),
    ("--sent jan --sent notes", "notes has no manifest: no file's name there ends in .man"),
    ("--sent jan --sent cut", "cut/a.man: line 3: the manifest is cut short"),
    ("--sent jan --sent broken", "broken/a.man: no such file or folder"),
    ("--sent jan --sent jan", "kit 1001 is on the manifests twice"),
    ("--sent jan --sent old", "kit 1002 is on the manifests twice"),
    ("--sent jan --sent unknown", "kit 5 isn't in the packing list"),
    (
      "--sent jan --sent moved",
      "kit 987 was sent in S-1 to LEEDS, but is listed in S-103 to LEEDS",
    ),
    ("--sent old", several_dates),
  )
  with_january(() => {
    write_file("list.csv", csv_of(february()))
    for path in [
      "locked/a.man", "notes/a.MAN", "notes/a.man.bak", "notes/b.man/a.man", "broken/a",
    ] {
      write_file(path, old_101)
    }

    write_file("cut/a.man", old_101[..100])
    make_link("nowhere", "broken/a.man")
    write_file("unknown/a.man", Legacy.write(samples.shipment("S-1"), [kit(5, active())]))
    write_file("moved/a.man", Legacy.write(samples.shipment("S-1"), [kit(987, active())]))
    main_host().edit_disk(disk => {
      with Fs, Disk, FileInfo, FileControl = edit disk { file_details.chmod("locked", 0o300) }
    })

    before = main_host().edit_disk(disk => copy disk.files)
    expect run_command("{write_command} {options}") == refusal(message)
    expect main_host().edit_disk(disk => copy disk.files) == before
  })
}

test "a clue among the old writer's sent manifests still counts" with scenarios {
  with_example(() => {
    expect write_kits(february(), "--sent old --expiry 2028-03-31 --out feb")
      == resupplied("2 manifests of 24 kits", "1 manifest of 4 kits", is_clean: false)
    expect saved_folder("feb").keys() == ["S-103.man"]
    expect saved("report.txt").contains("Padding      CLUE         CLUE\n")
    expect saved("report.txt").contains("28 kits: 14 active, 14 placebo\n")
  })
}

test "a site's kits are counted across runs" with scenarios {
  with_january(() => {
    first = example_kits() + box_of("P994", "S-103", "YORK")
    expect write_kits(first, "--sent jan --out feb").exit_code == 0
    expect write_kits(first + box_of("P1031", "S-104", "YORK"), "--sent jan --sent feb --out mar")
      == resupplied("3 manifests of 25 kits", "1 manifest of 1 kit", is_clean: false)
    expect saved("report.txt")
      .contains("together\n  Site\n    Site YORK has only placebo: 2 kits.\n")
  })
}

test "a sent manifest may be a link, and neither it nor its folder takes the report"
    with scenarios {
  with_january(() => {
    write_file("list.csv", csv_of(february()))
    write_file("archive/first", saved("jan/S-101.man"))
    write_file("links/b.man", saved("jan/S-102.man"))
    make_link("../archive/first", "links/a.man")
    start = "write list.csv --sent links --out feb --report"
    expect run_command("{start} archive/first")
      == refusal("the report would overwrite the manifest archive/first")
    expect run_command("{start} links/report.txt") == refusal(beside_manifests)
    expect run_command("{start} report.txt")
      == resupplied("2 manifests of 24 kits", "1 manifest of 4 kits")
    expect saved("archive/first") == saved("jan/S-101.man")
  })
}

// Four well-mixed shipments, of kits 2001 to 2048.
fn first_supply() -> List<Kit> {
  box_of("APPPAPAAPPAP2001", "S-201", "LEEDS")
    + box_of("APAAPPPPAPAA2013", "S-202", "OSLO")
    + box_of("APAPPAAAAAPP2025", "S-203", "LEEDS")
    + box_of("PAPAAPAAPAPP2037", "S-204", "OSLO")
}

test "ten new kits are tested alone too, and nine aren't" with scenarios {
  (groups, is_clean, finding) = each(
    ("AAAAAPPPPP", false, " (10 kits: 5 active, 5 placebo)\n  Row\n    5 of the 5 kits up to"),
    ("APPAAPAPPA", true, " (10 kits: 5 active, 5 placebo)\n  None found.\n"),
    ("AAAAAPPPP", true, "\n  There were too few new kits for this test"),
  )
  with_kits([], () => {
    new = box_of("{groups}2049", "S-205")
    expect resupply_after(first_supply(), new)
      == resupplied("4 manifests of 48 kits", "1 manifest of {groups.size} kits", is_clean)
    expect saved("report.txt")
      .contains("together\n  None found.\n\nClues in the new manifests alone{finding}")
  })
}

test "ten new kits of one group aren't called clean, though each has its own box" with scenarios {
  with_kits([], () => {
    gone = mixed_kits().map(each => Kit { ..each, shipment: samples.listed("S-{each.number}") })
    new = gone.filter(each => each.assignment == placebo() and each.number % 2 == 0)[..10]
    expect resupply_after(gone.filter(each => not new.has(each)), new)
      == resupplied("50 manifests of 50 kits", "10 manifests of 10 kits", is_clean: false)
    expect saved("report.txt").contains("together\n  None found.\n")
    expect saved("report.txt").contains("alone (10 kits: 10 placebo)\n  Nothing could be tested")
  })
}

test "a clean test of the new kits alone doesn't excuse the sent ones" with scenarios {
  with_kits([], () => {
    new = box_of("APPAAPAPPA2049", "S-205")
    expect resupply_after(blocked_kits(), new)
      == resupplied("3 manifests of 60 kits", "1 manifest of 10 kits", is_clean: false)
    expect saved("report.txt").contains("alone (10 kits: 5 active, 5 placebo)\n  None found.\n")
  })
}

test "a resupply matches a model, before and after a swap" (
  picks: [Pick; 2],
  rest: List<Pick>,
  more_gone: Choice,
  i: u8,
  j: u8,
  sent_offset: Choice,
  chosen_offset: Choice?,
) with scenarios {
  // The first kit's shipment has gone, and the second's hasn't.
  first = Pick { ..picks[0], shipment: 0 }
  second = Pick { ..picks[1], number: (first.number + 1) % 100_000_000, shipment: 1 }
  all = kits_of([first, second] + rest)
  gone_names = ["S-0", "S-10", "2028-SPRING2"].first_items(1 + more_gone)
  (left, right) = (Int(i) % all.size, Int(j) % all.size)
  var swapped = copy all
  swapped[left].assignment = all[right].assignment
  swapped[right].assignment = all[left].assignment

  // Each date is a year early, a day early, just in time or a day late for the new kits.
  new = all.filter(each => not gone_names.has(each.shipment.name))
  earliest = new.map(each => each.assignment.expiry).sorted()[0]
  dates = [-365, -1, 0, 1].map(days => earliest.plus_days(days) else earliest)
  printed = dates[chosen_offset else sent_offset]
  option = if chosen_offset is none { "" } else { " --expiry {printed}" }
  with_kits(all, () => {
    write_file("swapped.csv", csv_of(swapped))
    sent = save_as_sent(all.filter(each => not new.has(each)), dates[sent_offset])
    before = (saved_folder("sent-0"), saved_folder("sent-1"))
    for (name, listed) in [("list", all), ("swapped", swapped)] {
      result = run_command("write {name}.csv {sent} --out {name} --report {name}.txt{option}")
      if listed.any(
        each => not gone_names.has(each.shipment.name) and each.assignment.expiry < printed
      ) {
        expect result == refusal(too_late)
        expect saved_folder(name).is_empty() and read_file("{name}.txt") is none
      } else {
        expect result.stderr == ""
        expect saved_folder(name) == model_folder(new, printed)
      }
    }

    expect (saved_folder("sent-0"), saved_folder("sent-1")) == before
  })
}

test "a resupply finds what audits of all its manifests, and of the new ones, do" (
  gone: Parcels,
  new: Parcels,
) with scenarios {
  all = gone + new
  boxes = scattered_kits(
    List.filled_by(all.size, at => all[at].sent_as("S-{at}", few_names[all[at].site]))
  )
  (sent_kits, new_kits) = (boxes[..gone.size].join([]), boxes[gone.size..].join([]))
  with_kits([], () => {
    result = resupply_after(sent_kits, new_kits)
    text = saved("report.txt")
    (together_code, together) = audit_folders(["first", "next"])
    (alone_code, alone) = audit_folders(["next"])
    expect findings(text, "Remaining clues") == together
    if new_kits.size >= 10 {
      expect findings(text, "Clues in the new manifests alone") == alone
      expect result.exit_code == max(together_code, alone_code)
    } else {
      expect findings(text, "Clues in the new manifests alone").contains("too few new kits")
      expect result.exit_code == together_code
    }

    // The old writer's part is what one run of the whole list would give.
    expect run_command("write list.csv --out whole --report whole.txt").stderr == ""
    expect findings(text, "What the old") == findings(saved("whole.txt"), "What the old")
  })
}

// The example's kits, with long names.
fn long_example() -> List<Kit> {
  example_kits().map(each => if each.shipment.name == "S-101" {
    kit(each.number, each.assignment, "SHP-27-00101-AMBIENT", "LEEDS-GENERAL-INFIRMARY")
  } else {
    kit(each.number, each.assignment, "SHP-27-00102-AMBIENT", "OSLO-UNIVERSITY-HOSPITAL")
  })
}

// Those kits have been sent, and their manifests are in jan.
fn with_long_january(scene: fn()) {
  with_kits(long_example(), () => {
    expect run_command("write list.csv --out jan --report jan.txt")
      == CommandResult { stdout: "Wrote 2 manifests of 24 kits.\n{clean}" }
    scene()
  })
}

// Each manifest's name in a folder, with its first line.
fn headers_in(folder: Str) -> List<Text> {
  saved_folder(folder).map((name, text) => "{name}: {text.lines()[0].trim_end()}").sorted()
}

test "a manifest and its file have the first 12 characters of a long name" with scenarios {
  with_long_january(() => {
    expect headers_in("jan") == [
      "SHP-27-00101.man: H KITMAN1 SHP-27-00101 LEEDS-GENERA",
      "SHP-27-00102.man: H KITMAN1 SHP-27-00102 OSLO-UNIVERS",
    ]

    expect run_command("audit list.csv jan/SHP-27-00101.man jan/SHP-27-00102.man --report a.txt")
      == CommandResult { stdout: clean }
  })
}

test "the report gives long names as the manifests do" with scenarios {
  york = box_of("P994 P1031", "SHP-27-00105-AMBIENT", "YORK-DISTRICT-HOSPITAL")
  with_kits(long_example() + york, () => {
    expect run_command(write_command)
      == CommandResult { exit_code: 1, stdout: "Wrote 3 manifests of 26 kits.\n{warning}" }
    expect one_group_lines(findings(saved("report.txt"), "Remaining clues")) == [
      "    Shipment SHP-27-00105 has only placebo: 2 kits.",
      "    Site YORK-DISTRIC has only placebo: 2 kits.",
    ]
  })
}

test "both commands refuse a name that's too long, or goes wrong after 12 characters"
    with scenarios {
  command = each(write_command, "audit list.csv old/a.man --report report.txt")
  (start, column) = each(
    ("S-2,ROYAL-LIVERPOOL-UNIVERSITY-HOSPITAL-NORTH,2", "site"),
    ("SHP-27-00101-Ambient,LEEDS,3", "shipment"),
  )
  with_example(() => {
    write_file("list.csv", csv_of([kit(1, active())]) + "{start},placebo,PB-0417,2028-03-31")
    expect run_command(command)
      == refusal("list.csv: {column}: has to be 1 to 40 capitals, digits or hyphens, on line 3")
    expect read_file("report.txt") is none and saved_folder("out").is_empty()
  })
}

test "a resupply matches long names by their first 12 characters" with scenarios {
  all = long_example()
    + box_of("A987 P994 P1031 A1040", "SHP-27-00103-AMBIENT", "LEEDS-GENERAL-INFIRMARY")
  with_long_january(() => {
    write_file("list.csv", csv_of(all).replace("LEEDS-GENERAL", "YORK-DISTRICT"))
    expect run_command("{write_command} --sent jan") == refusal(
      "kit 1001 was sent in SHP-27-00101 to LEEDS-GENERA, "
        + "but is listed in SHP-27-00101-AMBIENT to YORK-DISTRICT-INFIRMARY"
    )

    names: List<FullName> = ["SHP-27-00101-AMBIENT", "SHP-27-00101-COLD"]
    for name in names {
      late = box_of("A987", name, "LEEDS-GENERAL-INFIRMARY")
      expect write_kits(long_example() + late, "--sent jan --out out")
        == refusal("shipment SHP-27-00101 has already been sent, so it can't take a new kit")
    }

    expect write_kits(all, "--sent jan --out out")
      == resupplied("2 manifests of 24 kits", "1 manifest of 4 kits")
    expect headers_in("out") == ["SHP-27-00103.man: H KITMAN1 SHP-27-00103 LEEDS-GENERA"]
  })
}

test "full names follow on from ones that were cut by hand, and may be cut at a hyphen"
    with scenarios {
  with_kits([], () => {
    by_hand = csv_of(long_example()).replace("-AMBIENT", "").replace("L-INFIRMARY", "")
    write_file("list.csv", by_hand.replace("ITY-HOSPITAL", ""))
    expect run_command("write list.csv --out first --report report.txt").exit_code == 0
    replacement = box_of("A1052", "SHP-27-0104-REPLACEMENT-FOR-DAMAGED-KITS", "OSLO-CLINIC-2")
    expect write_kits(long_example() + replacement, "--sent first --out out")
      == resupplied("2 manifests of 24 kits", "1 manifest of 1 kit")
    expect headers_in("out") == ["SHP-27-0104-.man: H KITMAN1 SHP-27-0104- OSLO-CLINIC-"]
  })
}

fn clash(first: Str, second: Str) -> CommandResult {
  refusal(
    "shipments {first} and {second} can't share the manifest {first[..12]}.man, "
      + "so their names have to differ in the first 12 characters"
  )
}

test "two shipments are never merged, nor one's manifest saved over the other's" with scenarios {
  second: FullName = each("SHP-27-00103-COLD", "SHP-27-00103", "SHP-27-00103-AMBIENT-2")
  all = long_example()
    + box_of("A987", "SHP-27-00103-AMBIENT")
    + box_of("P1031", "S-104")
    + box_of("P994", second, each("LEEDS", "OSLO"))
  options = each("", " --sent jan", " --sent jan --expiry 2030-01-01")
  with_long_january(() => {
    expect write_kits(all, "--out out{options}") == clash("SHP-27-00103-AMBIENT", second)
    expect read_file("report.txt") is none and saved_folder("out").is_empty()
  })
}

test "shipments that were sent under one name can be audited, and followed on from" with scenarios {
  cold = box_of("A987 P994", "SHP-27-00101-COLD", each("LEEDS-GENERAL-INFIRMARY", "YORK"))
  with_long_january(() => {
    expect write_kits(cold, "--out cold").exit_code == 0
    write_file("list.csv", csv_of(long_example() + cold + box_of("A1052", "S-104", "OSLO")))
    expect run_command("audit list.csv jan/SHP-27-00101.man cold/SHP-27-00101.man --report a.txt")
      == CommandResult { stdout: clean }
    expect run_command("{write_command} --sent jan --sent cold")
      == resupplied("3 manifests of 26 kits", "1 manifest of 1 kit")
  })
}

// Manifests show all three of these as ROYAL-INFIRM.
const hull: FullName = "ROYAL-INFIRMARY-HULL"
const perth: FullName = "ROYAL-INFIRMARY-PERTH"
const royal: FullName = "ROYAL-INFIRM"

test "a site of one group isn't hidden by another that's shown alike" with scenarios {
  other = each(perth, royal)
  gone = example_kits() + box_of("P987", "S-987", hull) + box_of("A994", "S-994", other)
  all = gone + box_of("P1031", "S-1031", hull)
  found = "  Site\n    Site ROYAL-INFIRMARY-HULL has only placebo: 2 kits.\n"
    + "    Remedy: send a mix of the groups in each shipment."
  with_example(() => {
    expect write_kits(all, "--out whole")
      == CommandResult { exit_code: 1, stdout: "Wrote 5 manifests of 27 kits.\n{warning}" }
    expect findings(saved("report.txt"), "Remaining clues") == found
    expect audit_folders(["whole"]) == (1, found)

    // An audit still counts only the kits that it's given.
    expect write_kits(gone, "--out first").exit_code == 0
    expect write_kits(all, "--sent first --out next")
      == resupplied("4 manifests of 26 kits", "1 manifest of 1 kit", is_clean: false)
    expect findings(saved("report.txt"), "Remaining clues") == found
    expect audit_folders(["first"]) == (0, "  None found.")
  })
}

test "sites that are shown alike are clean if each gets a mix" with scenarios {
  more = box_of("P987", "S-987", hull)
    + box_of("A994", "S-994", perth)
    + box_of("A1031", "S-1031", hull)
    + box_of("P1040", "S-1040", perth)
  with_example(() => {
    expect write_kits(example_kits() + more)
      == CommandResult { stdout: "Wrote 6 manifests of 28 kits.\n{clean}" }
  })
}

test "a site is counted across runs, though its name was cut by hand in the first" with scenarios {
  gone = example_kits() + box_of("P994", "S-994", royal)
  with_example(() => {
    expect write_kits(gone, "--out first").exit_code == 0
    expect write_kits(gone + box_of("P1031", "S-1031", hull), "--sent first --out next")
      == resupplied("3 manifests of 25 kits", "1 manifest of 1 kit", is_clean: false)
    expect one_group_lines(findings(saved("report.txt"), "Remaining clues"))
      == ["    Site ROYAL-INFIRM has only placebo: 2 kits."]
  })
}

// Works out the lines about sites of one group, with none of the program's code.
fn model_site_lines(sent: [Kit], listed: [Kit]) -> List<Text> {
  if group_names(sent).size == 1 { return [] }
  var loads = List<List<Kit>>()
  for name, together in sent.group_by(each => cut_by_hand(each.shipment.site)) {
    apart = together.group_by(each => each.shipment.site).values()
    alike = Set.of(listed.map(each => each.shipment.site).filter(site => cut_by_hand(site) == name))
    if alike.size > 1 { loads += apart }
    if alike.size == 1 or apart.size > 1 { loads.push(together.map(each => as_shown(each))) }
  }

  model_lines_for("Site", loads, to => to.site)
}

fn royals_cut(text: Str) -> Text { text.replace("ARY-HULL", "").replace("ARY-PERTH", "") }

test "sites that are shown alike are counted together and apart" (parcels: Parcels, unsent: Parcel)
    with scenarios {
  sites: List<FullName> = [perth, royal, "YORK", hull]
  all = parcels + [unsent]
  boxes =
    scattered_kits(List.filled_by(all.size, at => all[at].sent_as("S-{at}", sites[all[at].site])))
  sent = boxes[..parcels.size].join([])
  expected = model_site_lines(sent, sent)
  with_kits(sent, () => {
    result = run_command(write_command)
    written = findings(saved("report.txt"), "Remaining clues")
    expect one_group_lines(written).filter(line => line.starts_with("    Site")) == expected
    if not expected.is_empty() { expect result.exit_code == 1 }

    // A kit that's only in the list makes no difference, except that a site may need its full name.
    write_file("list.csv", csv_of(boxes.join([])))
    (exit_code, audited) = audit_folders(["out"])
    expect (exit_code, royals_cut(audited)) == (result.exit_code, royals_cut(written))
    expect one_group_lines(audited).filter(line => line.starts_with("    Site"))
      == model_site_lines(sent, boxes.join([]))
  })
}

test "any names get the manifests and reports that cutting them by hand does" (
  first: Pick,
  rest: List<Pick>,
  drawn: [ListedShipment; 4],
) with scenarios {
  // Each name begins with its own digit, so no two are shown alike. Two shipments share a site.
  to = List.filled_by(4, at => ListedShipment {
    name: "{at}{drawn[at].name[1..]}",
    site: "{at % 3}{drawn[at % 3].site[1..]}",
  })

  // The first shipment goes ahead of the rest, and there's always a kit for each run.
  picks = [
    Pick { ..first, shipment: 0 },
    Pick { ..first, number: (first.number + 1) % 100_000_000, shipment: 1 },
  ] + rest
  shipments = Map.of(picks.reversed(), pick => (pick.number, to[pick.shipment]))
  full = kits_of(picks).map(each => Kit { ..each, shipment: shipments[each.number] })
  cut = full.map(each => Kit {
    ..each,
    shipment: ListedShipment {
      name: cut_by_hand(each.shipment.name),
      site: cut_by_hand(each.shipment.site),
    },
  })

  earliest = cut.map(each => each.assignment.expiry).sorted()[0]
  (gone, new) = (
    cut.filter(each => each.shipment == cut[0].shipment),
    cut.filter(each => each.shipment != cut[0].shipment),
  )
  with_kits([], () => {
    write_file("full.csv", csv_of(full))
    write_file("cut.csv", csv_of(cut))
    for (folder, options, written) in [
      ("all", "", cut),
      ("new", save_as_sent(gone, earliest), new),
    ] {
      result = run_command("write full.csv --out full-{folder} --report full.txt {options}")
      expect result == run_command("write cut.csv --out cut-{folder} --report cut.txt {options}")
      expect result.stderr == "" and saved("full.txt") == saved("cut.txt")
      expect saved_folder("full-{folder}") == model_folder(written, earliest)
    }

    paths = saved_folder("full-all").keys().map(name => "full-all/{name}").join(" ")
    result = run_command("audit full.csv {paths} --report full.txt")
    expect result == run_command("audit cut.csv {paths} --report cut.txt")
    expect result.stderr == "" and saved("full.txt") == saved("cut.txt")
  })
}

test "a sent manifest may have the kits of two shipments that were cut to one name" with scenarios {
  with_long_january(() => {
    listed = csv_of(long_example() + box_of("A1052", "S-104", "OSLO"))
    line = "LEEDS-GENERAL-INFIRMARY,1001"
    expect listed.contains("AMBIENT,{line}")
    write_file("list.csv", listed.replace("AMBIENT,{line}", "COLD,{line}"))
    expect run_command("{write_command} --sent jan")
      == resupplied("2 manifests of 24 kits", "1 manifest of 1 kit")
  })
}

test "a group's own range is reported amid the kit numbers" with scenarios {
  with_kits([], () => {
    (exit_code, found) = outcome_for(box_of("AAAAAAPPPPPPAAAAAA1001", "S-1"))
    expect exit_code == 1
    expect found.contains(`6 of the 6 kits from "00001007" to "00001012" are placebo, against 0 of`)
    expect saved("report.txt").contains("Kit number   possible     possible\n")
  })
}

test "a long stretch of placebo is a CLUE among mixed kits" with scenarios {
  groups = "PPAPPPPPPAAPAAPAPAAPPAPPPAPPPAAAPAPPAPAAAAAPAAPPAPPAPAPPAPPAPAAAAPPAAAAAAPPAAPPP"
    + "PPAPAPPAAAPAAPAPPAAAAAAAAAAPAPAAAAAAPAAAPAPAAAPPPAAPAAPAPPPAAAAAPPAPAAPPPPPPAAPA"
    + "PAPAAPPPPAPPPAAAPAAAPPPPPPPPPPPPPPPPPPPPPPPPPPPPPPPPPPPPPPPPAAPPPAPPAAPAPAPPAAPP"
    + "PPAPAAAAPPPAAAAAAAAPPAAPPAAPPAPAPAAPAAAAPPPAPPPPAAPPAAAPPPPAPAAPAAPPPAPAPAAPAAPP"
    + "PPPAAPPPPAPAPPAPPAAPAAAAAAPAAPPPPAPAPAPAPAPAAAPAAPPPAAAAAAPPPAAPAPPPPPPAAAPPPAAP"
  with_kits([], () => {
    (exit_code, found) = outcome_for(box_of("{groups}1001", "S-1"))
    expect exit_code == 1
    expect found.contains(`40 of the 40 kits from "00001181" to "00001220" are placebo`)
    expect saved("report.txt").contains("Kit number   CLUE         CLUE\n")
  })
}

test "a group's own range is reported amid a resupply's new kits" with scenarios {
  with_kits([], () => {
    new = box_of("AAAAPPPPPPAAAA2049", "S-205")
    expect resupply_after(first_supply(), new)
      == resupplied("4 manifests of 48 kits", "1 manifest of 14 kits", is_clean: false)
    expect findings(saved("report.txt"), "Clues in the new manifests alone")
      .contains(`6 of the 6 kits from "00002053" to "00002058" are placebo`)
  })
}

test "shipments that are numbered by group are a CLUE" with scenarios {
  all = List.filled_by(24, at => {
    n = at + 1
    kit(scatter(n * n), if n <= 12 { placebo() } else { active() }, "S-{n}")
  })

  with_kits([], () => {
    (exit_code, found) = outcome_for(all)
    expect exit_code == 1
    expect found.contains("12 of the 12 kits whose shipment's number is from 1 to 12 are placebo")
    expect saved("report.txt").contains("Shipment     CLUE         CLUE\n")
  })
}

test "even shipments that get more placebo than odd ones are a CLUE" with scenarios {
  boxes = [
    "P1187 A7802 A6158 A1328",
    "P7168 P3183 A1984 P6446",
    "A8639 P6782 A6776 A5569",
    "P9020 P1363 P1992 A1348",
    "A7048 P5114 A8476 A5892",
    "P6243 P3906 P6963 A4035",
    "P6122 A5327 A5921 A7179",
    "P2718 P1441 P3153 A6079",
    "A9192 A4646 P5413 A4910",
    "A6370 P4070 P8130 P2589",
    "A2668 A6275 A6468 P4677",
    "P8183 P3773 P2309 A6516",
    "A4572 A8390 P5433 A4686",
    "P2981 P1555 A9677 P4126",
    "A6163 A4007 P5564 A6572",
    "P2401 A6657 P3124 P7902",
    "A5783 A9493 P5442 A8613",
    "P6674 P7830 A5757 P7877",
    "A7709 A1582 P7770 A3555",
    "P4269 P1076 A8820 P9358",
    "A8116 P4638 A1529 A8482",
    "P9503 A5735 P9910 P6588",
    "A4726 A2115 A5702 P2966",
    "P5006 A1738 P1575 P9393",
    "A4251 A8043 A1808 P1215",
    "P8881 A2979 P3815 P9244",
    "A5913 A4916 P1325 A9601",
    "P9798 P7778 P1872 A2861",
    "A6592 A3054 P5136 A9863",
    "P8818 A2005 P6764 P4617",
    "A4233 A3002 P9759 A2953",
    "P3806 P4923 A5485 P3105",
    "A1122 P8987 A7558 A1818",
    "P5446 A5067 P5400 P9638",
    "A9514 A7930 P1835 A8747",
    "P6293 P1029 P1898 A3078",
    "P1756 A3041 A1816 A2120",
    "P8910 P1540 P2411 A9444",
    "A9226 P9028 A6175 A3572",
    "P6154 P2175 A6755 P7320",
  ]

  all = List.filled_by(40, at => box_of(boxes[at], "S-{101 + at}")).join([])
  with_kits([], () => {
    (exit_code, found) = outcome_for(all)
    expect exit_code == 1
    expect found.contains(
      "60 of the 80 kits whose shipment's number leaves 0 when divided by 2 are placebo"
    )
    expect saved("report.txt").contains("Shipment     CLUE         CLUE\n")
  })
}

// The example's kits, and a box for YORK whose kits go active, placebo, active and so on.
fn example_with_turns(count: Size) -> List<Kit> {
  example_kits() + box_of("AP".repeat(count)[..count] + "1025", "S-103", "YORK")
}

test "a box of 16 kits that take turns is reported, and one of 15 isn't" with scenarios {
  found = "  Row\n    Shipment S-103 has active and placebo in turns: 16 kits.\n"
    + "    Remedy: list the kits by number, and number them at random."
  (count, outcome, verdict) =
    each((16, (1, found), "possible"), (15, (0, "  None found."), "none found"))
  with_kits([], () => {
    expect outcome_for(example_with_turns(count)) == outcome
    expect saved("report.txt").contains("Row          CLUE         {verdict}\n")
  })
}

// A box to generate. Its rows take turns between two groups, which may be the same, except that
// `stray` puts one row in any group.
data Turns { shipment: Choice, groups: [Choice; 2], rows: TurnRows, stray: (u8, Choice)? }
type TurnRows = Int where 14 <= it <= 19
type AllTurns = List<Turns> where 1 <= it.size <= 5

fn Turns.row_groups(self) -> List<Choice> {
  var groups: List<Choice> = List.filled_by(@rows, at => @groups[at % 2])
  if @stray is some((at, group)) { groups[Int(at) % @rows] = group }
  groups
}

// Works out the lines about boxes in turns, with none of the program's code.
fn model_turn_lines(boxes: [List<Kit>]) -> List<Text> {
  boxes
    .filter(box => box.size >= 16 and group_names(box).size == 2)
    .filter(box => List.filled_by(box.size - 1, at => group_names(box[at..at + 2]).size).min() == 2)
    .map(box => (box[0].shipment.name, group_names(box).sorted(), box.size))
    .sorted()
    .map(((name, groups, kits)) => {
      "    Shipment {name} has {groups.join(" and ")} in turns: {kits} kits."
    })
}

test "just the boxes of 16 or more kits in strict turns are named, after Row's findings" (
  drawn: AllTurns,
) with scenarios {
  names: List<Name> = ["S-2", "S-10", "B", "A"]
  boxes = scattered_kits(drawn.map(turns => DrawnBox {
    name: names[turns.shipment],
    groups: turns.row_groups(),
  }))

  expected = model_turn_lines(boxes)
  with_kits(boxes.join([]), () => {
    exit_code = audit_boxes(boxes).exit_code
    found = findings(saved("report.txt"), "Clues")
    expect found.lines().filter(line => line.contains(" in turns")).map(line => "{line}")
      == expected
    if expected.is_empty() { return }
    expect exit_code == 1 and found.contains("{expected.join("\n")}\n    Remedy: list the kits by")
  })
}

test "sites that begin alike are a CLUE if one gets mostly placebo, as with short names"
    with scenarios {
  boxes = [
    "PERTH A2134 P4106 A4561 A5164",
    "PERTH P4565 A5377 A5847 A7769",
    "PERTH P3352 A4912 A6276 A8906",
    "HULL P2989 P3017 P8604 A9686",
    "PERTH A1737 A3780 A5178 P6135",
    "PERTH A1378 A5392 A6033 P8855",
    "HULL P1594 P2454 P9377 A9667",
    "PERTH P2407 A2490 A4002 A7935",
    "HULL P1460 A5295 P6334 P7131",
    "HULL P2885 P5661 A5905 P8895",
    "HULL P3945 P5095 A7450 P8440",
    "PERTH A4806 A6158 A9447 P9815",
    "PERTH A1112 A1481 P6430 A6485",
    "HULL P3631 P4854 P7763 A7803",
    "HULL P3232 A3401 P4263 P5380",
    "HULL A2001 P2636 P2748 P4904",
    "PERTH P2277 A7220 A8147 A8960",
    "PERTH P1602 A3252 A4066 A5237",
    "PERTH A3822 A4287 P6905 A7270",
    "PERTH A2952 P5501 A6223 A9918",
    "HULL P1384 A1417 P2987 P6594",
    "PERTH A1591 P6515 A6843 A8411",
    "PERTH A1751 A4761 P4846 A8657",
    "PERTH P3054 A4442 A7404 A9027",
    "PERTH A2587 A5111 A9642 P9645",
    "HULL P2570 P3446 P3663 A9158",
    "HULL P1080 P2689 A3351 P8758",
    "PERTH A2517 A2932 A5328 P5780",
    "HULL P2364 P7149 P7852 A9197",
    "HULL A4049 P8258 P8921 P9474",
    "HULL A3135 P4677 P7961 P7977",
    "HULL P2267 P3956 A4966 P6312",
    "HULL P5143 A6739 P7020 P7498",
    "HULL P3558 A7570 P8925 P9472",
    "PERTH A4371 A7855 P8668 A8857",
    "HULL P1726 P4866 P7368 A9637",
    "PERTH A1454 A2185 P7557 A8885",
    "PERTH A2249 A2843 A8087 P8183",
    "HULL P2504 P2626 A3935 P7156",
    "HULL P2779 P6216 P7167 A9715",
  ]

  start = each("ROYAL-INFIRMARY-", "RI-")
  all = List.filled_by(40, at => {
    (site, some(box)) = boxes[at].cut(' ') else panic("a box has kits")
    box_of(box, "S-{101 + at}", "{start}{site}")
  })

  with_kits([], () => {
    expect outcome_for(all.join([]))
      == (
        1,
        """
            Site
              60 of the 80 kits with "{start}PERTH" are active, against 20 of the other 80.
              60 of the 80 kits with "{start}HULL" are placebo, against 20 of the other 80.
              Remedy: send a mix of the groups in each shipment.
          """,
      )
    expect saved("report.txt").contains("Site         CLUE         CLUE\n")
  })
}

test "two boxes that each have 88 active and 88 placebo are clean" with scenarios {
  leeds = "APAPAAPAAPPAAPPAPAAAAPAPAPAAAPPAAPAAAPAAPPAAAPPPPPAPAPAPAPPA"
    + "PAAAAPAAAPAPPPPPPAAAPAPPAAAPAAPPAPAAPAAPPPAPPPAPPAAPPAPPPPAA"
    + "PPAAAAPAPPAPPAAAPPPAPAAPAPPPPPAAAAPAAAPPPPPAPAPPPAPAAPAP"
  oslo = "APPPAAPPPAPAPPAAPAAPPAPPAPPPPAPPPAAPAAPAAAPAAAAAAAAPPAAPAAAP"
    + "APPAAPAAPPAPPAPPAPPAPAPAPAAPPPPPAAAPAPAPPPAAPPPAAAAAAAPPPAPP"
    + "AAAPPPAPPPAPPAPPAPPPPAAPAPAAAPAAPPAPAAAPAAAAPPAPPAAAAPPP"
  all = box_of("{leeds}1001", "S-1", "LEEDS") + box_of("{oslo}2001", "S-2", "OSLO")
  with_kits([], () => { expect outcome_for(all) == (0, "  None found.") })
}
