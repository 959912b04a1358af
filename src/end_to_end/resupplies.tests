// `write --sent` follows on from the manifests that have gone.
import file_details
import server/scenarios { main_host, read_file, run_command, write_file }
import ../kits { Assignment, Kit }
import ../legacy { Legacy }
import ../main { with_example, with_kits }
import ../samples {
  Choice, Parcels, Pick, active, blocked_kits, box_of, csv_of, date, example_kits, few_names, kit,
  kits_of, mixed_kits, placebo, scattered_kits,
}
import ./helpers {
  audit_folders, beside_manifests, files_on_disk, findings, make_link, old_101, refusal, resupplied,
  resupply_after, save_as_sent, saved, saved_folder, write_command, write_kits,
}
import ./models { model_folder }

// The example's kits, and one more box.
fn february() -> List<Kit> { example_kits() + box_of("A987 P994 P1031 A1040", "S-103") }

// The example's kits have been sent, and their manifests are in jan.
fn with_january(scene: fn()) {
  with_example(() => {
    expect run_command("write list.csv --out jan --report jan.txt").exit_code == 0
    write_file("jan/courier.txt", "Collected on Monday.\n")
    scene()
  })
}

// Each manifest's name in a folder, with the kit and the date on each of its rows.
fn rows_in(folder: Str) -> List<Text> {
  saved_folder(folder).map((name, text) => {
    rows = Legacy.read(text).rows.map(row => "{row.number} {row.expiry}")
    "{name}: {rows.join(", ")}"
  })
}

const several_dates = "the sent manifests have several dates, so choose one with --expiry"
const too_late = "the date to print is too late for a new kit, so give an earlier --expiry"

test "each resupply follows on from all that was sent before it" with scenarios {
  fresh_active = Assignment { ..active(), lot: "AX-3050", expiry: date("2029-09-30") }
  fresh_placebo = Assignment { ..placebo(), lot: "PB-0533", expiry: date("2029-06-30") }
  old_placebo = Assignment { ..placebo(), lot: "PB-0398", expiry: date("2028-03-30") }
  with_january(() => {
    january = saved_folder("jan")
    expect write_kits(february(), "--sent jan --out feb")
      == resupplied("2 manifests of 24 kits", "1 manifest of 4 kits")
    expect rows_in("feb")
      == ["S-103.man: 987 2028-03-31, 994 2028-03-31, 1031 2028-03-31, 1040 2028-03-31"]
    expect write_kits(february(), "--sent jan --sent feb --out again")
      == refusal("there are no new kits: every kit in the list has been sent")
    late = february() + box_of("A1083", "S-101")
    expect write_kits(late, "--sent jan --sent feb --out mar")
      == refusal("shipment S-101 has already been sent, so it can't take a new kit")

    march = february() + box_of("A1052", "S-104", "OSLO")
    expect write_kits(march, "--sent feb --sent jan --out mar")
      == resupplied("3 manifests of 28 kits", "1 manifest of 1 kit")
    expect rows_in("mar") == ["S-104.man: 1052 2028-03-31"]

    sent = "--sent jan --sent feb --sent mar"
    short = [kit(1083, active(), "S-106"), kit(1090, old_placebo, "S-106")]
    expect write_kits(march + short, "{sent} --out apr") == refusal(too_late)
    april = march + [
      kit(1000, fresh_placebo, "S-105", "OSLO"),
      kit(1061, fresh_active, "S-105", "OSLO"),
      kit(1075, fresh_placebo, "S-105", "OSLO"),
    ]

    expect write_kits(april, "{sent} --expiry 2029-07-01 --out apr") == refusal(too_late)
    expect write_kits(april, "{sent} --expiry 2029-03-31 --out apr")
      == resupplied("4 manifests of 29 kits", "1 manifest of 3 kits")
    expect rows_in("apr") == ["S-105.man: 1000 2029-03-31, 1061 2029-03-31, 1075 2029-03-31"]
    expect saved("report.txt")
      .contains("isn't the only date in the trial: sent rows say 2028-03-31.")
    expect saved("report.txt")
      .contains("first of the new kits to expire is lot PB-0533, on 2029-06-30")

    may = april + [kit(1083, fresh_active, "S-106"), kit(1090, fresh_placebo, "S-106")]
    expect write_kits(may, "{sent} --sent apr --out may") == refusal(several_dates)
    expect saved_folder("jan") == january
  })
}

test "a resupply that can't follow on is refused, and changes nothing" with scenarios {
  (options, message) = each(
    ("--sent none", "none: no such file or folder"),
    ("--sent jan --sent list.csv", "list.csv: it isn't a folder"),
    ("--sent jan --sent locked", "locked: access is denied"),
    ("--sent jan --sent notes", "notes has no manifest: no file's name there ends in .man"),
    ("--sent jan --sent cut", "cut/a.man: line 3: the manifest is cut short"),
    ("--sent jan --sent broken", "broken/a.man: no such file or folder"),
    ("--sent jan --sent jan", "kit 1001 is on the manifests twice"),
    ("--sent jan --sent old", "kit 1002 is on the manifests twice"),
    ("--sent jan --sent unknown", "kit 5 isn't in the packing list"),
    (
      "--sent jan --sent moved",
      "kit 987 was sent in S-1 to LEEDS, but is listed in S-103 to LEEDS",
    ),
    ("--sent old", several_dates),
  )
  with_january(() => {
    write_file("list.csv", csv_of(february()))
    for path in [
      "locked/a.man", "notes/a.MAN", "notes/a.man.bak", "notes/b.man/a.man", "broken/a",
    ] {
      write_file(path, old_101)
    }

    write_file("cut/a.man", old_101[..100])
    make_link("nowhere", "broken/a.man")
    write_file("unknown/a.man", Legacy.write(samples.shipment("S-1"), [kit(5, active())]))
    write_file("moved/a.man", Legacy.write(samples.shipment("S-1"), [kit(987, active())]))
    main_host().edit_disk(disk => {
      with Fs, Disk, FileInfo, FileControl = edit disk { file_details.chmod("locked", 0o300) }
    })

    before = files_on_disk()
    expect run_command("{write_command} {options}") == refusal(message)
    expect files_on_disk() == before
  })
}

test "a sent manifest may be a link, and neither it nor its folder takes the report"
    with scenarios {
  with_january(() => {
    write_file("list.csv", csv_of(february()))
    write_file("archive/first", saved("jan/S-101.man"))
    write_file("links/b.man", saved("jan/S-102.man"))
    make_link("../archive/first", "links/a.man")
    start = "write list.csv --sent links --out feb --report"
    expect run_command("{start} archive/first")
      == refusal("the report would overwrite the manifest archive/first")
    expect run_command("{start} links/report.txt") == refusal(beside_manifests)
    expect run_command("{start} report.txt")
      == resupplied("2 manifests of 24 kits", "1 manifest of 4 kits")
    expect saved("archive/first") == saved("jan/S-101.man")
  })
}

test "a sent manifest that's named .MAN, or is in a folder beneath, isn't seen" with scenarios {
  with_january(() => {
    write_file("sent/S-101.man", saved("jan/S-101.man"))
    write_file(each("sent/S-102.MAN", "sent/beneath/S-102.man"), saved("jan/S-102.man"))
    expect run_command("{write_command} --sent sent")
      == resupplied("1 manifest of 12 kits", "1 manifest of 12 kits")
  })
}

test "a resupply matches a model, before and after a swap" (
  picks: [Pick; 2],
  rest: List<Pick>,
  more_gone: Choice,
  i: u8,
  j: u8,
  sent_offset: Choice,
  chosen_offset: Choice?,
) with scenarios {
  // The first kit's shipment has gone, and the second's hasn't.
  first = Pick { ..picks[0], shipment: 0 }
  second = Pick { ..picks[1], number: (first.number + 1) % 100_000_000, shipment: 1 }
  all = kits_of([first, second] + rest)
  gone_names = ["S-0", "S-10", "2028-SPRING2"].first_items(1 + more_gone)
  (left, right) = (Int(i) % all.size, Int(j) % all.size)
  var swapped = copy all
  swapped[left].assignment = all[right].assignment
  swapped[right].assignment = all[left].assignment

  // Each date is a year early, a day early, just in time or a day late for the new kits.
  new = all.filter(each => not gone_names.has(each.shipment.name))
  earliest = new.map(each => each.assignment.expiry).sorted()[0]
  dates = [-365, -1, 0, 1].map(days => earliest.plus_days(days) else earliest)
  printed = dates[chosen_offset else sent_offset]
  option = if chosen_offset is none { "" } else { " --expiry {printed}" }
  with_kits(all, () => {
    write_file("swapped.csv", csv_of(swapped))
    sent = save_as_sent(all.filter(each => not new.has(each)), dates[sent_offset])
    before = (saved_folder("sent-0"), saved_folder("sent-1"))
    for (name, listed) in [("list", all), ("swapped", swapped)] {
      result = run_command("write {name}.csv {sent} --out {name} --report {name}.txt{option}")
      if listed.any(
        each => not gone_names.has(each.shipment.name) and each.assignment.expiry < printed
      ) {
        expect result == refusal(too_late)
        expect saved_folder(name).is_empty() and read_file("{name}.txt") is none
      } else {
        expect result.stderr == ""
        expect saved_folder(name) == model_folder(new, printed)
      }
    }

    expect (saved_folder("sent-0"), saved_folder("sent-1")) == before
  })
}

test "a clue among the old writer's sent manifests still counts" with scenarios {
  with_example(() => {
    expect write_kits(february(), "--sent old --expiry 2028-03-31 --out feb")
      == resupplied("2 manifests of 24 kits", "1 manifest of 4 kits", is_clean: false)
    expect saved_folder("feb").keys() == ["S-103.man"]
    expect saved("report.txt").contains("Padding      CLUE         CLUE\n")
    expect saved("report.txt").contains("28 kits: 14 active, 14 placebo\n")
  })
}

test "a site's kits are counted across runs" with scenarios {
  with_january(() => {
    first = example_kits() + box_of("P994", "S-103", "YORK")
    expect write_kits(first, "--sent jan --out feb").exit_code == 0
    expect write_kits(first + box_of("P1031", "S-104", "YORK"), "--sent jan --sent feb --out mar")
      == resupplied("3 manifests of 25 kits", "1 manifest of 1 kit", is_clean: false)
    expect saved("report.txt")
      .contains("together\n  Site\n    Site YORK has only placebo: 2 kits.\n")
  })
}

// Four well-mixed shipments, of kits 2001 to 2048.
fn first_supply() -> List<Kit> {
  box_of("APPPAPAAPPAP2001", "S-201", "LEEDS")
    + box_of("APAAPPPPAPAA2013", "S-202", "OSLO")
    + box_of("APAPPAAAAAPP2025", "S-203", "LEEDS")
    + box_of("PAPAAPAAPAPP2037", "S-204", "OSLO")
}

test "ten new kits are tested alone too, and nine aren't" with scenarios {
  (groups, is_clean, finding) = each(
    ("AAAAAPPPPP", false, " (10 kits: 5 active, 5 placebo)\n  Row\n    5 of the 5 kits up to"),
    ("APPAAPAPPA", true, " (10 kits: 5 active, 5 placebo)\n  None found.\n"),
    ("AAAAAPPPP", true, "\n  There were too few new kits for this test"),
  )
  with_kits([], () => {
    new = box_of("{groups}2049", "S-205")
    expect resupply_after(first_supply(), new)
      == resupplied("4 manifests of 48 kits", "1 manifest of {groups.size} kits", is_clean)
    expect saved("report.txt")
      .contains("together\n  None found.\n\nClues in the new manifests alone{finding}")
  })
}

test "ten new kits of one group aren't called clean, though each has its own box" with scenarios {
  with_kits([], () => {
    gone = mixed_kits().map(each => Kit { ..each, shipment: samples.listed("S-{each.number}") })
    new = gone.filter(each => each.assignment == placebo() and each.number % 2 == 0)[..10]
    expect resupply_after(gone.filter(each => not new.has(each)), new)
      == resupplied("50 manifests of 50 kits", "10 manifests of 10 kits", is_clean: false)
    expect saved("report.txt").contains("together\n  None found.\n")
    expect saved("report.txt").contains("alone (10 kits: 10 placebo)\n  Nothing could be tested")
  })
}

test "a clean test of the new kits alone doesn't excuse the sent ones" with scenarios {
  with_kits([], () => {
    new = box_of("APPAAPAPPA2049", "S-205")
    expect resupply_after(blocked_kits(), new)
      == resupplied("3 manifests of 60 kits", "1 manifest of 10 kits", is_clean: false)
    expect saved("report.txt").contains("alone (10 kits: 5 active, 5 placebo)\n  None found.\n")
  })
}

test "a group's own range is reported amid a resupply's new kits" with scenarios {
  with_kits([], () => {
    new = box_of("AAAAPPPPPPAAAA2049", "S-205")
    expect resupply_after(first_supply(), new)
      == resupplied("4 manifests of 48 kits", "1 manifest of 14 kits", is_clean: false)
    expect findings(saved("report.txt"), "Clues in the new manifests alone")
      .contains(`6 of the 6 kits from "00002053" to "00002058" are placebo`)
  })
}

test "a resupply finds what audits of all its manifests, and of the new ones, do" (
  gone: Parcels,
  new: Parcels,
) with scenarios {
  // The drawn boxes seldom have the 10 kits that are tested alone, so they're also tried repeated.
  copies = each(1, 10.ceil_div(new.sum(parcel => parcel.groups.size)))
  all = gone + List.filled(copies, new[..]).join([])
  boxes = scattered_kits(
    List.filled_by(all.size, at => all[at].sent_as("S-{at}", few_names[all[at].site]))
  )
  (sent_kits, new_kits) = (boxes[..gone.size].join([]), boxes[gone.size..].join([]))
  with_kits([], () => {
    result = resupply_after(sent_kits, new_kits)
    text = saved("report.txt")
    (together_code, together) = audit_folders(["first", "next"])
    (alone_code, alone) = audit_folders(["next"])
    expect findings(text, "Remaining clues") == together
    if new_kits.size >= 10 {
      expect findings(text, "Clues in the new manifests alone") == alone
      expect result.exit_code == max(together_code, alone_code)
    } else {
      expect findings(text, "Clues in the new manifests alone").contains("too few new kits")
      expect result.exit_code == together_code
    }

    // The old writer's part is what one run of the whole list would give.
    expect run_command("write list.csv --out whole --report whole.txt").stderr == ""
    expect findings(text, "What the old") == findings(saved("whole.txt"), "What the old")
  })
}
