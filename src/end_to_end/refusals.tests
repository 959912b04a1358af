// A bad packing list is refused, and the refusal gives no secret away.
import random
import server/scenarios { CommandResult, read_file, run_command, write_file }
import ../kits { Kit }
import ../main { with_example, with_kits }
import ../samples {
  Pick, active, csv_of, example_kits, example_list, kit, kits_of, mixed_kits, placebo,
}
import ./helpers { clean, files_on_disk, refusal, saved_folder, write_command }

test "a bad list or destination is refused, and nothing is written" with scenarios {
  with_kits(mixed_kits(), () => {
    write_file("twice.csv", csv_of([kit(1, active()), kit(1, placebo())]))
    expect run_command("write twice.csv --out out --report report.txt")
      == refusal("twice.csv: line 3: kit 1 is listed twice")
    write_file("empty.csv", csv_of([]))
    expect run_command("write empty.csv --out out --report report.txt")
      == refusal("empty.csv: there are no kits")
    expect run_command("write none.csv --out out --report report.txt")
      == refusal("none.csv: no such file or folder")
    expect run_command("write list.csv --out out --report ./list.csv")
      == refusal("the report would overwrite list.csv, so save it somewhere private")
    expect run_command("write list.csv --out out --report out/report.txt")
      == refusal("the report is private, so it can't go in the manifests' folder")
    expect run_command("write list.csv --out twice.csv --report report.txt")
      == refusal("twice.csv already exists, and --out has to be a new folder")
    expect read_file("report.txt") is none and read_file("out/S-1.man") is none
  })
}

test "a list is read in any layout, and a run that fails changes no file" with scenarios {
  var text = "expiry,note, kit ,lot,group,site,shipment\n"
  for at, each in example_kits() {
    (secret, to) = (each.assignment, each.shipment)
    if at == 12 { text += "\n" }
    text += "{secret.expiry},, {each.number} ,{secret.lot},{secret.group},{to.site},{to.name}\n"
  }

  with_kits([], () => {
    write_file("list.csv", text)
    expect run_command("{write_command} --expiry 2028-04-01")
      == refusal("--expiry is too late: the list's earliest is 2028-03-31")
    expect files_on_disk().keys() == ["list.csv"]
    expect run_command("{write_command} --expiry 2028-03-31")
      == CommandResult { stdout: "Wrote 2 manifests of 24 kits.\n{clean}" }

    before = files_on_disk()
    expect run_command(write_command)
      == refusal("out already exists, and --out has to be a new folder")
    unsaved = run_command("write list.csv --out again --report missing/report.txt")
    expect unsaved.exit_code == 3 and unsaved.stdout == "" and unsaved.stderr.contains("missing")
    expect files_on_disk() == before
  })
}

test "a list with no headings is refused without printing its first kit" with scenarios {
  with_kits([], () => {
    write_file("list.csv", "1001,placebo,PB-0417,2028-03-31,S-1,LEEDS\n")
    expect run_command(write_command)
      == refusal("list.csv: shipment: there's no column with this name, on line 1")
  })
}

type Mistake =
  | late_expiry
  | no_headings
  | wrong_heading(u8)
  | wrong_separator
  | repeated_kit
  | unclosed_quote
  | extra_cell

// The packing list with its columns in a drawn order, and with the mistake if that's in the list.
fn list_with(mistake: Mistake, all: [Kit], seed: u32) -> Text {
  var rng = random.new(seed), order: List<Int> = [0, 1, 2, 3, 4, 5]
  rng.shuffle(edit order)
  var rows = csv_of(all).lines().map(line => {
    cells = line.split(',').list()
    order.map(at => "{cells[at]}")
  })

  match mistake {
    :late_expiry => {}
    :no_headings | :wrong_separator => _ = rows.remove(0)
    :wrong_heading(at) => rows[0][Int(at) % 6] = "other"
    :repeated_kit => rows.push(rows[1])
    :unclosed_quote => rows[1][0] = "\"{rows[1][0]}"
    :extra_cell => rows[1].push("x")
  }

  rows.map(row => row.join(if mistake is :wrong_separator { ";" } else { "," })).join("\n")
}

test "a refusal says the same, whichever kits have which assignments" (
  first: Pick,
  rest: List<Pick>,
  mistake: Mistake,
  seed: u32,
) with scenarios {
  // Each kit takes the next one's assignment.
  all = kits_of([first] + rest)
  moved = List.filled_by(all.size, at => Kit {
    ..all[at],
    assignment: all[(at + 1) % all.size].assignment,
  })

  if all.all(each => "{each.assignment.expiry}" == "9999-12-31") { return }  // No date is too late.
  with_kits([], () => {
    write_file("list.csv", list_with(mistake, all, seed))
    before = run_command("{write_command} --expiry 9999-12-31")
    write_file("list.csv", list_with(mistake, moved, seed))
    expect before.exit_code == 2 and run_command("{write_command} --expiry 9999-12-31") == before
  })
}

// The example's list with a column of notes, which are given by line number.
fn example_with_notes(notes: [(Int, Text)]) -> Text {
  by_line = Map.of_pairs([(1, "note")] + notes)
  var text = ""
  for at, line in example_list.utf8_lossy().lines() {
    text.add("{line},{by_line.get(at + 1) else ""}\n")
  }

  text
}

test "ditto marks don't make the kits between them vanish" with scenarios {
  command = each(write_command, "audit list.csv old/a.man old/b.man --report report.txt")
  with_example(() => {
    write_file("list.csv", example_with_notes([(3, "fragile"), (4, `"`), (7, "cold"), (8, `"`)]))
    expect run_command(command)
      == refusal("list.csv: line 4: a cell runs past the end of its line. Is there a stray quote?")
    expect read_file("report.txt") is none and saved_folder("out").is_empty()
  })
}

test "a quoted note on one line may have commas and doubled quotes" with scenarios {
  with_example(() => {
    write_file("list.csv", example_with_notes([(3, `"fragile, keep cold"`), (4, `"5"" box"`)]))
    expect run_command(write_command)
      == CommandResult { stdout: "Wrote 2 manifests of 24 kits.\nNo clues were found.\n" }
  })
}
