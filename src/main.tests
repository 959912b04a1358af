// These tests run the real main on a simulated machine.
import server/scenarios {
  CommandResult, check_all_or_nothing, check_concurrent, read_file, run_command, write_file,
}
import ./kits { Kit }
import ./samples { Pick, active, blocked_kits, csv_of, kit, kits_of, mixed_kits, placebo }

const write_command = "write list.csv --out out --report report.txt"

fn with_kits(all: [Kit], scene: fn()) {
  scenarios.run(main, autostart: false, files: [("list.csv", csv_of(all))], scene)
}

fn saved(path: Str) -> Text { read_file(path) else panic("{path} wasn't saved") }

fn refusal(message: Str) -> CommandResult {
  CommandResult { exit_code: 2, stderr: "kit-manifest: {message}\n" }
}

test "well-mixed kits get manifests and a clean report" with scenarios {
  with_kits(mixed_kits(), () => {
    expect run_command(write_command)
      == CommandResult { stdout: "Wrote 3 manifests of 60 kits.\nNo clues were found.\n" }
    expect saved("out/S-2.man").lines()[1] == "K 00001 00001021 L00000 20280331        "
    expect saved("report.txt").contains("Padding      CLUE         none found\n")
    expect saved("report.txt").contains("Remaining clues\n  None found.\n")
  })
}

test "kits that are numbered by group get manifests too, and exit code 1" with scenarios {
  with_kits(blocked_kits(), () => {
    result = run_command(write_command)
    expect result.exit_code == 1 and result.stdout.contains("Read the report before you send")
    expect saved("out/S-3.man").lines().size == 22
    expect saved("report.txt").contains(`30 of the 30 kits from "00001031" on are placebo`)
  })
}

// Works out a manifest from the format's description, with none of the program's code.
fn model_manifest(all: [Kit], name: Str) -> Text {
  expiry = all.map(each => "{each.assignment.expiry}".replace("-", "")).sorted()[0]
  numbers = all.filter(each => each.shipment.name == name).map(each => each.number).sorted()
  var text = "H KITMAN1 {name.pad_end(12)} LEEDS".pad_end(40) + "\n"
  for at, number in numbers {
    text += "K {(at + 1).zero_pad(5)} {number.zero_pad(8)} L00000 {expiry}".pad_end(40) + "\n"
  }

  total = text.bytes.sum(byte => Int(byte))
  text + "T {numbers.size.zero_pad(5)} {total.zero_pad(10)}".pad_end(40) + "\n"
}

test "the saved files match a model, before and after a swap" (
  first: Pick,
  rest: List<Pick>,
  i: u8,
  j: u8,
) with scenarios {
  all = kits_of([first] + rest)
  (left, right) = (Int(i) % all.size, Int(j) % all.size)
  var swapped = copy all
  swapped[left].assignment = all[right].assignment
  swapped[right].assignment = all[left].assignment
  with_kits(all, () => {
    write_file("swapped.csv", csv_of(swapped))
    expect run_command(write_command).stderr == ""
    expect run_command("write swapped.csv --out swapped --report report.txt").stderr == ""
    for name in ["S-0", "S-1", "S-2", "S-3"] {
      is_sent = all.any(each => each.shipment.name == name)
      expected = if is_sent { some(model_manifest(all, name)) } else { none }
      expect read_file("out/{name}.man") == expected
      expect read_file("swapped/{name}.man") == expected
    }
  })
}

test "--expiry sets the date, unless a kit expires before it" with scenarios {
  with_kits([kit(1, active()), kit(2, placebo())], () => {
    expect run_command("{write_command} --expiry 2028-04-01")
      == refusal("--expiry is too late: kit 2 expires on 2028-03-31")
    expect read_file("report.txt") is none
    expect run_command("{write_command} --expiry 2027-12-31").exit_code == 0
    expect saved("out/S-1.man").count(" 20271231 ") == 2
  })
}

test "a bad list or destination is refused, and nothing is written" with scenarios {
  with_kits(mixed_kits(), () => {
    write_file("twice.csv", csv_of([kit(1, active()), kit(1, placebo())]))
    expect run_command("write twice.csv --out out --report report.txt")
      == refusal("twice.csv: line 3: kit 1 is listed twice")
    expect run_command("write none.csv --out out --report report.txt")
      == refusal("none.csv: no such file or folder")
    expect run_command("write list.csv --out out --report ./list.csv")
      == refusal("the report would overwrite list.csv")
    expect run_command("write list.csv --out out --report out/report.txt")
      == refusal("the report is private, so it can't go in the manifests' folder")
    expect run_command("write list.csv --out twice.csv --report report.txt")
      == refusal("twice.csv already exists, and --out has to be a new folder")
    expect read_file("report.txt") is none and read_file("out/S-1.man") is none
  })
}

test "no manifest appears if the report can't be saved" with scenarios {
  with_kits(mixed_kits(), () => {
    expect run_command("write list.csv --out out --report missing/report.txt").exit_code == 3
    expect read_file("out/S-1.man") is none
  })
}

test "whatever fails, there are all the manifests or none" with scenarios {
  with_kits([kit(1, active()), kit(2, placebo(), "S-2")], () => {
    check_all_or_nothing(write_command, ignored_files: ["report.txt"])
  })
}

test "of two runs for one folder, the manifests and the report are the same run's" with scenarios {
  with_kits([kit(1, active()), kit(2, placebo())], () => {
    check_concurrent(write_command, "{write_command} --expiry 2027-12-31", busy: ["busy"])
  })
}

test "whatever fails, manifests are never left without their report" with scenarios {
  with_kits([kit(1, active()), kit(2, placebo())], () => {
    simulate(() => { _ = run_command(write_command) })
    if read_file("out/S-1.man") is not none { expect saved("report.txt").contains("2 kits") }
  })
}
