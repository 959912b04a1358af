// What `audit` finds in manifests that already exist, and which ones it refuses.
import server/scenarios { CommandResult, read_file, run_command, write_file }
import ../legacy { Legacy }
import ../main { with_example, with_kits }
import ../samples { active, csv_of, example_kits, kit, mixed_kits, placebo }
import ./helpers { old_101, old_102, refusal, saved, warning, write_command }

test "the example's old manifests are what the old writer writes" {
  written = example_kits()
    .group_by(each => each.shipment)
    .map((to, kits) => Legacy.write(to.shown(), kits).into_bytes())
  expect written == [copy old_101, copy old_102]
}

test "an audit finds the clues in old manifests, and none in their replacements" with scenarios {
  with_example(() => {
    expect run_command("audit list.csv old/a.man old/b.man --report old.txt")
      == CommandResult { exit_code: 1, stdout: warning }
    expect saved("old.txt").contains(`12 of the 12 kits with "cebo" are placebo`)
    expect run_command(write_command).exit_code == 0
    expect run_command("audit list.csv out/S-101.man out/S-102.man --report new.txt")
      == CommandResult { stdout: "No clues were found.\n" }
    expect saved("new.txt").contains("Clues\n  None found.\n")
  })
}

test "an audit finds an expiry that differs between two runs" with scenarios {
  with_kits(mixed_kits(), () => {
    for (name, assignment) in [("A", active()), ("P", placebo())] {
      sent = mixed_kits().filter(each => each.assignment == assignment)
      write_file("{name}.csv", csv_of(sent.map(each => kit(each.number, assignment))))
      expect run_command("write {name}.csv --out {name} --report report.txt").exit_code == 1
    }

    expect run_command("audit list.csv A/S-1.man P/S-1.man --report report.txt").exit_code == 1
    expect saved("report.txt").contains(`30 of the 30 kits with "2028-03-31" are placebo`)
  })
}

test "an audit refuses manifests that it can't match with the list" with scenarios {
  with_example(() => {
    write_file("old/cut.man", old_101[..100])
    write_file("other.csv", csv_of([kit(1, active())]))
    expect run_command("audit list.csv old/cut.man --report r")
      == refusal("old/cut.man: line 3: the manifest is cut short")
    expect run_command("audit list.csv old/a.man old/a.man --report r")
      == refusal("kit 1002 is on the manifests twice")
    expect run_command("audit other.csv old/a.man --report r")
      == refusal("kit 1002 isn't in the packing list")
    expect run_command("audit list.csv old/a.man old/b.man --report old/b.man")
      == refusal("the report would overwrite old/b.man, so save it somewhere private")
    expect run_command("audit list.csv old/a.man old/b.man --report list.csv")
      == refusal("the report would overwrite list.csv, so save it somewhere private")
    expect run_command("audit list.csv old/a.man old/none.man --report r")
      == refusal("old/none.man: no such file or folder")
    expect run_command("audit list.csv --report r").exit_code == 2
    expect read_file("r") is none
  })
}
