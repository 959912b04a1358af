// These tests run the real main on a simulated machine. Those in end_to_end/ do so too, with a file
// for each rule, and start from the two scenes here.
import server/scenarios { CommandResult, run_command, write_file }
import ./end_to_end/helpers { old_101, old_102, saved, write_command }
import ./kits { Kit }
import ./samples { csv_of, example_list, mixed_kits }

// list.csv has these kits.
pub fn with_kits(all: [Kit], scene: fn()) {
  scenarios.run(main, autostart: false, files: [("list.csv", csv_of(all))], scene)
}

// list.csv is the example, and old/ has the old writer's manifests for it.
pub fn with_example(scene: fn()) {
  scenarios.run(main, autostart: false, () => {
    write_file("list.csv", example_list)
    write_file("old/a.man", old_101)
    write_file("old/b.man", old_102)
    scene()
  })
}

test "well-mixed kits get manifests and a clean report" with scenarios {
  with_kits(mixed_kits(), () => {
    expect run_command(write_command)
      == CommandResult { stdout: "Wrote 3 manifests of 60 kits.\nNo clues were found.\n" }
    expect saved("out/S-2.man").lines()[1] == "K 00001 00001021 L00000 20280331        "
    expect saved("report.txt").contains("Padding      CLUE         none found\n")
    expect saved("report.txt").contains("Remaining clues\n  None found.\n")
  })
}
