// The manifests appear all together, with their report, or not at all.
import server/scenarios { check_all_or_nothing, check_concurrent, read_file, run_command }
import ../main { with_kits }
import ../samples { active, box_of, kit, mixed_kits, placebo }
import ./helpers { refusal, save_as_sent, saved, saved_folder, write_command, write_kits }

test "no manifest appears if the report can't be saved" with scenarios {
  with_kits(mixed_kits(), () => {
    expect run_command("write list.csv --out out --report missing/report.txt").exit_code == 3
    expect read_file("out/S-1.man") is none
  })
}

test "no report appears if the folder can't be made" with scenarios {
  with_kits(mixed_kits(), () => {
    expect run_command("write list.csv --out missing/out --report report.txt").exit_code == 3
    expect read_file("report.txt") is none
  })
}

test "a second run for a folder leaves its manifests and their report alone" with scenarios {
  with_kits(mixed_kits(), () => {
    expect run_command(write_command).exit_code == 0
    (manifests, report_text) = (saved_folder("out"), saved("report.txt"))
    expect write_kits(box_of("AP1", "S-9"))
      == refusal("out already exists, and --out has to be a new folder")
    expect saved_folder("out") == manifests and saved("report.txt") == report_text
  })
}

test "whatever fails, there are all the manifests or none" with scenarios {
  with_kits([kit(1, active()), kit(2, placebo(), "S-2")], () => {
    check_all_or_nothing(write_command, ignored_files: ["report.txt"])
  })
}

test "of two runs for one folder, the manifests and the report are the same run's" with scenarios {
  with_kits([kit(1, active()), kit(2, placebo())], () => {
    check_concurrent(write_command, "{write_command} --expiry 2027-12-31", busy: ["busy"])
  })
}

test "whatever fails, manifests are never left without their report" with scenarios {
  with_kits([kit(1, active()), kit(2, placebo())], () => {
    simulate(() => { _ = run_command(write_command) })
    if read_file("out/S-1.man") is not none { expect saved("report.txt").contains("2 kits") }
  })
}

fn with_small_resupply(scene: fn(Text)) {
  gone = [kit(1, active()), kit(2, placebo())]
  with_kits(gone + [kit(3, active(), "S-2"), kit(4, placebo(), "S-3")], () => {
    scene("{write_command} {save_as_sent(gone, placebo().expiry)}")
  })
}

test "whatever fails, a resupply has all its manifests or none" with scenarios {
  with_small_resupply(command => check_all_or_nothing(command, ignored_files: ["report.txt"]))
}

test "of two resupplies for one folder, the manifests and the report are the same run's"
    with scenarios {
  with_small_resupply(command => {
    check_concurrent(command, "{command} --expiry 2027-12-31", busy: ["busy"])
  })
}
