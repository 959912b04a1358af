// What the tests in this folder share: what a command prints, the files that it leaves, and ways
// to run it.
import file_details
import system
import time { Date }
import server/scenarios { CommandResult, main_host, read_file, run_command, write_file }
import ../kits { Kit }
import ../manifest { Manifest }
import ../samples { csv_of, placebo }
import ./models { as_shown, model_folder }

pub const write_command = "write list.csv --out out --report report.txt"

pub const clean = "No clues were found.\n"

pub const warning =
  "The groups may still be told apart. Read the report before you send anything.\n"

pub const beside_manifests =
  "the report is private, so it can't go in a folder that has a .man file"

pub fn refusal(message: Str) -> CommandResult {
  CommandResult { exit_code: 2, stderr: "kit-manifest: {message}\n" }
}

pub fn resupplied(sent: Str, written: Str, is_clean: Bool = true) -> CommandResult {
  stdout = "Already sent: {sent}.\nWrote {written}.\n{if is_clean { clean } else { warning }}"
  CommandResult { exit_code: if is_clean { 0 } else { 1 }, stdout }
}

pub const old_101: [u8] = embed "../../examples/old/S-101.man"
pub const old_102: [u8] = embed "../../examples/old/S-102.man"

pub fn saved(path: Str) -> Text { read_file(path) else panic("{path} wasn't saved") }

pub fn files_on_disk() -> Map<Text, List<u8>> { main_host().edit_disk(disk => copy disk.files) }

// Every file in a folder, by name.
pub fn saved_folder(folder: Str) -> Map<Text, Text> {
  paths = main_host().edit_disk(disk => disk.files.keys())
  names = paths.filter_map(path => path.strip_prefix("{folder}/").map(name => "{name}"))
  Map.of(names, name => (name, saved("{folder}/{name}")))
}

pub fn make_link(target: Str, name: Str) {
  main_host().edit_disk(disk => {
    with Fs, Disk, FileInfo, FileControl = edit disk {
      file_details.make_symlink(system.any_path(target), system.any_path(name))
    }
  })
}

// The findings under a report's heading, which begins with `title`.
pub fn findings(report_text: Str, title: Str) -> Text {
  part = report_text.split_text("\n\n").first_where(each => each.starts_with(title))
  (part else panic("no such heading")).lines()[1..].join("\n")
}

pub fn one_group_lines(report_text: Str) -> List<Text> {
  report_text.lines().filter(line => line.contains(" has only ")).map(line => "{line}")
}

// Runs `write` on a list of these kits.
pub fn write_kits(all: [Kit], options: Str = "--out out") -> CommandResult {
  write_file("list.csv", csv_of(all))
  run_command("write list.csv {options} --report report.txt")
}

// Writes a resupply of `new`, after one run has sent `gone`.
pub fn resupply_after(gone: [Kit], new: [Kit]) -> CommandResult {
  expect write_kits(gone, "--out first").stderr == ""
  write_kits(gone + new, "--sent first --out next")
}

// Saves the manifests of `gone` in two folders, under names that aren't their shipments'. Returns
// the options that name those folders.
pub fn save_as_sent(gone: [Kit], printed: Date) -> Text {
  texts = model_folder(gone, printed).values()
  for at, text in texts { write_file("sent-{at % 2}/{at}.man", text) }
  if texts.size > 1 { "--sent sent-1 --sent sent-0" } else { "--sent sent-0" }
}

// Audits a manifest for each box, whose rows are in the box's own order.
pub fn audit_boxes(boxes: [List<Kit>]) -> CommandResult {
  var command = "audit list.csv --report report.txt"
  for at, box in boxes {
    numbers = box.map(each => each.number)
    planned = Manifest {
      shipment: box[0].shipment.shown(),
      kits: numbers,
      expiry: placebo().expiry,
    }

    write_file("sent/{at}.man", planned.text())
    command += " sent/{at}.man"
  }

  run_command(command)
}

pub fn audit_folders(names: [Str]) -> (Int, Text) {
  paths = names.flat_map(folder => saved_folder(folder).keys().map(name => "{folder}/{name}"))
  result = run_command("audit list.csv {paths.join(" ")} --report audit.txt")
  (result.exit_code, findings(saved("audit.txt"), "Clues"))
}

// Returns the exit code and the findings for these kits. Those have to be the same from `write`,
// from `audit` and, if there are several shipments, from a resupply after the first has gone.
pub fn outcome_for(all: [Kit]) -> (Int, Text) {
  result = write_kits(all)
  outcome = (result.exit_code, findings(saved("report.txt"), "Remaining clues"))
  expect saved_folder("out") == model_folder(all.map(each => as_shown(each)), placebo().expiry)
  boxes = all.group_by(each => each.shipment).values()
  ending = if result.exit_code == 0 { clean } else { warning }
  expect result.stdout == "Wrote {boxes.size.with_noun("manifest")} of {all.size} kits.\n{ending}"
  expect result.stderr == "" and audit_folders(["out"]) == outcome
  if boxes.size > 1 {
    write_file("sent/first.man", saved("out/{boxes[0][0].shipment.name}.man"))
    resupplied_code = run_command("write list.csv --sent sent --out next --report r.txt").exit_code
    expect (resupplied_code, findings(saved("r.txt"), "Remaining clues")) == outcome
  }

  outcome
}
