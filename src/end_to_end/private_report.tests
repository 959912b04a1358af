// The report never lands on or beside a manifest.
import file_details
import server/scenarios { CommandResult, main_host, read_file, run_command, write_file }
import ../legacy { Legacy }
import ../main { with_example }
import ./helpers {
  beside_manifests, files_on_disk, make_link, old_101, old_102, refusal, saved, saved_folder,
  write_command,
}

test "a report doesn't replace a manifest that the run wasn't given" with scenarios {
  // The audit is what a shell makes of `--report old/*.man`, when the report's name is left out.
  (start, end) = each(("audit list.csv", " old/b.man"), ("write list.csv --out out", ""))
  (path, message) = each(
    ("old/a.man", beside_manifests),
    ("renamed.txt", "the report would overwrite the manifest renamed.txt"),
  )
  with_example(() => {
    write_file("renamed.txt", old_101)
    expect run_command("{start} --report {path}{end}") == refusal(message)
    expect saved(path) == old_101 and saved_folder("out").is_empty()
  })
}

// A command to generate. `report` picks any file that's there by then, or a new one.
data Step { is_audit: Bool, report: u8, is_through_link: Bool }
type Steps = List<Step> where 1 <= it.size <= 4

// Every file that the old reader accepts, by path.
fn manifests_on_disk() -> Map<Text, Text> {
  var found = Map<Text, Text>()
  for path in main_host().edit_disk(disk => disk.files.keys()) {
    _ = Legacy.read(saved(path)) catch _ { continue }
    found[path] = saved(path)
  }

  found
}

test "no run changes a manifest that's there, and any other report is saved" (steps: Steps)
    with scenarios {
  with_example(() => {
    write_file("renamed.txt", old_102)
    write_file("empty.txt", "")
    for at, step in steps {
      before = manifests_on_disk()
      paths = main_host().edit_disk(disk => disk.files.keys()).sorted() + ["{at}.txt"]
      target = paths[Int(step.report) % paths.size]
      link = "link-{at}"
      if step.is_through_link { make_link(target, link) }
      start = if step.is_audit {
        "audit list.csv old/a.man"
      } else {
        "write list.csv --out out-{at}"
      }

      result = run_command("{start} --report {if step.is_through_link { link } else { target }}")

      for path, text in before { expect saved(path) == text }
      if before.has(target) or target == "list.csv" {
        expect result.exit_code == 2 and manifests_on_disk() == before
      } else {
        expect result.stderr == "" and saved(target).starts_with("PRIVATE")
      }
    }
  })
}

test "a report isn't saved among the manifests of an earlier run" with scenarios {
  command = each(
    "audit list.csv out/S-101.man out/S-102.man --report out/audit.txt",
    "write list.csv --out again --report out/../out/report.txt",
  )
  with_example(() => {
    expect run_command(write_command).exit_code == 0
    before = saved_folder("out")
    expect run_command(command) == refusal(beside_manifests)
    expect saved_folder("out") == before and saved_folder("again").is_empty()

    // The folder above them is still a good place.
    expect run_command("write list.csv --out again --report report.txt")
      == CommandResult { stdout: "Wrote 2 manifests of 24 kits.\nNo clues were found.\n" }
  })
}

// Something that a folder may hold, and whether it keeps a report out of that folder.
table Content | path: Str            | bars_report: Bool {
  manifest    | "S-1.man"            | true
  hidden      | ".man"               | true
  link        | "link.man"           | true
  backup      | "S-1.man.bak"        | false
  no_dot      | "human"              | false
  beneath     | "outbox/S-1.man"     | false
  folder      | "folder.man/S-1.man" | false
  old_report  | "report.txt"         | false
}

type Folder = Int where 0 <= it <= 2
const folders: List<Text> = [".", "a", "a/b"]

type Spelling = plain | dotted | up_and_down | folder_link | up_from_link | link | two_links

// Returns a path that leads to report.txt in `folder`, and makes any links that it needs.
fn Spelling.path_in(self, folder: Str) -> Text {
  write_file("{folder}/inner/empty", "")
  write_file("links/empty", "")
  make_link("../{folder}", "links/folder")
  make_link("../{folder}/inner", "links/inner")
  make_link("../{folder}/report.txt", "links/first")
  make_link("first", "links/second")
  match self {
    :plain => "{folder}/report.txt".trim_prefix("./")
    :dotted => "./{folder}/.//report.txt"
    :up_and_down => "{folder}/inner/../report.txt"
    :folder_link => "links/folder/report.txt"
    :up_from_link => "links/inner/../report.txt"
    :link => "links/first"
    :two_links => "links/second"
  }
}

test "a report is saved just if its folder has no .man file, however its path is spelled" (
  contents: List<(Folder, Content)>,
  chosen: Folder,
  spelling: Spelling,
  is_audit: Bool,
) with scenarios {
  with_example(() => {
    report_path = spelling.path_in(folders[chosen])
    write_file("a/b/empty", "")
    for (folder, content) in Set.of(contents) {
      path = "{folders[folder]}/{content.path}".trim_prefix("./")
      if content is :link { make_link("empty", path) } else { write_file(path, "anything") }
    }

    before = files_on_disk()
    start = if is_audit { "audit list.csv old/a.man" } else { "write list.csv --out out" }
    result = run_command("{start} --report {report_path}")
    if contents.any(((folder, content)) => folder == chosen and content.bars_report) {
      expect result == refusal(beside_manifests)
      expect files_on_disk() == before
    } else {
      expect result.stderr == ""
      expect saved("{folders[chosen]}/report.txt".trim_prefix("./")).starts_with("PRIVATE")
    }
  })
}

test "saving fails if the report's folder can't be listed" with scenarios {
  start = each("audit list.csv old/a.man", "write list.csv --out out")
  with_example(() => {
    write_file("drop/S-1.man", old_101)
    main_host().edit_disk(disk => {
      with Fs, Disk, FileInfo, FileControl = edit disk { file_details.chmod("drop", 0o300) }
    })

    expect run_command("{start} --report drop/report.txt")
      == CommandResult { exit_code: 3, stderr: "kit-manifest: drop: access is denied\n" }
    expect read_file("drop/report.txt") is none and saved_folder("out").is_empty()
  })
}
