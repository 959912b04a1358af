// kit-manifest write LIST --out FOLDER --report FILE [--expiry DATE] [--sent FOLDER]...
// kit-manifest audit LIST MANIFEST... --report FILE
import cli
import error
import file_details
import file_trees
import io
import system
import time { Date }
import ./clues
import ./legacy { Legacy, Paper }
import ./manifest
import ./packing_list { PackingList }
import ./planning { Accepted, accept, is_for, plan }
import ./review { is_candid, is_clear }
import ./supply { Supply }

// Only manifests and a private report are ever written.
claim never uses files except [files.read, save, save_report]

// Writes kit manifests that don't show which kits hold placebo.
data Options { command: Command }

type Command =
  | write(list: cli.File, WriteOptions)  // write a neutral manifest for each shipment in LIST
  | audit(list: cli.File, manifests: Files, AuditOptions)  // test existing manifests for clues

type Files = List<cli.File> where it.size > 0

data WriteOptions {
  out: cli.File,         // a new folder for the manifests
  report: cli.File,      // where to save the private report
  expiry: Date?,         // print this date (YYYY-MM-DD), and not the earliest or the sent one
  sent: List<cli.File>,  // a folder of manifests that have gone, whose kits get no new ones
}

data AuditOptions {
  report: cli.File,  // where to save the private report
}

Options is cli.Cli { command as "COMMAND" }

WriteOptions is cli.Cli {
  out as "--out FOLDER",
  report as "--report FILE",
  expiry as "--expiry DATE",
  sent as "--sent FOLDER"
}

AuditOptions is cli.Cli { report as "--report FILE" }

type Failure = refused(Text) | not_saved(Text)

fn read_list(path: Path) -> PackingList {
  claim if succeeds {
    any io.read_text(from, _) returned text {
      identical(from, path)
        and any PackingList.parse(given) returned list { given == text and list == result }
    }
  }

  text = io.read_text(path) catch e { fail Failure.refused(e.unquoted()) }
  PackingList.parse(text) catch e { fail Failure.refused("{path}: {e}") }
}

// Returns whether the manifests are clean.
fn write(
  list_path: Path,
  out: Path,
  report_path: Path,
  expiry: Date?,
  sent_folders: [cli.File],
) -> Bool {
  // What's saved is every manifest that was planned for this list, these folders and this date, and
  // no other.
  claim save.calls.size <= 1
  claim before save(_, accepted, _, _) {
    any read_list(from) returned list {
      any read_supply(folders) returned supply {
        any plan(given, followed, chosen) returned planned {
          identical(from, list_path)
            and identical(folders, sent_folders)
            and given == list
            and followed == supply
            and chosen == expiry
            and accepted.size == planned.manifests.size
            and every at in 0..accepted.size { is_for(accepted[at], planned.manifests[at]) }
        }
      }
    }
  }

  // The report is kept out of the manifests' folder.
  claim before save(folder, _, _, _) { identical(folder, out) }
  claim before save_report(path, _) {
    identical(path, report_path) and io.is_within(report_path, out) returned false
  }

  // The report that's saved, and the answer, are those of a review of the sent and saved manifests.
  claim if succeeds {
    any read_list(_) returned list {
      any read_supply(_) returned supply {
        any save(_, accepted, _, report_text) returned _ {
          any review.of_write(given, followed, new, _) returned outcome {
            given == list
              and followed == supply
              and new == accepted.map(each => each.paper)
              and report_text == outcome.report_text
              and result == outcome.is_clean
          }
        }
      }
    }
  }

  check_destinations(list_path, out, report_path) catch io.Error(e) {
    fail Failure.refused(e.unquoted())
  }

  list = read_list(list_path)
  supply = read_supply(sent_folders)
  planned = plan(list, supply, expiry) catch e { fail Failure.refused(e.message) }
  accepted = planned.manifests.map(each => accept(each))
  outcome = review.of_write(list, supply, accepted.map(each => each.paper), planned)
  save(out, accepted, report_path, outcome.report_text)
  if supply is :resupply(sent) {
    Console.print("Already sent: {tally(sent.map(paper => paper.rows.size))}.")
  }

  Console.print("Wrote {tally(planned.manifests.map(each => each.kits.size))}.")
  outcome.is_clean
}

// Takes the number of kits on each manifest.
fn tally(kits: [Size]) -> Text {
  "{kits.size.with_noun("manifest", "manifests")} of {kits.sum().with_noun("kit", "kits")}"
}

fn read_supply(folders: [cli.File]) -> Supply {
  // A run that's given a folder is always a resupply, and any other is a first run.
  claim if succeeds { (result is :first) == folders.is_empty() }
  claim if succeeds and result is :resupply(sent) { not sent.is_empty() }

  if folders.is_empty() { return :first }
  :resupply(folders.flat_map(folder => read_folder(folder.path())))
}

fn read_folder(folder: Path) -> List<Paper> {
  names = io.list_names(folder).filter(name => is_man_file(folder, name)) catch e {
    fail Failure.refused(e.unquoted())
  }

  if names.is_empty() {
    fail Failure.refused("{folder} has no manifest: no file's name there ends in .man")
  }

  names.map(name => read_sent_paper("{folder}/{name}"))
}

// A link is followed wherever it leads, as it would be if `audit` were given its name.
fn read_sent_paper(entry: Path) -> Paper {
  path = entry.any_links()

  // Reading a pipe or a device might never end.
  stat = io.stat(path) catch e { fail Failure.refused(e.unquoted()) }
  if stat is some(found) and found.kind != :file { fail Failure.refused("{path}: it isn't a file") }
  read_paper(path)
}

fn check_destinations(list_path: Path, out: Path, report_path: Path) {
  protect_input(list_path, report_path)
  if io.is_within(report_path, out) {
    fail Failure.refused("the report is private, so it can't go in the manifests' folder")
  }
}

fn protect_input(input: Path, report_path: Path) {
  is_same = io.is_same_file(report_path, input) catch e { fail Failure.refused(e.unquoted()) }
  if is_same {
    fail Failure.refused("the report would overwrite {input}, so save it somewhere private")
  }
}

// The folder appears whole or not at all. The report is saved while this run holds the folder's
// name, so the manifests never lack a report, or get that of a run that lost the race for it.
fn save(out: Path, accepted: [Accepted], report_path: Path, report_text: Str) {
  claim never uses files except [
    files.read,
    file_trees.save_tree_with,
    file_trees.TreeWriter.add_file,
    save_report,
  ]
  claim before file_trees.TreeWriter.add_file(_, name, _, _) {
    any each in accepted { name == "{each.paper.shipment.name}.man" }
  }

  claim if succeeds { save_report(report_path, report_text) returned _ }

  tree = system.TreeOptions {
    max_total_bytes: Size.largest(),
    max_entries: Size.largest(),
    mode: 0o666,
  }

  file_trees.save_tree_with(out, tree, (edit folder) => {
    for each in accepted {
      folder.add_file("{each.paper.shipment.name}.man", fill: add => add(each.text))
    }

    // Another run may have finished between the library's own look and its taking the name.
    is_taken = io.exists(out) catch e { fail Failure.not_saved(e.unquoted()) }
    if is_taken { fail folder_exists(out) }
    save_report(report_path, report_text)
  }) catch error.Error(e) {
    if e.code == "exists" { fail folder_exists(out) }
    fail Failure.not_saved("{out}: {e.text()}")
  }
}

// A manifest that an earlier run left in the folder could list a kit a second time.
fn folder_exists(folder: Path) -> Failure {
  :refused("{folder} already exists, and --out has to be a new folder")
}

fn save_report(path: Path, text: Str) {
  claim never uses files except [files.read, io.save_private]
  claim if succeeds { io.save_private(path, text) returned _ }

  // It's only saved once the folder that it would land in has been found to have no .man file.
  claim before io.save_private(saved, _) {
    any folder_of(given) returned folder {
      identical(given, saved) and has_man_file(folder) returned false
    }
  }

  {
    check_report_place(path)
    io.save_private(path, text)
  } catch io.Error(e) {
    fail Failure.not_saved(e.unquoted())
  }
}

// Refuses a place where the report wouldn't stay private.
fn check_report_place(path: Path) {
  kind = io.stat(path)?.kind
  if is_in_dev("{path}") or kind is some(:char_device | :block_device) {
    fail Failure.refused("the report is private, so it has to go in a file, and not to {path}")
  }

  // A folder of manifests is sent whole.
  if has_man_file(folder_of(path)) {
    fail Failure.refused("the report is private, so it can't go in a folder that has a .man file")
  }

  // In a manifest's place, it would be sent to the site, whatever its name.
  start = manifest.signature
  if kind is some(:file) and io.open(path).read_exact(0, start.size) == start.bytes {
    fail Failure.refused("the report would overwrite the manifest {path}")
  }
}

// The folder in which a save to `path` would put its file, even if `path` is a link to no file yet.
fn folder_of(path: Path) -> Path { file_details.resolve_link(path).parent() else "." }

// Goes by the names directly in `folder`.
fn has_man_file(folder: Path) -> Bool {
  io.list_names(folder).any(name => is_man_file(folder, name))
}

// Anything but a folder counts as a file, even a link.
fn is_man_file(folder: Path, name: Str) -> Bool {
  name.ends_with(".man")
    and file_details.metadata("{folder}/{name}", follow: false)?.kind != :folder
}

// io.save_private writes straight to such a path, and makes no private file. Its kind doesn't show
// that, since /dev/stdout is a plain file when it's redirected to a log.
fn is_in_dev(path: Str) -> Bool {
  path.starts_with("/dev/") and not path.starts_with("/dev/shm/")
}

// Returns whether the manifests are clean.
fn audit(list_path: Path, manifests: [cli.File], report_path: Path) -> Bool {
  // A shipment or a site of one group, or a box in turns, is in the saved report and in the answer.
  claim if succeeds {
    any read_list(_) returned list {
      any read_papers(given) returned papers {
        any save_report(_, report_text) returned _ {
          identical(given, manifests) and is_candid(result, report_text, list, papers)
        }
      }
    }
  }

  // The answer is yes just when the manifests could be tested, and nothing was found.
  claim if succeeds {
    any read_list(_) returned list {
      any read_papers(_) returned papers {
        any clues.audit(given, tested) returned found {
          given == list and tested == papers and result == is_clear(found)
        }
      }
    }
  }

  // It goes by the list that it's given, and writes nothing but one report, where it's told to.
  claim before read_list(from) { identical(from, list_path) }
  claim before save_report(path, _) { identical(path, report_path) }
  claim save_report.calls.size <= 1
  claim never uses files except [files.read, save_report]

  protect_input(list_path, report_path)
  for file in manifests { protect_input(file.path(), report_path) }
  list = read_list(list_path)
  papers = read_papers(manifests)
  outcome = review.of_audit(list, papers) catch e { fail Failure.refused("{e}") }
  save_report(report_path, outcome.report_text)
  outcome.is_clean
}

fn read_papers(files: [cli.File]) -> List<Paper> {
  claim if succeeds { result.size == files.size }

  files.map(file => read_paper(file.path()))
}

fn read_paper(path: Path) -> Paper {
  bytes = io.read(path) catch e { fail Failure.refused(e.unquoted()) }
  Legacy.read(bytes) catch e { fail Failure.refused("{path}: line {e.line}: {e.reason}") }
}

fn run(command: Command) -> u8 {
  // A chosen date is never dropped, since two runs' dates could then tell their lots apart. Nor
  // is a sent folder, whose kits would go out again.
  claim before write(_, _, _, expiry, sent) {
    command is :write(_, options) and expiry == options.expiry and identical(sent, options.sent[..])
  }

  is_clean = match command {
    :write(list, options) =>
      write(list.path(), options.out.path(), options.report.path(), options.expiry, options.sent)
    :audit(list, manifests, options) => audit(list.path(), manifests, options.report.path())
  }

  if is_clean {
    Console.print("No clues were found.")
    return 0
  }

  Console.print("The groups may still be told apart. Read the report before you send anything.")
  1
}

fn report_error(exit_code: u8, message: Str) -> u8 {
  io.report(exit_code, "kit-manifest: {system.unquoted_line(message)}")
}

fn main() -> u8 {
  // A script can trust the exit code: 0 is for clean manifests, and 1 for ones that it should hold.
  claim if write returned true or audit returned true { result == 0 }
  claim if write returned false or audit returned false { result == 1 }
  claim if write failed _ or audit failed _ { result >= 2 }
  claim write returned _ or audit returned _ or result >= 2 or cli.read failed _

  options = cli.read<Options>("kit-manifest") catch e { return cli.report(e) }
  run(options.command) catch failure {
    match failure {
      :refused(message) => report_error(2, message)
      :not_saved(message) => report_error(3, message)
    }
  }
}
