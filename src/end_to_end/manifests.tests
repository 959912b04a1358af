// What `write` puts on the manifests.
import random
import server/scenarios { read_file, run_command, write_file }
import ../main { with_kits }
import ../samples { Choice, Pick, active, csv_of, kit, kits_of, placebo }
import ./helpers { refusal, saved, saved_folder, write_command }
import ./models { model_folder }

test "the saved files match a model, before and after a swap and a shuffle" (
  first: Pick,
  rest: List<Pick>,
  i: u8,
  j: u8,
  seed: u32,
  early: Choice?,
) with scenarios {
  all = kits_of([first] + rest)
  (left, right) = (Int(i) % all.size, Int(j) % all.size)
  var swapped = copy all
  swapped[left].assignment = all[right].assignment
  swapped[right].assignment = all[left].assignment
  var shuffled = copy swapped, rng = random.new(seed)
  rng.shuffle(edit shuffled)

  // A chosen date is a year early, a day early, just in time or a day late.
  earliest = all.map(each => each.assignment.expiry).sorted()[0]
  chosen = if early is some(at) { earliest.plus_days([-365, -1, 0, 1][at]) } else { none }
  option = if chosen is some(date) { " --expiry {date}" } else { "" }
  printed = chosen else earliest
  with_kits(all, () => {
    write_file("swapped.csv", csv_of(swapped))
    write_file("shuffled.csv", csv_of(shuffled))
    for name in ["list", "swapped", "shuffled"] {
      result = run_command("write {name}.csv --out {name} --report {name}.txt{option}")
      if printed > earliest {
        expect result.exit_code == 2 and result.stderr.contains("--expiry is too late")
        expect saved_folder(name).is_empty() and read_file("{name}.txt") is none
      } else {
        expect result.stderr == ""
        expect saved_folder(name) == model_folder(all, printed)
      }
    }
  })
}

test "--expiry sets the date, unless a kit expires before it" with scenarios {
  with_kits([kit(1, active()), kit(2, placebo())], () => {
    expect run_command("{write_command} --expiry 2028-04-01")
      == refusal("--expiry is too late: the list's earliest is 2028-03-31")
    expect read_file("report.txt") is none
    expect run_command("{write_command} --expiry 2027-12-31").exit_code == 0
    expect saved("out/S-1.man").count(" 20271231 ") == 2
    expect saved("report.txt").contains("Every row says 2027-12-31,")
  })
}
