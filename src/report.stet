// Words the private report.
import time { Date }
import ./chance { Overlap }
import ./clues { Audit }
import ./fields { Clue, Field }
import ./one_group { Unmixed }
import ./packing_list { ShelfLife }
import ./resupply
import ./turns { InTurns }

// What only a resupply's report has: each date on the sent rows, and the audit of the new manifests
// alone, if they were tested alone.
pub data FollowOn { sent_dates: List<Date>, alone: Audit? }

// The words that differ between a first run's report and a resupply's.
data Wording { manifests: Str, remaining: Str, row: Str, kit: Str, first_kit: Str }

const first_run_wording = Wording {
  manifests: "New manifests",
  remaining: "Remaining clues",
  row: "row",
  kit: "kit",
  first_kit: "first",
}

const resupply_wording = Wording {
  manifests: "Sent and new manifests",
  remaining: "Remaining clues, in the sent and new manifests together",
  row: "new row",
  kit: "new kit",
  first_kit: "first of the new kits",
}

// The report of `write`. `before` is what the old writer would have shown. In a resupply, it and
// `after` cover the whole trial, while `shelf_life` is only the new kits'.
pub fn of_write(
  before: Audit,
  after: Audit,
  printed: Date,
  shelf_life: ShelfLife,
  follow_on: FollowOn?,
) -> Text {
  claim names_each_giveaway(result, after)
  claim if follow_on?.alone is some(audit) { names_each_giveaway(result, audit) }

  wording = if follow_on is none { first_run_wording } else { resupply_wording }
  alone = if follow_on is some(later) { "\n" + alone_section(later.alone) } else { "" }
  [
    heading(after),
    comparison(before, after, wording.manifests),
    section(wording.remaining, after) + alone,
    expiry_note(printed, shelf_life, wording) + date_warning(printed, shelf_life, follow_on),
    section("What the old writer would have shown", before),
    caution,
  ].join("\n")
}

// The report of `audit`, on manifests that were written earlier, by either writer.
pub fn of_audit(audit: Audit) -> Text {
  claim names_each_giveaway(result, audit)

  [heading(audit), section("Clues", audit), caution].join("\n")
}

// Whether `text` has a line for each shipment and site of one group that the audit found, and for
// each box in turns.
pub spec fn names_each_giveaway(text: [u8], audit: Audit) -> Bool {
  audit.groups.size < 2
    or ((every each in audit.unmixed {
      text.contains(unmixed_line(each.field, each.name, each.group, each.kits))
    })
      and every each in audit.in_turns {
        text.contains(turns_line(each.shipment, each.first, each.second, each.kits))
      })
}

pub spec fn unmixed_line(field: Field, name: [u8], group: [u8], kits: Int) -> [u8] {
  title = if field is :site { "Site " } else { "Shipment " }
  "    " + title + name + " has only " + group + ": " + kit_count(kits) + ".\n"
}

pub spec fn turns_line(name: [u8], first: [u8], second: [u8], kits: Int) -> [u8] {
  "    Shipment "
    + name
    + " has "
    + first
    + " and "
    + second
    + " in turns: "
    + kit_count(kits)
    + ".\n"
}

spec fn kit_count(kits: Int) -> [u8] {
  decimal_with_commas(kits) + if kits == 1 { " kit" } else { " kits" }
}

const caution = """
  These tests try one field at a time, and can miss a pattern, most of all among few kits.

  """

fn heading(audit: Audit) -> Text {
  "PRIVATE: this report unblinds the trial. Don't send it to a site.\n\n{group_counts(audit)}\n"
}

fn group_counts(audit: Audit) -> Text {
  kits = audit.groups.sum(group => group.kits).with_noun("kit", "kits")
  groups = audit.groups.map(group => "{group.kits} {group.name}").join(", ")
  "{kits}: {groups}"
}

fn comparison(before: Audit, after: Audit, after_title: Str) -> Text {
  var text = "Field        Old writer   {after_title}\n"
  for field in Field.all {
    text.add(
      "{field.title.pad_end(12)} {verdict(before, field).pad_end(12)} {verdict(after, field)}\n"
    )
  }

  text
}

fn verdict(audit: Audit, field: Field) -> Str {
  if audit.groups.size < 2 { return "untested" }
  found = audit.found_in(field)
  if found.is_empty() { return "none found" }
  if found.clues.any(clue => clue.finding.is_beyond_luck) { "CLUE" } else { "possible" }
}

fn section(title: Str, audit: Audit) -> Text {
  claim names_each_giveaway(result, audit)

  var text = "{title}\n"
  if audit.groups.size < 2 {
    return text + "  Nothing could be tested, since all the kits are in one group.\n"
  }

  if audit.is_clean() { text.add("  None found.\n") }
  parts = Field.all.map(field => findings_in(field, audit))
  text + parts.join("")
}

fn alone_section(alone: Audit?) -> Text {
  claim if alone is some(audit) { names_each_giveaway(result, audit) }

  title = "Clues in the new manifests alone"
  if alone is some(audit) { return section("{title} ({group_counts(audit)})", audit) }
  needed = resupply.min_kits_to_test_alone
  "{title}\n  There were too few new kits for this test, which needs {needed}.\n"
}

// What was found in one field, with its remedy. It's empty if nothing was.
fn findings_in(field: Field, audit: Audit) -> Text {
  claim every each in audit.unmixed {
    if each.field == field {
      result.contains(unmixed_line(field, each.name, each.group, each.kits))
    }
  }

  claim every each in audit.in_turns {
    if field is :row {
      result.contains(turns_line(each.shipment, each.first, each.second, each.kits))
    }
  }

  found = audit.found_in(field)
  if found.is_empty() { return "" }
  lines = found.clues.map(clue => describe(clue, audit))
    + found.unmixed.map(each => describe_unmixed(each))
    + found.in_turns.map(each => describe_turns(each))
  indented = lines.map(line => "    {line}\n")
  proof join_keeps_parts(indented.map(part => part.bytes), "")
  "  {field.title}\n{indented.join("")}    Remedy: {remedy(field)}\n"
}

fn describe(clue: Clue, audit: Audit) -> Text {
  finding = clue.finding
  overlap = finding.overlap
  group = audit.groups[finding.group].name
  doubt = if finding.is_beyond_luck { "" } else { " It may be luck." }
  is_name = clue.field.kind is :named
  number = if is_name { "{clue.field.name}'s number" } else { "number" }
  which = match finding.pattern {
    :value(value) => "with \"{value.trim_end()}\""
    :up_to(last) => "up to \"{last.trim_end()}\""
    :from(first) => "from \"{first.trim_end()}\" on"
    :between(first, last) if is_name => "whose {number} is from {first} to {last}"
    :between(first, last) => "from \"{first}\" to \"{last}\""
    :remainder(divisor, remainder) => "whose {number} leaves {remainder} when divided by {divisor}"
    :character(column, byte) => "with \"{Char(byte)}\" as character {column + 1}"
    :own_values(count) => "with one of {count} values"
    :neighbors => return describe_runs(overlap, group)
    :bunched => return "The {group} kits are bunched in some values, or in neighboring ones."
  }

  inside = "{overlap.hits} of the {overlap.matches} kits {which}"
  outside = "{overlap.members - overlap.hits} of the other {overlap.total - overlap.matches}"
  "{inside} are {group}, against {outside}.{doubt}"
}

fn describe_runs(overlap: Overlap, group: Str) -> Text {
  runs = (overlap.members - overlap.hits).with_noun("run", "runs")
  usual = overlap.members * (overlap.total - overlap.members + 1) / overlap.total
  "In this order, the {group} kits come in {runs}. Mixed kits would make about {usual}."
}

fn describe_unmixed(unmixed: Unmixed) -> Text {
  claim "    " + result + "\n"
    == unmixed_line(unmixed.field, unmixed.name, unmixed.group, unmixed.kits)

  kits = unmixed.kits.with_noun("kit", "kits")
  "{unmixed.field.title} {unmixed.name} has only {unmixed.group}: {kits}."
}

fn describe_turns(box: InTurns) -> Text {
  claim "    " + result + "\n" == turns_line(box.shipment, box.first, box.second, box.kits)

  kits = box.kits.with_noun("kit", "kits")
  "Shipment {box.shipment} has {box.first} and {box.second} in turns: {kits}."
}

table remedy(field: Field) -> Str {
  :shipment or :site or :kit_count => "send a mix of the groups in each shipment."
  :row                             => "list the kits by number, and number them at random."
  :kit_number                      => "relabel the kits with numbers that are drawn at random."
  :alias or :expiry or :padding    => "use the new writer, with the same --expiry for each run."
}

fn expiry_note(printed: Date, shelf_life: ShelfLife, wording: Wording) -> Text {
  (first, row, kit) = (shelf_life.first, wording.row, wording.kit)
  lost = time.days_between(printed, shelf_life.last_expiry).with_noun("day", "days")
  "Expiry\n"
    + "  Every {row} says {printed}, which takes up to {lost} off a {kit}'s shelf life.\n"
    + "  The {wording.first_kit} to expire is lot {first.lot}, on {first.expiry}.\n"
}

// What the printed date could give away beside another run's. It's empty if there's nothing.
fn date_warning(printed: Date, shelf_life: ShelfLife, follow_on: FollowOn?) -> Text {
  shows_lot = printed == shelf_life.first.expiry
  sent_dates = follow_on?.sent_dates else {
    if not shows_lot { return "" }
    return "  Beside another run's manifests, that date can show which lot was sent.\n"
      + "  To prevent that, give each run of the trial the same --expiry.\n"
  }

  others = sent_dates.filter(date => date != printed).map(date => "{date}")
  if others.is_empty() { return "" }
  text = "  {printed} isn't the only date in the trial: sent rows say {others.join(", ")}.\n"
  if not shows_lot { return text }
  text + "  Beside the sent manifests, the new date can show which lot was sent.\n"
}

proof fn join_keeps_parts(parts: [[u8]], separator: [u8]) {
  claim every part in parts { parts.join(separator).contains(part) }
}
