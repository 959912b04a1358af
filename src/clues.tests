import random
import ./grouping { Mismatch }
import ./kits { Assignment, Kit, ListedShipment, Name, Shipment }
import ./legacy { Legacy, Row, old_papers }
import ./neutral
import ./report
import ./separation { Pattern }
import ./samples { Choice, active, blocked_kits, date, in_group, kit, list_of, mixed_kits, placebo }

fn new_papers(list: PackingList) -> List<Paper> {
  all = neutral.manifests(list, none) else panic("no date was chosen")
  all.map(each => Legacy.read(each.text()))
}

fn fields_with_clues(found: Audit) -> List<Field> {
  Field.all.filter(field => found.clues.any(clue => clue.field == field))
}

fn remaining(all: [Kit]) -> List<Field> {
  list = list_of(all)
  fields_with_clues(audit(list, new_papers(list)))
}

test "each of the old writer's clues is found, and the new writer has none of them" {
  list = list_of(mixed_kits())
  expect fields_with_clues(audit(list, old_papers(list))) == [:row, :alias, :expiry, :padding]
  expect audit(list, new_papers(list)).is_clean()
}

test "the old writer's clues are found even with one kit of each group" {
  list = list_of([kit(1, active()), kit(2, placebo())])
  expect fields_with_clues(audit(list, old_papers(list))) == [:alias, :expiry, :padding]
  expect audit(list, new_papers(list)).is_clean()
}

test "kits that were numbered by group are still a clue, and so is their order" {
  expect remaining(blocked_kits()) == [:row, :kit_number]
}

test "a site that gets only placebo is still a clue" {
  all = mixed_kits().map(each => {
    if each.assignment != placebo() { return each }
    Kit { ..each, shipment: ListedShipment { name: "S-9", site: "YORK" } }
  })

  expect remaining(all).has(each(Field.shipment, Field.site, Field.kit_count))
}

// What picks out the placebo kits in each field, if they're those with even numbers.
fn placebo_patterns(papers: [Paper]) -> List<(Field, Pattern)> {
  numbers = papers.flat_map(paper => paper.rows.map(row => row.number))
  list =
    list_of(numbers.map(number => kit(number, if number % 2 == 0 { placebo() } else { active() })))
  found = audit(list, papers)
  found.clues
    .filter(clue => found.groups[clue.finding.group].name == "placebo")
    .map(clue => (clue.field, clue.finding.pattern))
}

test "each field is searched for its own values, and for patterns of its own kind" {
  // The second and fourth manifests hold the placebo.
  manifests: List<(Name, Name, Size, Text, Text, Text)> = [
    ("S-1", "D", 20, "L00001", "2028-01-31", "ive    "),
    ("S-3", "B", 22, "L00007", "2028-03-31", "cebo   "),
    ("S-2", "C", 21, "L00002", "2028-02-29", "ive    "),
    ("S-4", "A", 23, "L00007", "2028-04-30", "cebo   "),
  ]

  var papers = List<Paper>()
  for at, (name, site, kits, alias, expiry, padding) in manifests {
    rows = List.filled_by(kits, row => Row {
      number: 4 * row + at + 1,
      alias,
      expiry: date(expiry),
      padding,
    })

    papers.push(Paper { shipment: Shipment { name, site }, rows })
  }

  expect placebo_patterns(papers) == [
    (:shipment, :from("S-3         ")),
    (:site, :up_to("B           ")),
    (:kit_count, :from("00022")),
    (:row, :neighbors),
    (:kit_number, :remainder(2, 0)),
    (:alias, :value("L00007")),
    (:expiry, :from("2028-03-31")),
    (:padding, :value("cebo   ")),
  ]
}

test "a row is known by the number that's printed on it" {
  papers = [[2, 4, 1, 3], [6, 8, 5, 7]].map(numbers => Paper {
    shipment: Shipment { name: "S-1", site: "LEEDS" },
    rows: numbers.map(number => Row {
      number,
      alias: "L00000",
      expiry: placebo().expiry,
      padding: "       ",
    }),
  })

  expect placebo_patterns(papers) == [(:row, :up_to("00002")), (:kit_number, :remainder(2, 0))]
}

test "one group, however it's spelled, can't be tested and isn't called clean" {
  list = list_of([kit(1, placebo()), kit(2, Assignment { ..placebo(), group: "PLACEBO" })])
  found = audit(list, new_papers(list))
  expect found
    == Audit { groups: [Group { name: "placebo", kits: 2 }], clues: [], unmixed: [], in_turns: [] }
  expect not found.is_clean()
}

test "only the kits on the manifests are counted" {
  list = list_of([kit(1, placebo()), kit(2, active()), kit(3, active(), "S-2")])
  expect audit(list, new_papers(list)[..1]).groups
    == [Group { name: "active", kits: 1 }, Group { name: "placebo", kits: 1 }]
}

test "manifests have to agree with the packing list" {
  list = list_of([kit(1, placebo())])
  papers = new_papers(list)
  expect audit(list_of([kit(2, placebo())]), papers) fails Mismatch.unknown_kit(1)
  expect audit(list, papers + papers) fails Mismatch.repeated_kit(1)
}

test "shipments that are listed by group aren't a clue in the rows" {
  // Nearly every kit is alone in its shipment, and so in row 1.
  all = mixed_kits().map(each => {
    name: Name = "S-{min(each.number, 1059)}"
    kit(each.number, each.assignment, name)
  })

  list = list_of(all.sorted_by(each => each.assignment.group))
  expect fields_with_clues(audit(list, old_papers(list))) == [:alias, :expiry, :padding]
}

type ShipmentSizes = List<SmallSize> where 1 <= it.size <= 8
type SmallSize = Int where 1 <= it <= 4

test "an audit finds the same in any order of the manifests" (sizes: ShipmentSizes, seed: u32) {
  // The sizes repeat, and so do some names, as they may across runs.
  var rng = random.new(seed), all = mixed_kits(), papers = List<Paper>()
  rng.shuffle(edit all)
  list = list_of(all)
  while not all.is_empty() {
    sent = all.split_off(max(all.size - sizes[papers.size % sizes.size], 0))
    papers.push(Legacy.read(Legacy.write(samples.shipment("S-{rng.below(40)}"), sent)))
  }

  found = audit(list, papers)
  expect audit(list, papers.sorted_by(paper => paper.rows[0].alias)) == found
  rng.shuffle(edit papers)
  expect audit(list, papers) == found
}

test "manifests with one name are each listed, by group and then by count" {
  boxes = [(placebo(), 10), (placebo(), 2), (active(), 10), (placebo(), 1), (placebo(), 2)]
  var all = List<Kit>(), papers = List<Paper>()
  for (assignment, size) in boxes {
    sent = List.filled_by(size, at => kit(all.size + at, assignment))
    papers.push(Legacy.read(Legacy.write(samples.shipment("S-1"), sent)))
    all += sent
  }

  expect audit(list_of(all), papers).unmixed.map(each => "{each.name} {each.group} {each.kits}")
    == ["S-1 active 10", "S-1 placebo 2", "S-1 placebo 2", "S-1 placebo 10"]
}

fn audit_of(all: [Kit]) -> Audit {
  list = list_of(all)
  audit(list, new_papers(list))
}

// The report's words on one field, without those on shipments and sites of one group.
fn words_on(field: Field, found: Audit) -> Text {
  report.of_audit(Audit {
    ..found,
    clues: found.clues.filter(clue => clue.field == field),
    unmixed: [],
  })
}

fn is_clue(field: Field, found: Audit) -> Bool {
  found.clues.any(clue => clue.field == field and clue.finding.is_beyond_luck)
}

// Returns `count` numbers in order, with gaps between some of them.
fn rising_numbers(edit rng: random.Rng, count: Size) -> List<Int> {
  var number = rng.below(2000)
  widest = [1, 3, 500][rng.below(3)]
  List.filled_by(count, _ => {
    number += 1 + rng.below(widest)
    number
  })
}

fn range_words(numbers: [Int]) -> Text {
  (first, last) = (numbers[0].zero_pad(8), numbers[numbers.size - 1].zero_pad(8))
  "{numbers.size} of the {numbers.size} kits from \"{first}\" to \"{last}\" are placebo"
}

type Few = Int where 0 <= it <= 40

test "a group's own range of kit numbers is reported with its ends, wherever it lies" (
  before: Few,
  more: Few,
  after: Few,
  other_groups: Choice,
  seed: u32,
) {
  var rng = random.new(seed)
  end = before + 2 + more
  numbers = rising_numbers(edit rng, end + if before == 0 { after + 1 } else { after })
  found = audit_of(List.filled_by(numbers.size, at => {
    group = if before <= at < end { 0 } else { 1 + rng.below(max(other_groups, 1)) }
    kit(numbers[at], in_group(group), "S-{rng.below(3)}")
  }))

  expect not found.is_clean()
  expect words_on(:kit_number, found).contains(range_words(numbers[before..end]))
}

test "a long stretch of one group is a CLUE, wherever it lies among mixed kits" (seed: u32) {
  var rng = random.new(seed), groups = List.filled_by(200 + rng.below(200), at => at % 2)
  rng.shuffle(edit groups)
  start = rng.below(groups.size)
  length = 40 + rng.below(20)
  groups = groups[..start] + [1] + List.filled(length, 0) + [1] + groups[start..]
  numbers = rising_numbers(edit rng, groups.size)
  found = audit_of(List.filled_by(groups.size, at => kit(numbers[at], in_group(groups[at]))))
  expect is_clue(:kit_number, found)
  expect words_on(:kit_number, found).contains(range_words(numbers[start + 1..start + 1 + length]))
}

// This holds the searches back from the other side.
test "lists in boxes of 20 are clean 95 times in 100, if drawn at random or in blocks of four" {
  set_time_limit(120s)
  is_in_blocks = each(false, true)
  var rng = random.new(2027), alarms = 0
  for _ in 0..200 {
    var groups = List.filled_by(20 * (5 + rng.below(46)), _ => rng.below(2))
    if is_in_blocks {
      groups = List.filled_by(groups.size, at => at % 2)
      for at in 0..groups.size by 4 { rng.shuffle(edit groups[at..at + 4]) }
    }

    sites = 1 + rng.below(12)
    site_name = ["SITE-", "ROYAL-INFIRMARY-"][rng.below(2)]
    all = List.filled_by(groups.size, at => {
      kit(1001 + at, in_group(groups[at]), "S-{at / 20 + 1}", "{site_name}{at / 20 % sites}")
    })

    if not audit_of(all).is_clean() { alarms += 1 }
  }

  expect alarms <= 10
}

fn letters(edit rng: random.Rng, count: Size) -> Text {
  List.filled_by(count, _ => "{Char('A' + u8(rng.below(26)))}").join("")
}

// Draws a name whose first 12 characters have `number` as their last run of digits. It may have
// leading zeros, and other digits before it or where no manifest shows them.
fn name_with(edit rng: random.Rng, number: Int) -> FullName {
  start = letters(edit rng, 3) + ["", "-", "{rng.below(100)}-"][rng.below(3)]
  name = start + number.zero_pad(1 + rng.below(5))
  if rng.below(2) == 0 { name } else { name.pad_end(12, 'X') + "{rng.below(100)}" }
}

// Audits a box of one kit for each name, which is its shipment's or its site's, as `field` says.
fn audit_by_name(edit rng: random.Rng, field: Field, boxes: [(FullName, Int)]) -> Audit {
  var numbers = rising_numbers(edit rng, boxes.size)
  rng.shuffle(edit numbers)
  audit_of(List.filled_by(boxes.size, at => {
    (name, group) = boxes[at]
    if field is :shipment {
      kit(numbers[at], in_group(group), name)
    } else {
      kit(numbers[at], in_group(group), "S-{numbers[at]}", name)
    }
  }))
}

test "a range or a remainder of names' numbers is a CLUE, however the names are spelled" (
  is_site: Bool,
  is_range: Bool,
  unnumbered: Choice,
  seed: u32,
) {
  var rng = random.new(seed)
  field = if is_site { Field.site } else { Field.shipment }
  (first, count, divisor) = (rng.below(2) * rng.below(1000), 150, 2 + rng.below(11))
  (low, remainder) = (first + rng.below(count - 20), rng.below(divisor))
  high = min(low + 20 + rng.below(100), first + count - 1)
  var boxes = List.filled_by(count, at => {
    number = first + at
    fits = if is_range { low <= number <= high } else { number % divisor == remainder }
    (name_with(edit rng, number), if fits { 0 } else { 1 })
  })

  // Names with no digits are outside the pattern, whatever their kits are.
  inside = boxes.count(box => box.1 == 0)
  for at in 0..unnumbered { boxes.push((letters(edit rng, 12) + "{low}", at % 2)) }
  found = audit_by_name(edit rng, field, boxes)
  which = if is_range {
    "is from {low} to {high}"
  } else {
    "leaves {remainder} when divided by {divisor}"
  }

  expect is_clue(field, found)
  expect words_on(field, found)
    .contains("{inside} of the {inside} kits whose {field.name}'s number {which} are placebo")
}

test "a range of names' numbers that only leans to one group is a CLUE" {
  var rng = random.new(5)
  field = each(Field.shipment, Field.site)
  boxes = List.filled_by(200, at => {
    (name_with(edit rng, at + 1), if (at < 85) == (at % 7 != 3) { 0 } else { 1 })
  })

  words = words_on(field, audit_by_name(edit rng, field, boxes))
  expect words.contains("73 of the 85 kits whose {field.name}'s number is from 1 to 85 are placebo")
  expect words.contains("of the 115 kits whose {field.name}'s number is from 86 to 200 are active")
}

// What a site gets, to generate: so many tens of kits, with so many placebo in ten.
data Supply { begins_alike: Bool, tens: Choice, placebo: Tenths }
type Tenths = Int where 0 <= it <= 10
type Supplies = List<Supply> where 2 <= it.size <= 6

// The sites that begin alike, which the first two always do, have names that begin with `start`.
fn audit_supplies(supplies: [Supply], start: Str) -> Audit {
  var all = List<Kit>()
  for at, supply in supplies {
    letter = Char('A' + u8(at))
    site: FullName = if at < 2 or supply.begins_alike { "{start}{letter}" } else { "YORK-{letter}" }
    for kit_at in 0..10 * (supply.tens + 1) {
      group = if kit_at % 10 < supply.placebo { 0 } else { 1 }
      all.push(kit(all.size, in_group(group), "S-{at}", site))
    }
  }

  audit_of(all)
}

test "a finding about one site isn't lost if its name begins like another's" (supplies: Supplies) {
  short = audit_supplies(supplies, "RI-")
  long = audit_supplies(supplies, "ROYAL-INFIRMARY-")
  for clue in short.clues {
    expected = clue.finding
    if expected.pattern is :value(site) and site.starts_with("RI-") {
      found =
        long.clues.first_where(each => each.field is :site and each.finding.group == expected.group)
      finding = found?.finding else panic("nothing was found for {site}")
      expect finding.is_beyond_luck or not expected.is_beyond_luck

      // Only a pattern that's as strong may take its place, such as a site with the same counts.
      expect finding.overlap.ln_chance_of_at_least() <= expected.overlap.ln_chance_of_at_least()
      if finding.pattern is :value(named) and named.starts_with("ROYAL-INFIRMARY-") {
        expect named == site.trim_end().replace("RI-", "ROYAL-INFIRMARY-")
        expect finding.overlap == expected.overlap
      }
    }
  }
}

test "a site's clue isn't drowned by the many characters in which long names differ" {
  supplies = [
    Supply { begins_alike: true, tens: 2, placebo: 7 },
    Supply { begins_alike: true, tens: 1, placebo: 10 },
    Supply { begins_alike: false, tens: 1, placebo: 10 },
  ]

  start = each("RI-", "ROYAL-INFIRMARY-")
  expect words_on(:site, audit_supplies(supplies, start))
    .contains("9 of the 30 kits with \"{start}A\" are active, against 0 of the other 40.\n")
}

test "a site is given by its full name, though the one that begins like it has no manifest" {
  all = List.filled_by(161, at => {
    site: FullName = ["ROYAL-INFIRMARY-HULL", "YORK", "ROYAL-INFIRMARY-PERTH"][at / 80]
    kit(at, in_group(if (at < 80) == (at % 4 > 0) { 0 } else { 1 }), "S-{at / 80}", site)
  })

  list = list_of(all)
  expect words_on(:site, audit(list, new_papers(list)[..2]))
    .contains(`60 of the 80 kits with "ROYAL-INFIRMARY-HULL" are placebo`)
}
