import random

// Searches the numbers from 0 up to `total`, given each one's group.
fn search_numbers(total: Size, group_of: fn(Int) -> Size) -> List<Finding> {
  search(
    List.filled_by(total, number => Cell { text: number.zero_pad(8), group: group_of(number) }),
    :serial,
  )
}

fn search(cells: [Cell], kind: Kind) -> List<Finding> {
  groups = (cells.map(cell => cell.group).max() else 0) + 1
  find(cells, kind, List.filled_by(groups, group => cells.count(cell => cell.group == group)))
}

fn strong_patterns(findings: [Finding]) -> List<Pattern> {
  findings.filter(finding => finding.is_beyond_luck).map(finding => finding.pattern)
}

test "a value that only one group shows is found, with its counts" {
  cells = List.filled_by(30, at => if at < 10 {
    Cell { text: "L1", group: 0 }
  } else {
    Cell { text: "L2", group: 1 }
  })

  expect search(cells, :code) == [
    Finding {
      group: 0,
      pattern: :value("L1"),
      overlap: Overlap { total: 30, members: 10, matches: 10, hits: 10 },
      is_beyond_luck: true,
    },
    Finding {
      group: 1,
      pattern: :value("L2"),
      overlap: Overlap { total: 30, members: 20, matches: 20, hits: 20 },
      is_beyond_luck: true,
    },
  ]
}

test "a field that never varies has no clue" {
  expect search(List.filled_by(30, at => Cell { text: "L0", group: at % 2 }), each(Kind.all)) == []
}

test "groups that are numbered apart are found" {
  expect strong_patterns(search_numbers(40, number => if number < 17 { 0 } else { 1 }))
    == [:between("00000000", "00000016"), :between("00000017", "00000039")]
}

test "groups that take turns are found" {
  expect strong_patterns(search_numbers(60, number => number % 3))
    == [:remainder(3, 0), :remainder(3, 1), :remainder(3, 2)]
}

test "remainders are tried up to 12" {
  divisor = each(2..=12)
  findings = search_numbers(300, number => if number % divisor == 1 { 0 } else { 1 })
  expect strong_patterns(findings)[0] == :remainder(divisor, 1)
}

test "a group that one digit marks is found" {
  findings = search_numbers(1000, number => if number / 10 % 10 == 7 { 0 } else { 1 })
  expect strong_patterns(findings)[0] == :character(6, '7')
}

test "a clue is found even though some kits don't follow it" {
  findings =
    search_numbers(400, number => if number % 13 < 2 { 1 - number % 2 } else { number % 2 })
  expect strong_patterns(findings) == [:remainder(2, 0), :remainder(2, 1)]
}

test "blocks of any length are found, and so is a block that's long enough to be a clue itself" {
  cases: List<(Int, List<Pattern>)> = [
    (17, [:neighbors, :neighbors]),
    (
      25,
      [:neighbors, :between("00000000", "00000024"), :neighbors, :between("00000025", "00000049")],
    ),
    (
      40,
      [:neighbors, :between("00000000", "00000039"), :neighbors, :between("00000040", "00000079")],
    ),
  ]

  (length, patterns) = each(cases)
  expect strong_patterns(search_numbers(2000, number => number / length % 2)) == patterns
}

test "numbers that lean to one group are found from either end" {
  findings = search_numbers(200, number => if (number < 85) == (number % 7 != 3) { 0 } else { 1 })
  expect strong_patterns(findings) == [:up_to("00000084"), :from("00000085")]
}

// Each lot has three kits, and a group has every other lot.
fn lots(count: Size) -> List<Cell> {
  List.filled_by(count * 3, at => Cell { text: "{Char(u8(at / 3 + 33))}", group: at / 3 % 2 })
}

test "groups that are made from many small lots are found" {
  expect strong_patterns(search(lots(90), :code)) == [:own_values(45), :own_values(45)]
  expect search(lots(4), :code).map(finding => (finding.pattern, finding.is_beyond_luck))
    == [(:own_values(2), false), (:own_values(2), false)]
}

test "cells that come sorted by group are a clue only in a position" {
  cells = List.filled_by(200, at => Cell { text: "{at % 2}", group: at / 100 })
  expect search(cells, each(:code, :ordered, :serial)) == []
  expect strong_patterns(search(cells, :position)) == [:neighbors, :neighbors]
}

test "a short list's perfect split is reported, as something that luck could do" {
  expect search_numbers(8, number => number % 2)
      .map(finding => (finding.pattern, finding.is_beyond_luck))
    == [(:remainder(2, 0), false), (:remainder(2, 1), false)]
}

test "a group of one kit isn't separated by its own number" {
  expect search_numbers(2, number => number) == []
}

test "well-mixed kits seldom raise an alarm" {
  var rng = random.new(2027), alarms = 0
  for _ in 0..300 {
    var groups = List.filled_by(100, at => at % 2)
    rng.shuffle(edit groups)
    if not search_numbers(100, number => groups[number]).is_empty() { alarms += 1 }
  }

  expect alarms <= 3
}

fn fits(pattern: Pattern, text: Str) -> Bool {
  match pattern {
    :value(value) => text == value
    :up_to(last) => text <= last
    :from(first) => text >= first
    :between(first, last) => first <= text <= last
    :remainder(divisor, remainder) =>
      text.to_int().map(number => number % divisor) == some(remainder)
    :character(column, byte) => text[column] == byte
    :neighbors | :bunched | :own_values(_) => panic("that pattern isn't about one value")
  }
}

// Lists the patterns of a three-digit serial field that fit some kits and not others.
fn all_patterns(cells: [Cell]) -> List<Pattern> {
  var patterns = List<Pattern>()
  for text in Set.of(cells.map(cell => cell.text)) {
    patterns.extend([:value(text), :up_to(text), :from(text)])
  }

  for divisor in 2..=12 {
    patterns += List.filled_by(divisor, remainder => Pattern.remainder(divisor, remainder))
  }

  for column in 0..3 {
    patterns += List.filled_by(10, digit => Pattern.character(column, '0' + u8(digit)))
  }

  patterns.filter(pattern => 0 < cells.count(cell => fits(pattern, cell.text)) < cells.size)
}

fn overlap_of(cells: [Cell], pattern: Pattern, group: Size) -> Overlap {
  members = cells.count(cell => cell.group == group)
  if pattern is :own_values(_) {
    return Overlap { total: cells.size, members, matches: members, hits: members }
  }

  if pattern is :neighbors {
    pairs = List.filled_by(cells.size - 1, at => (cells[at].group, cells[at + 1].group))
    hits = pairs.count(pair => pair == (group, group))
    return Overlap { total: cells.size, members, matches: members - 1, hits }
  }

  Overlap {
    total: cells.size,
    members,
    matches: cells.count(cell => fits(pattern, cell.text)),
    hits: cells.count(cell => cell.group == group and fits(pattern, cell.text)),
  }
}

test "it finds what trying every pattern on every kit finds" (seed: u32, noise: u8, kits: u8) {
  var rng = random.new(Int(seed))
  range = 2 + rng.below(120)
  step = 1 + rng.below(range / 2)

  // Drawn numbers are hardly ever all the same, so each list is also tried with just one.
  is_constant = each(false, true)
  cells = List.filled_by(Int(kits) % 60 + 2, at => {
    number = if is_constant { step } else { rng.below(range) }
    group = if at < 2 {
      at
    } else if rng.below(512) < noise {
      rng.below(2)
    } else {
      number / step % 2
    }

    Cell { text: number.zero_pad(3), group }
  })

  if cells.all(cell => cell.text == cells[0].text) {
    expect search(cells, :position) == []
    return
  }

  patterns = all_patterns(cells) + [Pattern.neighbors]
  limit = (0.01 / F64(patterns.size * 2)).ln()
  findings = search(cells, :position)
  for group in 0..2 {
    overlaps = patterns
      .map(pattern => overlap_of(cells, pattern, group))
      .filter(each => each.is_above_average())
    best = overlaps.map(each => each.ln_chance_of_at_least()).min() else 0.0
    is_split = overlaps.any(
      each => each.hits >= 2 and each.hits == each.matches and each.hits == each.members
    )
    texts = Set.of(cells.filter(cell => cell.group == group).map(cell => cell.text))
    has_own_values = cells.all(cell => texts.has(cell.text) == (cell.group == group))
      and cells.count(cell => cell.group == group) >= 2 * texts.size
    found = findings.first_where(finding => finding.group == group)
    expect (found is not none) == (best <= limit or is_split or has_own_values)
    if found is some(finding) {
      expect finding.overlap == overlap_of(cells, finding.pattern, group)
      if has_own_values and not is_split {
        expect finding.pattern == :own_values(texts.size)
      } else {
        expect finding.overlap.ln_chance_of_at_least() == best
      }

      expect finding.is_beyond_luck == (best <= limit)
    }
  }
}

test "a name's number is its last run of digits" {
  expect last_number("SHP-27-00101") == "101" and last_number("27-0104-A   ") == "104"
  expect last_number("S-000") == "0" and last_number("999999999990") == "999999999990"
  expect last_number("LEEDS") is none
}

// Gives each name one kit of the group that's beside it.
fn search_names(names: [(Text, Size)]) -> List<Pattern> {
  cells = names.map(((name, group)) => Cell { text: name.pad_end(12), group })
  search(cells, :named).map(finding => finding.pattern)
}

test "names may share a number, and one that has none is in no range or remainder" {
  expect search_names([("A-2", 0), ("B-1", 1), ("CC-02", 0), ("D-3", 1), ("EEE-01", 1)])
    == [:between("2", "2"), :remainder(2, 1)]
  expect search_names([("A-2", 0), ("B", 1), ("CC-5", 0), ("DDDDD", 1)]) == [:between("2", "5")]
}

test "trying names' numbers drowns no clue in their text" {
  // Luck gives the first box 17 of 22 once in 2,800 times, which is only enough among few patterns.
  cells = List.filled_by(44, at => Cell {
    text: "S-{at / 22 + 1}",
    group: if at % 22 < 17 { at / 22 } else { 1 - at / 22 },
  })

  expect strong_patterns(search(cells, :named)) == [:value("S-1"), :value("S-2")]
}

// Gives each box its own value, and as many kits of each group as it lists.
fn boxed(boxes: [List<Int>]) -> List<Cell> {
  var cells = List<Cell>()
  for at, box in boxes {
    for group, kits in box { cells.grow_by(kits, Cell { text: at.zero_pad(3), group }) }
  }

  cells
}

const unordered_kinds: List<Kind> = [:code, :ordered, :named]

test "values that all have the groups in the same proportions get no finding" {
  mixes: List<List<Int>> = [[1, 1], [2, 1], [1, 3], [1, 1, 1], [2, 1, 4]]
  mix = each(mixes)
  for kind in unordered_kinds {
    for first in 1..=90 {
      for scales in [[first, first], [first, 18], [2, first]] {
        boxes = scales.map(scale => mix.map(kits => kits * scale))
        expect search(boxed(boxes), kind) == []
        expect search(boxed(boxes + boxes + boxes), kind) == []
      }
    }
  }
}

test "runs are only counted if no order of the kits within a value changes them" (seed: u32) {
  // The boxes lean one way for a while, and then the other. In half the lists, some are mixed.
  var rng = random.new(seed)
  (length, mixed_in_ten) = (1 + rng.below(8), rng.below(2) * rng.below(10))
  largest = [1, 2, 10][rng.below(3)]
  cells = boxed(List.filled_by(120, at => {
    (many, few) = (1 + rng.below(largest), if rng.below(10) < mixed_in_ten { 1 } else { 0 })
    if at / length % 2 == 0 { [many, few] } else { [few, many] }
  }))

  var shuffled = copy cells
  rng.shuffle(edit shuffled)
  shuffled.sort_by(cell => cell.text[..])
  for finding in search(cells, each(unordered_kinds)) {
    if finding.pattern is :neighbors {
      expect finding.overlap == overlap_of(cells, :neighbors, finding.group)
      expect finding.overlap == overlap_of(shuffled, :neighbors, finding.group)
    }
  }
}

test "many boxes that each lean to one group or the other are found, though no one box would be" {
  var rng = random.new(3)
  cells = boxed(List.filled_by(60, _ => if rng.below(2) == 0 { [9, 1] } else { [1, 9] }))
  expect strong_patterns(search(cells, each(unordered_kinds))) == [:bunched, :bunched]
}

test "bunching goes by the neighbors that an average order has" {
  var rng = random.new(4), hits = 0
  var cells = boxed(List.filled_by(90, at => if at / 3 % 2 == 0 { [7, 1] } else { [1, 4] }))
  finding = search(cells, :code)[0]
  for _ in 0..400 {
    rng.shuffle(edit cells)
    cells.sort_by(cell => cell.text[..])
    hits += overlap_of(cells, :neighbors, finding.group).hits
  }

  expect finding.pattern == :bunched and (finding.overlap.hits * 400 - hits).abs() < 400
}

test "blocks of boxes that each have one group are counted as runs" {
  cells = boxed(List.filled_by(90, at => if at / 7 % 2 == 0 { [1, 0] } else { [0, 1] }))
  findings = search(cells, each(unordered_kinds))
  expect strong_patterns(findings) == [:neighbors, :neighbors]
  expect findings.map(finding => finding.overlap.members - finding.overlap.hits) == [7, 6]
}
