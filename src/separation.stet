// Searches one field's values for a pattern that picks out a group.
import ./chance { Overlap }

// Each round of a search reports well-mixed kits as beyond luck at most this often.
const false_alarm_rate = 0.01

const max_divisor = 12

// What one kit shows in the field. Groups are numbered from 0.
pub data Cell { text: Text, group: Size }

// What sort of values a field has. They're ordered as text, so numbers need leading zeros.
pub type Kind =
  | code      // a text whose order means nothing
  | ordered   // a count or a date
  | named     // a name, which may have a number in it
  | serial    // a number that's each kit's own
  | position  // a row's number, whose cells are given in the order that staff see

// A family of patterns to try.
type Test =
  | values     // each value by itself
  | stretches  // each stretch of values that one group has, since one serial number says nothing
  | ranges     // each range that reaches the first value or the last
  | remainders
  | characters
  | runs_by_value  // runs of one group, in the order of the values
  | runs_as_given  // the same, in the order of the cells
  | namesakes      // each of the sites that share a value, by itself
  | name_numbers   // stretches, ranges and remainders of each name's last run of digits

// What's tried for each kind of field, in rounds. Each round's patterns are judged by themselves,
// so that another's can't drown a clue. Of two patterns that tie, the first is the plainer.
table rounds_for(kind: Kind) -> List<List<Test>> {
  :code     => [[:values, :characters, :runs_by_value]]
  :ordered  => [[:values, :ranges, :characters, :runs_by_value]]
  :named    => [[:values, :ranges, :characters, :runs_by_value], [:namesakes], [:name_numbers]]
  :serial   => [[:stretches, :ranges, :remainders, :characters, :runs_by_value]]
  :position => [[:values, :ranges, :remainders, :characters, :runs_as_given]]
}

// A lone kit always has a number of its own, which tells nobody anything. Its own padding does.
table min_kits_in_split(kind: Kind) -> Int {
  :code or :ordered or :named => 1
  :serial or :position        => 2
}

// In a name, `between` and `remainder` are about its number.
pub type Pattern =
  | value(Text)
  | up_to(Text)
  | from(Text)
  | between(first: Text, last: Text)
  | remainder(divisor: Int, remainder: Int)
  | character(column: Int, u8)
  | neighbors         // The kit before it is in the group.
  | bunched           // So it is on average, among kits that have no one order.
  | own_values(Size)  // It shows one of this many values, which no other group does.

pub data Finding { group: Size, pattern: Pattern, overlap: Overlap, is_beyond_luck: Bool }

// Returns the strongest pattern for each group that has one. A pattern counts if luck can't explain
// it, or if it fits exactly one group, which is all that a short list can show. A stretch of serial
// numbers that luck can't explain is returned too, even if it isn't the strongest.
//
// Namesakes are sites whose names begin alike, so that their kits show one value. `namesakes` has
// those kits again, each with its site's full name.
pub fn find(
  cells: [Cell],
  kind: Kind,
  group_sizes: [Size],
  namesakes: [Cell] = [],
) -> List<Finding> {
  require group_sizes.all(size => size > 0)

  values = distinct_values(cells)
  if values.size < 2 and namesakes.is_empty() { return [] }

  search = Search { kind, cells, values, namesakes: distinct_values(namesakes), group_sizes }
  rounds = rounds_for(kind).map(tests => search.run_round(tests))
  var findings = List<Finding>()
  for group, own_count in own_values(values, group_sizes) {
    findings += search.findings_for(group, rounds, own_count)
  }

  findings
}

// What's searched. The values and the namesakes are in order of their text.
data Search {
  kind: Kind,
  cells: [Cell],
  values: [Value],
  namesakes: List<Value>,
  group_sizes: [Size],
}

fn Search.run_round(self, tests: [Test]) -> Round {
  var round = Round { kind: @kind, total: @cells.size, group_sizes: @group_sizes }
  for test in tests {
    match test {
      :values => {
        full_names = @full_names()
        round.try_values(@values, value => full_names.get((value.text, value.kits)) else value.text)
      }
      :stretches => round.stretches = round.try_stretches(@values)
      :ranges => {
        round.try_ranges(@values, value => :up_to(value.text))
        round.try_ranges(@values.reversed(), value => :from(value.text))
      }
      :remainders => round.try_remainders(@values)
      :characters => round.try_characters(@values)
      :runs_by_value => round.try_neighboring_values(@values)
      :runs_as_given => round.try_neighbors(@cells)
      :namesakes => round.try_values(@namesakes, namesake => namesake.text)
      :name_numbers => round.try_numbers(numbers_in(@values))
    }
  }

  round
}

// Each namesake's full name, by the value that it shows and its count of kits. If that's all of the
// value's kits, it's the better name for them.
fn Search.full_names(self) -> Map<(Str, Size), Str> {
  width = @values[0].text.size
  Map.of(@namesakes, namesake => ((namesake.text.first_bytes(width), namesake.kits), namesake.text))
}

// A group's findings are a perfect split, or else the strongest pattern of any round.
fn Search.findings_for(self, group: Size, rounds: [Round], own_count: Size?) -> List<Finding> {
  strongest = rounds.filter_map(round => round.strongest.get(group)).min_by(each => each.ln_chance)
  is_beyond_luck = rounds.any(round => round.has_clue_to(group))
  if strongest is some(best) and is_split(@kind, best.overlap) {
    return [best.finding(group, is_beyond_luck)]
  }

  if own_count is some(count) {
    members = @group_sizes[group]
    overlap = Overlap { total: @cells.size, members, matches: members, hits: members }
    return [Finding { group, pattern: :own_values(count), overlap, is_beyond_luck }]
  }

  if not is_beyond_luck { return [] }
  best = strongest else panic("a round that has a clue has a pattern")

  // A stretch says which kits to relabel, so it's given even after a stronger pattern. Like any
  // other, it's judged by the round that tried it.
  stretches = rounds.filter_map(round => {
    stretch = try round.stretches.get(group)
    if best.ln_chance < stretch.ln_chance <= round.ln_luck_limit() { stretch } else { none }
  })

  ([best] + stretches).map(each => each.finding(group, is_beyond_luck))
}

fn is_split(kind: Kind, overlap: Overlap) -> Bool {
  overlap.is_perfect() and overlap.members >= min_kits_in_split(kind)
}

// A value, and how many kits of each group show it.
data Value { text: Str, kits: Size, tallies: List<(Size, Size)> }

fn Value.new(text: Str, groups: [Size]) -> Value {
  sorted = groups.sorted()
  tallies: List<(Size, Size)> = sorted.chunks_by(group => group).map(run => (run[0], run.size))
  Value { text, kits: groups.size, tallies }
}

fn Value.only_group(self) -> Size? {
  if @tallies is [(group, _)] { group } else { none }
}

// What fraction of the value's kits are in a group. The tallies are in order of group.
fn Value.share_of(self, group: Size) -> F64 {
  at = @tallies.partition_point(tally => tally.0 < group)
  if @tallies.get(at) is some((found, kits)) and found == group {
    F64(kits) / F64(@kits)
  } else {
    0.0
  }
}

fn distinct_values(cells: [Cell]) -> List<Value> {
  var groups_by_text = Map<Str, List<Size>>()
  for cell in cells { groups_by_text.get_or_insert(cell.text, []).push(cell.group) }
  groups_by_text.map((text, groups) => Value(text, groups)).sorted_by(value => value.text)
}

// Returns the names' numbers, smallest first. Names may share one, or have none.
fn numbers_in(names: [Value]) -> List<Value> {
  var groups_by_number = Map<Str, List<Size>>()
  for name in names {
    edit groups = groups_by_number.get_or_insert(last_number(name.text) else continue, [])
    for (group, kits) in name.tallies { groups.grow_by(kits, group) }
  }

  numbers = groups_by_number.map((number, groups) => Value(number, groups))
  numbers.sorted_by(number => (number.text.size, number.text))
}

// The last run of digits, without its leading zeros.
fn last_number(name: Str) -> Str? {
  last = try name.bytes.find_last_where(byte => byte.is_digit())
  start = (name.bytes[..last].find_last_where(byte => not byte.is_digit()) else -1) + 1
  name[min(name.skip(start, "0"), last)..last + 1]
}

// For each group that shares no value with another, returns how many values it has, as long as
// they repeat. A group that's made from several lots has no single value to find.
fn own_values(values: [Value], group_sizes: [Size]) -> List<Size?> {
  var counts = List.filled(group_sizes.size, 0), shares = List.filled(group_sizes.size, false)
  for value in values {
    for (group, _) in value.tallies {
      counts[group] += 1
      if value.tallies.size > 1 { shares[group] = true }
    }
  }

  List.filled_by(group_sizes.size, group => {
    if shares[group] or counts[group] * 2 > group_sizes[group] { none } else { some(counts[group]) }
  })
}

data Candidate { pattern: Pattern, overlap: Overlap, ln_chance: F64 }

fn Candidate.finding(self, group: Size, is_beyond_luck: Bool) -> Finding {
  Finding { group, pattern: @pattern, overlap: @overlap, is_beyond_luck }
}

// The strongest pattern so far, for each group that has one.
type Strongest = Map<Size, Candidate>

// Of two that tie, it keeps the first.
fn keep_stronger(
  edit kept: Strongest,
  group: Size,
  overlap: Overlap,
  ln_chance: F64,
  pattern: fn() -> Pattern,
) {
  if kept.get(group) is some(best) and best.ln_chance <= ln_chance { return }
  kept[group] = Candidate { pattern: pattern(), overlap, ln_chance }
}

// Some tests that share one chance of a false alarm, and what they've found.
type Round {
  kind: Kind,
  total: Size,
  group_sizes: [Size],
  patterns_tried: Int = 0,
  strongest: Strongest = Map(),
  stretches: Strongest = Map(),  // of those that the `stretches` test tried
}

// `name_of` gives the text that a finding has for a value.
fn Round.try_values(edit self, values: [Value], name_of: fn(Value) -> Text) {
  @patterns_tried += values.size
  for value in values {
    for (group, hits) in value.tallies {
      @consider(group, hits, value.kits, () => :value(name_of(value)))
    }
  }
}

// Tries each stretch of values that one group has to itself. Any value could have begun one.
// Returns each group's strongest.
fn Round.try_stretches(edit self, values: [Value]) -> Strongest {
  @patterns_tried += values.size
  var found = Strongest()
  for stretch in values.chunks_by(value => value.only_group()) {
    group = stretch[0].only_group() else continue
    kits = stretch.sum(value => value.kits)
    (overlap, ln_chance) = @weigh(group, kits, kits) else continue
    (first, last) = (stretch[0].text, stretch[stretch.size - 1].text)
    keep_stronger(edit found, group, overlap, ln_chance, () => :between(first, last))
    keep_stronger(edit @strongest, group, overlap, ln_chance, () => :between(first, last))
  }

  found
}

// Tries each range that starts with the first value. A group's best range ends at one of its kits.
fn Round.try_ranges(edit self, values: [Value], ending_at: fn(Value) -> Pattern) {
  // A range of every kit would say nothing.
  ends = if values.sum(value => value.kits) == @total { values.size - 1 } else { values.size }
  @patterns_tried += ends
  var matches = 0, hits = List.filled(@group_sizes.size, 0)
  for value in values[..ends] {
    matches += value.kits
    for (group, kits) in value.tallies {
      hits[group] += kits
      @consider(group, hits[group], matches, () => ending_at(value))
    }
  }
}

// Tries the ranges and remainders that a serial field gets.
fn Round.try_numbers(edit self, numbers: [Value]) {
  if numbers.is_empty() { return }
  (lowest, highest) = (numbers[0].text, numbers[numbers.size - 1].text)
  _ = @try_stretches(numbers)
  @try_ranges(numbers, number => :between(lowest, number.text))
  @try_ranges(numbers.reversed(), number => :between(number.text, highest))
  @try_remainders(numbers)
}

fn Round.try_remainders(edit self, values: [Value]) {
  numbers = values.map(value => value.text.to_int() else panic("these values are numbers"))
  for divisor in 2..=max_divisor {
    @try_classes(
      values,
      numbers.map(number => number % divisor),
      class => :remainder(divisor, class),
    )
  }
}

fn Round.try_characters(edit self, values: [Value]) {
  for column in 0..values[0].text.size {
    @try_classes(
      values,
      values.map(value => Int(value.text[column])),
      class => :character(column, u8(class)),
    )
  }
}

// Tries each class of values, where `classes` gives each value's.
fn Round.try_classes(edit self, values: [Value], classes: [Int], pattern_of: fn(Int) -> Pattern) {
  if classes.all(class => class == classes[0]) { return }

  var matches = Map<Int, Int>(), hits = Map<(Int, Size), Int>()
  for at, value in values {
    matches.get_or_insert(classes[at], 0) += value.kits
    for (group, kits) in value.tallies { hits.get_or_insert((classes[at], group), 0) += kits }
  }

  @patterns_tried += matches.size
  for (class, group), kits in hits {
    @consider(group, kits, matches[class], () => pattern_of(class))
  }
}

// The runs test, which finds blocks of any length. If a group has m kits, the number that follow
// another of them is distributed as the hits of a pattern that matches m - 1.
fn Round.try_neighbors(edit self, cells: [Cell]) {
  @patterns_tried += 1
  var pairs = List.filled(@group_sizes.size, 0)
  for at in 1..cells.size {
    if cells[at].group == cells[at - 1].group { pairs[cells[at].group] += 1 }
  }

  for group, hits in pairs {
    @consider(group, hits, @group_sizes[group] - 1, () => :neighbors)
  }
}

// The same test, in the order of the values. Kits with one value have no order, so this takes the
// average over all that they could have. That's a count of runs only if a group shares no value.
fn Round.try_neighboring_values(edit self, values: [Value]) {
  @patterns_tried += 1
  var pairs = List.filled(@group_sizes.size, 0.0), shares = List.filled(@group_sizes.size, false)
  for at, value in values {
    for (group, kits) in value.tallies {
      before = if at == 0 { 0.0 } else { values[at - 1].share_of(group) }
      pairs[group] += (before + F64(kits - 1)) * F64(kits) / F64(value.kits)
      if kits < value.kits { shares[group] = true }
    }
  }

  for group, average in pairs {
    hits = average.round().to_int() else panic("there are fewer pairs than kits")
    pattern: Pattern = if shares[group] { :bunched } else { :neighbors }
    @consider(group, hits, @group_sizes[group] - 1, () => pattern)
  }
}

// Keeps a pattern if it's the group's strongest so far.
fn Round.consider(edit self, group: Size, hits: Size, matches: Size, pattern: fn() -> Pattern) {
  (overlap, ln_chance) = @weigh(group, hits, matches) else return
  keep_stronger(edit @strongest, group, overlap, ln_chance, pattern)
}

// Returns a pattern's counts and its chance by luck, or none if it's plainly too weak to report.
fn Round.weigh(self, group: Size, hits: Size, matches: Size) -> (Overlap, F64)? {
  overlap = Overlap { total: @total, members: @group_sizes[group], matches, hits }
  if not overlap.is_above_average() { return none }

  // The sum's first term is quick to get, and rules out most patterns.
  if not is_split(@kind, overlap) and overlap.ln_chance_of_exactly() > @ln_luck_limit() {
    return none
  }

  (overlap, overlap.ln_chance_of_at_least())
}

// Bonferroni's correction: the more patterns are tried, the rarer each has to be.
fn Round.ln_luck_limit(self) -> F64 {
  (false_alarm_rate / F64(@patterns_tried * @group_sizes.size)).ln()
}

fn Round.has_clue_to(self, group: Size) -> Bool {
  @strongest.get(group) is some(best) and best.ln_chance <= @ln_luck_limit()
}
