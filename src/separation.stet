// Searches one field's values for a pattern that picks out a group.
import ./chance { Overlap }

// Each round of a search reports well-mixed kits as beyond luck at most this often.
const false_alarm_rate = 0.01

const max_divisor = 12

// What one kit shows in the field. Groups are numbered from 0.
pub data Cell { text: Text, group: Size }

// Which patterns make sense for a field. Values are ordered as text, so numbers need leading zeros.
pub table Kind | is_ordered: Bool | is_counted: Bool {
  code         | false            | false
  ordered      | true             | false
  named        | true             | false  // its last run of digits is tried as a number too
  serial       | true             | true   // each kit has its own
  position     | true             | true   // its neighbors are the cells' own, as given
}

// In a name, `between` and `remainder` are about its number.
pub type Pattern =
  | value(Text)
  | up_to(Text)
  | from(Text)
  | between(first: Text, last: Text)
  | remainder(divisor: Int, remainder: Int)
  | character(column: Int, u8)
  | neighbors         // The kit before it is in the group.
  | bunched           // So it is on average, among kits that have no one order.
  | own_values(Size)  // It shows one of this many values, which no other group does.

pub data Finding { group: Size, pattern: Pattern, overlap: Overlap, is_beyond_luck: Bool }

// Returns the strongest pattern for each group that has one. A pattern counts if luck can't explain
// it, or if it fits exactly one group, which is all that a short list can show. A stretch of serial
// numbers that luck can't explain is returned too, even if it isn't the strongest.
//
// For names, `parts` has some kits again, each with a fuller name that begins with its cell's.
pub fn find(cells: [Cell], kind: Kind, group_sizes: [Size], parts: [Cell] = []) -> List<Finding> {
  require group_sizes.all(size => size > 0)

  values = distinct_values(cells)
  if values.size < 2 and parts.is_empty() { return [] }

  var search = Search {
    kind,
    total: cells.size,
    group_sizes,
    best: List.filled(group_sizes.size, none),
    stretches: List.filled(group_sizes.size, none),
    is_beyond_luck: List.filled(group_sizes.size, false),
    least_ln_chances: List.filled(group_sizes.size, 0.0),
  }

  if kind is :serial {
    // One serial number says nothing, so the stretch that it begins is tried in its place.
    search.try_stretches(values)
    search.stretches = search.best
  } else {
    search.try_values(values)
  }

  if kind.is_ordered {
    search.try_ranges(values, value => :up_to(value.text))
    search.try_ranges(values.reversed(), value => :from(value.text))
  }

  if kind.is_counted { search.try_remainders(values) }
  search.try_characters(values)
  if kind is :position {
    search.try_neighbors(cells)
  } else {
    search.try_neighboring_values(values)
  }

  search.end_round()
  if kind is :named {
    search.start_round()
    search.try_parts(distinct_values(parts), values[0].text.size)
    search.end_round()

    search.start_round()
    search.try_numbers(numbers_in(values))
    search.end_round()
  }

  search.findings(own_values(values, group_sizes))
}

// A value, and how many kits of each group show it.
data Value { text: Str, kits: Size, tallies: List<(Size, Size)> }

fn Value.new(text: Str, groups: [Size]) -> Value {
  sorted = groups.sorted()
  tallies: List<(Size, Size)> = sorted.chunks_by(group => group).map(run => (run[0], run.size))
  Value { text, kits: groups.size, tallies }
}

fn Value.only_group(self) -> Size? {
  if @tallies is [(group, _)] { group } else { none }
}

// What fraction of the value's kits are in a group. The tallies are in order of group.
fn Value.share_of(self, group: Size) -> F64 {
  at = @tallies.partition_point(tally => tally.0 < group)
  if @tallies.get(at) is some((found, kits)) and found == group {
    F64(kits) / F64(@kits)
  } else {
    0.0
  }
}

fn distinct_values(cells: [Cell]) -> List<Value> {
  var groups_by_text = Map<Str, List<Size>>()
  for cell in cells { groups_by_text.get_or_insert(cell.text, []).push(cell.group) }
  groups_by_text.map((text, groups) => Value(text, groups)).sorted_by(value => value.text)
}

// Returns the names' numbers, smallest first. Names may share one, or have none.
fn numbers_in(names: [Value]) -> List<Value> {
  var groups_by_number = Map<Str, List<Size>>()
  for name in names {
    edit groups = groups_by_number.get_or_insert(last_number(name.text) else continue, [])
    for (group, kits) in name.tallies { groups.grow_by(kits, group) }
  }

  numbers = groups_by_number.map((number, groups) => Value(number, groups))
  numbers.sorted_by(number => (number.text.size, number.text))
}

// The last run of digits, without its leading zeros.
fn last_number(name: Str) -> Str? {
  last = try name.bytes.find_last_where(byte => byte.is_digit())
  start = (name.bytes[..last].find_last_where(byte => not byte.is_digit()) else -1) + 1
  name[min(name.skip(start, "0"), last)..last + 1]
}

// For each group that shares no value with another, returns how many values it has, as long as
// they repeat. A group that's made from several lots has no single value to find.
fn own_values(values: [Value], group_sizes: [Size]) -> List<Size?> {
  var counts = List.filled(group_sizes.size, 0), shares = List.filled(group_sizes.size, false)
  for value in values {
    for (group, _) in value.tallies {
      counts[group] += 1
      if value.tallies.size > 1 { shares[group] = true }
    }
  }

  List.filled_by(group_sizes.size, group => {
    if shares[group] or counts[group] * 2 > group_sizes[group] { none } else { some(counts[group]) }
  })
}

data Candidate { pattern: Pattern, overlap: Overlap, ln_chance: F64 }

type Search {
  kind: Kind,
  total: Size,
  group_sizes: [Size],
  best: List<Candidate?>,
  stretches: List<Candidate?>,  // each group's best stretch of serial numbers
  is_beyond_luck: List<Bool>,
  patterns_tried: Int = 0,      // in this round
  least_ln_chances: List<F64>,  // each group's, in this round
}

fn Search.try_values(edit self, values: [Value]) {
  @patterns_tried += values.size
  for value in values {
    for (group, hits) in value.tallies {
      @consider(group, hits, value.kits, () => :value(value.text))
    }
  }
}

// Tries each part of a value by itself. The first `width` bytes of its text are that value.
fn Search.try_parts(edit self, parts: [Value], width: Size) {
  // A part that has all of its value's kits is the better name for them.
  fuller = Map.of(parts, part => ((part.text.first_bytes(width), part.kits), part.text))
  for edit candidate in @best {
    if edit candidate is some(best)
        and best.pattern is :value(text)
        and fuller.get((text[..], best.overlap.matches)) is some(full) {
      best.pattern = :value(full)
    }
  }

  @try_values(parts)
}

// Tries each stretch of values that one group has to itself. Any value could have begun one.
fn Search.try_stretches(edit self, values: [Value]) {
  @patterns_tried += values.size
  for stretch in values.chunks_by(value => value.only_group()) {
    group = stretch[0].only_group() else continue
    kits = stretch.sum(value => value.kits)
    @consider(group, kits, kits, () => :between(stretch[0].text, stretch[stretch.size - 1].text))
  }
}

// Tries each range that starts with the first value. A group's best range ends at one of its kits.
fn Search.try_ranges(edit self, values: [Value], ending_at: fn(Value) -> Pattern) {
  // A range of every kit would say nothing.
  ends = if values.sum(value => value.kits) == @total { values.size - 1 } else { values.size }
  @patterns_tried += ends
  var matches = 0, hits = List.filled(@group_sizes.size, 0)
  for value in values[..ends] {
    matches += value.kits
    for (group, kits) in value.tallies {
      hits[group] += kits
      @consider(group, hits[group], matches, () => ending_at(value))
    }
  }
}

// Tries the ranges and remainders that a serial field gets.
fn Search.try_numbers(edit self, numbers: [Value]) {
  if numbers.is_empty() { return }
  (lowest, highest) = (numbers[0].text, numbers[numbers.size - 1].text)
  @try_stretches(numbers)
  @try_ranges(numbers, number => :between(lowest, number.text))
  @try_ranges(numbers.reversed(), number => :between(number.text, highest))
  @try_remainders(numbers)
}

fn Search.try_remainders(edit self, values: [Value]) {
  numbers = values.map(value => value.text.to_int() else panic("these values are numbers"))
  for divisor in 2..=max_divisor {
    @try_classes(
      values,
      numbers.map(number => number % divisor),
      class => :remainder(divisor, class),
    )
  }
}

fn Search.try_characters(edit self, values: [Value]) {
  for column in 0..values[0].text.size {
    @try_classes(
      values,
      values.map(value => Int(value.text[column])),
      class => :character(column, u8(class)),
    )
  }
}

// Tries each class of values, where `classes` gives each value's.
fn Search.try_classes(edit self, values: [Value], classes: [Int], pattern_of: fn(Int) -> Pattern) {
  if classes.all(class => class == classes[0]) { return }

  var matches = Map<Int, Int>(), hits = Map<(Int, Size), Int>()
  for at, value in values {
    matches.get_or_insert(classes[at], 0) += value.kits
    for (group, kits) in value.tallies { hits.get_or_insert((classes[at], group), 0) += kits }
  }

  @patterns_tried += matches.size
  for (class, group), kits in hits {
    @consider(group, kits, matches[class], () => pattern_of(class))
  }
}

// The runs test, which finds blocks of any length. If a group has m kits, the number that follow
// another of them is distributed as the hits of a pattern that matches m - 1.
fn Search.try_neighbors(edit self, cells: [Cell]) {
  @patterns_tried += 1
  var pairs = List.filled(@group_sizes.size, 0)
  for at in 1..cells.size {
    if cells[at].group == cells[at - 1].group { pairs[cells[at].group] += 1 }
  }

  for group, hits in pairs {
    @consider(group, hits, @group_sizes[group] - 1, () => :neighbors)
  }
}

// The same test, in the order of the values. Kits with one value have no order, so this takes the
// average over all that they could have. That's a count of runs only if a group shares no value.
fn Search.try_neighboring_values(edit self, values: [Value]) {
  @patterns_tried += 1
  var pairs = List.filled(@group_sizes.size, 0.0), shares = List.filled(@group_sizes.size, false)
  for at, value in values {
    for (group, kits) in value.tallies {
      before = if at == 0 { 0.0 } else { values[at - 1].share_of(group) }
      pairs[group] += (before + F64(kits - 1)) * F64(kits) / F64(value.kits)
      if kits < value.kits { shares[group] = true }
    }
  }

  for group, average in pairs {
    hits = average.round().to_int() else panic("there are fewer pairs than kits")
    pattern: Pattern = if shares[group] { :bunched } else { :neighbors }
    @consider(group, hits, @group_sizes[group] - 1, () => pattern)
  }
}

// Keeps a pattern if it's the group's best so far. Of two that tie, the first is the plainer.
fn Search.consider(edit self, group: Size, hits: Size, matches: Size, pattern: fn() -> Pattern) {
  overlap = Overlap { total: @total, members: @group_sizes[group], matches, hits }
  if not overlap.is_above_average() { return }

  // The sum's first term is quick to get, and rules out most patterns.
  if not @is_separated(overlap) and overlap.ln_chance_of_exactly() > @ln_luck_limit() { return }
  ln_chance = overlap.ln_chance_of_at_least()
  @least_ln_chances[group] = min(@least_ln_chances[group], ln_chance)
  if @best[group] is some(best) and best.ln_chance <= ln_chance { return }
  @best[group] = Candidate { pattern: pattern(), overlap, ln_chance }
}

// A lone kit always has a number of its own, which tells nobody anything. Its own padding does.
fn Search.is_separated(self, overlap: Overlap) -> Bool {
  overlap.is_perfect() and (overlap.members >= 2 or not @kind.is_counted)
}

// Bonferroni's correction: the more patterns are tried, the rarer each has to be.
fn Search.ln_luck_limit(self) -> F64 {
  (false_alarm_rate / F64(@patterns_tried * @group_sizes.size)).ln()
}

// Each round's patterns are judged by themselves, so that another's can't drown a clue.
fn Search.start_round(edit self) {
  @patterns_tried = 0
  @least_ln_chances = List.filled(@group_sizes.size, 0.0)
}

fn Search.end_round(edit self) {
  if @patterns_tried == 0 { return }
  for group, ln_chance in @least_ln_chances {
    if ln_chance <= @ln_luck_limit() { @is_beyond_luck[group] = true }
  }
}

fn Search.findings(self, own_value_counts: [Size?]) -> List<Finding> {
  var findings = List<Finding>()
  for group, candidate in @best {
    is_beyond_luck = @is_beyond_luck[group]
    if candidate is some(best) and @is_separated(best.overlap) {
      findings.push(Finding { group, pattern: best.pattern, overlap: best.overlap, is_beyond_luck })
    } else if own_value_counts[group] is some(count) {
      members = @group_sizes[group]
      overlap = Overlap { total: @total, members, matches: members, hits: members }
      findings.push(Finding { group, pattern: :own_values(count), overlap, is_beyond_luck })
    } else if is_beyond_luck and candidate is some(best) {
      findings.push(Finding { group, pattern: best.pattern, overlap: best.overlap, is_beyond_luck })
      if @stretches[group] is some(stretch)
          and best.ln_chance < stretch.ln_chance <= @ln_luck_limit() {
        findings.push(Finding {
          group,
          pattern: stretch.pattern,
          overlap: stretch.overlap,
          is_beyond_luck,
        })
      }
    }
  }

  findings
}
