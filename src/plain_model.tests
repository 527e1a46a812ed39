// A slow, plain forecast to compare the program with. It's written from SPEC.md and NOTES.md, and
// imports none of the program. A total is known only by its names, such as "Road" and "Q1 2027".

// `names` has every group that the figure is in: its category, product, region, month, quarter and
// year.
pub data PlainFigure { names: List<Text>, last_year: Int }

// A lock is a total's name as the screen gives it, such as "Road, Q1 2027".
pub data Version { units: List<Int>, locks: Set<Text> }

pub data Model {
  figures: List<PlainFigure>,
  versions: List<Version>,
  at: Size = 0,
  saved: Version,
  // Whether a save has said "Not saved" since the last one that succeeded.
  has_failed_to_save: Bool = false,
  // The units before the latest step.
  previous: List<Int>,
  uses_last_year: Bool = false,
  keeps_regions: Bool = false,
  // What the latest edit's units were spread by, in order. It's empty if there was no choice.
  followed: List<Text> = [],
  // What the latest edit's message should say about rounding, if anything.
  remark: Text = "",
  // Every month that a figure may be in, from the earliest.
  months: List<Text>,
}

pub fn Model.new(
  take figures: List<PlainFigure>,
  take months: List<Text>,
  saved: Version,
) -> Model {
  Model { figures, months, versions: [saved], saved, previous: saved.units }
}

pub fn Model.now(self) -> read Version { @versions[@at] }

pub fn names_in(total: Str) -> List<Text> {
  if total == "Grand total" { [] } else { total.split_text(", ").map(name => "{name}") }
}

// Returns the positions of the figures that have all these names.
pub fn Model.beneath(self, names: [Text]) -> List<Int> {
  List.filled_by(@figures.size, i => i).filter(i => names.all(name => @figures[i].names.has(name)))
}

pub fn Model.is_frozen(self, i: Int) -> Bool {
  @now().locks.any(lock => names_in(lock).all(name => @figures[i].names.has(name)))
}

// Returns false if the edit is refused. Where the rules allow several results, this takes `offered`
// if it's one of them.
pub fn Model.type_over(edit self, names: [Text], target: Int, offered: [Int]) -> Bool {
  @followed = []
  @remark = ""
  var next = copy @now()
  parts = @beneath(names)
  free = parts.filter(i => not @is_frozen(i))
  sizes = free.map(i => next.units[i])
  difference = target - parts.sum(i => next.units[i])
  if difference == 0 { return not parts.is_empty() }
  if free.is_empty() or sizes.sum() + difference < 0 { return false }

  last_year = free.map(i => @figures[i].last_year)
  patterns = if @uses_last_year { [last_year, sizes] } else { [sizes, last_year] }
  even = List.filled(free.size, 1)
  weights = patterns.first_where(pattern => pattern.sum() > 0) else even
  for k, units in plain_spread(sizes, weights, sizes.sum() + difference) {
    next.units[free[k]] = units
  }

  (shares, scale) = exact_spread(sizes, weights, sizes.sum() + difference)
  var exact = ExactUnits { scaled: @now().units.map(units => units * scale), scale }
  for k, share in shares { exact.scaled[free[k]] = share }
  if not @keeps_totals(next.units, exact) {
    if offered.sum() != next.units.sum() or not @keeps_totals(offered, exact) {
      panic("{offered} is too far from {exact}")
    }

    next.units = copy offered
  }

  @remark = @remark_on(next.units, exact)
  if free.size > 1 { @followed = @patterns_followed(sizes, last_year, difference) }
  @take_step(next)
  true
}

// Each figure's exact value, multiplied by `scale`.
data ExactUnits { scaled: List<Int>, scale: Int }

fn Model.keeps_totals(self, units: [Int], exact: ExactUnits) -> Bool {
  @figures.all(figure => {
    [category, product, region, month, quarter, year] = figure.names else panic("it has six")
    always: List<List<Text>> = [
      figure.names,
      [category],
      [product],
      [product, region],
      [region, month],
    ]
    chosen: List<List<Text>> = if @keeps_regions {
      [[region], [region, year], [region, quarter]]
    } else {
      [[year], [quarter], [month]]
    }

    (always + chosen).all(total => @excess(total, units, exact).abs() < exact.scale)
  })
}

// How far a total is above its exact value, multiplied by the scale.
fn Model.excess(self, names: [Text], units: [Int], exact: ExactUnits) -> Int {
  @beneath(names).sum(i => units[i] * exact.scale - exact.scaled[i])
}

fn Model.remark_on(self, units: [Int], exact: ExactUnits) -> Text {
  var remark = "", furthest = exact.scale - 1
  regions = @figures.map(figure => figure.names[2])
  for name in if @keeps_regions { @months } else { regions } {
    excess = @excess([name], units, exact)
    if excess.abs() <= furthest { continue }
    furthest = excess.abs()
    tenths = (20 * furthest + exact.scale) / (2 * exact.scale)
    side = if excess > 0 { "above" } else { "below" }
    remark = "Rounding left {name} {tenths / 10}.{tenths % 10} {side} its share."
  }

  remark
}

fn Model.patterns_followed(self, sizes: [Int], last_year: [Int], difference: Int) -> List<Text> {
  if sizes.sum() == 0 and last_year.sum() == 0 { return ["evenly"] }
  if last_year.sum() == 0 or (sizes.sum() > 0 and not @uses_last_year) {
    return ["by current sizes"]
  }

  room = List.filled_by(sizes.size, i => if last_year[i] > 0 { sizes[i] } else { 0 }).sum()
  var followed = List<Text>()
  if difference > 0 or room > 0 { followed.push("by last year's pattern") }
  if -difference > room { followed.push("by current sizes") }
  followed
}

// Returns what the screen should say.
pub fn Model.put_back(edit self, names: [Text]) -> Text {
  parts = @beneath(names)
  if parts.is_empty() { return "There are no figures here." }
  changed = parts.filter(i => @now().units[i] != @saved.units[i])
  if changed.is_empty() { return "There's nothing to put back here." }
  free = changed.filter(i => not @is_frozen(i))
  if free.is_empty() {
    return "Refused: every changed figure here is frozen by a lock."
  }

  var next = copy @now()
  for i in free { next.units[i] = @saved.units[i] }
  from = parts.sum(i => @now().units[i]).with_commas()
  to = parts.sum(i => next.units[i]).with_commas()
  @take_step(next)

  message = "Put back {free.size.with_noun("figure")}: {from} → {to}."
  if free == changed { return message }
  "{message} Locks still freeze {(changed.size - free.size).with_noun("changed figure")}."
}

pub fn Model.set_lock(edit self, total: Str, is_locked: Bool) {
  var next = copy @now()
  if is_locked { next.locks.add(total) } else { next.locks.retain(lock => lock != total) }
  if next != @now() { @take_step(next) }
}

fn Model.take_step(edit self, take next: Version) {
  @versions.truncate(@at + 1)
  @versions.push(next)
  @go(1)
}

// Undo is -1 and redo is 1.
pub fn Model.go(edit self, steps: Int) {
  if not 0 <= @at + steps < @versions.size { return }
  @previous = @now().units
  @at += steps
}

pub fn Model.save(edit self) {
  @saved = @now()
  @previous = @now().units
  @has_failed_to_save = false
}

pub fn Model.is_unsaved(self) -> Bool { @has_failed_to_save or @now() != @saved }

// Returns what a cell with these figures shows: its number, and then its two marks.
pub fn Model.cell_text(self, parts: [Int]) -> Text {
  if parts.is_empty() { return "·" }
  units = parts.sum(i => @now().units[i])
  change = match (units - parts.sum(i => @saved.units[i])).sign() {
    1 => "▲"
    -1 => "▼"
    else => if @has_changed(parts, @saved.units) { "~" } else { " " }
  }

  frozen = parts.count(i => @is_frozen(i))
  lock = if frozen == 0 { "" } else if frozen < parts.size { "□" } else { "■" }
  "{units.with_commas()}{change}{lock}".trim()
}

pub fn Model.has_changed(self, parts: [Int], since: [Int]) -> Bool {
  parts.any(i => @now().units[i] != since[i])
}

// Rounds each exact share toward zero, and hands out the odd units one at a time.
fn apportioned(amount: Int, weights: [Int]) -> List<Int> {
  whole = weights.sum()
  var shares = weights.map(weight => amount.abs() * weight / whole)
  while shares.sum() < amount.abs() {
    losses = List.filled_by(shares.size, i => amount.abs() * weights[i] - shares[i] * whole)
    shares[losses.find(losses.max() else 0) else 0] += 1
  }

  shares.map(share => share * amount.sign())
}

// The rules in NOTES.md, followed slowly. Sizes are emptied one at a time, as each one runs out.
// Returns the sizes that are left, and the weights by which they share the rest of the difference.
fn after_emptying(sizes: [Int], weights: [Int], target: Int) -> (List<Int>, List<Int>) {
  var left = copy sizes, pattern = copy weights
  while left.sum() != target {
    if pattern.sum() == 0 { pattern = copy left }
    difference = target - left.sum()
    positions = List.filled_by(left.size, i => i)
    empty = positions.find_where(i => -difference * pattern[i] > left[i] * pattern.sum()) else break
    left[empty] = 0
    pattern[empty] = 0
  }

  (left, pattern)
}

// Gives out the odd units figure by figure, without looking at any total.
pub fn plain_spread(sizes: [Int], weights: [Int], target: Int) -> List<Int> {
  (left, pattern) = after_emptying(sizes, weights, target)
  if left.sum() == target { return left }
  shares = apportioned(target - left.sum(), pattern)
  List.filled_by(left.size, i => left[i] + shares[i])
}

// Returns the numerators of the exact values, and their denominator.
fn exact_spread(sizes: [Int], weights: [Int], target: Int) -> (List<Int>, Int) {
  (left, pattern) = after_emptying(sizes, weights, target)
  if left.sum() == target { return (left, 1) }
  whole = pattern.sum()
  (List.filled_by(left.size, i => left[i] * whole + (target - left.sum()) * pattern[i]), whole)
}
