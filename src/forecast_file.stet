// The forecast as a CSV file, with a row for each figure. README.md lists its columns.
import csv
import time
import unicode
import ./layout { Grouping }
import ./names { Names }
import ./plan { Figure, Plan, Units, max_total }
import ./scope { Place, Scope, grand_total }

// `text` is the file that the others were read from.
pub data Forecast { plan: Plan, names: Names, text: Text }

// Why a file can't be loaded.
pub data Invalid { message: Text }

const required_columns = ["product", "region", "month", "units"]
const separators: [csv.Separator; 3] = [',', ';', '\t']

pub fn parse(text: Str) -> Forecast {
  read_rows(text) catch csv.ParseError(e) { fail Invalid { message: "{e}" } }
}

fn read_rows(text: Str) -> Forecast {
  separator = separator_of(text)
  keys = column_keys(text, separator)
  for column in required_columns {
    if not keys.has(column) {
      fail Invalid { message: "the first line doesn't name a {column} column" }
    }
  }

  var reader = csv.named_reader(text, separator)
  reader.rename_columns(column_key)
  var catalog = Catalog {}, figures = List<Figure>(), lines = Map<Place, Size>()
  var locks = Set<Scope>()
  while reader.next() {
    if is_blank(reader.row) { continue }
    refuse_total_row(reader)
    place = catalog.place(reader)
    if lines.get(place) is some(earlier) {
      fail invalid(reader, "line {earlier} has the same product, region and month")
    }

    lines[place] = reader.line
    has_last_year = not cell(reader, "last_year").is_empty()
    last_year = if has_last_year { count(reader, "last_year") } else { 0 }
    figures.push(Figure { place, units: count(reader, "units"), last_year })
    locks.extend(locks_in_row(reader, place))
  }

  if figures.is_empty() { fail Invalid { message: "it has no figures" } }
  var plan = Plan.of(figures)
    else fail Invalid { message: "its figures add up to more than {max_total.with_commas()}" }
  for lock in locks { plan.lock(lock) }
  Forecast { plan, names: catalog.names(), text }
}

// Returns the file that a plan was read from, with the plan's units and locks in it. The rest is
// left as it was written, down to its quotes, so that it's read in the same way next time.
pub fn updated(text: Str, plan: Plan) -> Text {
  write_rows(text, plan) catch e { panic("the file was read once already: {e}") }
}

fn write_rows(text: Str, plan: Plan) -> Text {
  separator = separator_of(text)
  var reader = csv.named_reader(text, separator), changes = List<csv.Change>(), at = 0
  reader.rename_columns(column_key)
  units_at = reader.names.find("units") else panic("the column is required")
  locks_at = reader.names.find("locks")
  if locks_at is none and not plan.locks.is_empty() {
    return updated(with_locks_column(text, separator), plan)
  }

  while reader.next() {
    var locks = ""
    if not is_blank(reader.row) {
      if count(reader, "units") != plan.units[at] {
        changes.push(:set(reader.row_number, units_at, "{plan.units[at]}"))
      }

      locks = lock_words(plan, plan.places[at])
      at += 1
    }

    if locks_at is some(column) and reader.row[column] != locks {
      changes.push(:set(reader.row_number, column, locks))
    }
  }

  csv.with_changes(text, csv.Writer.for_programs(separator), changes)
}

// Each new cell holds a space for now, since `with_changes` won't add one that's empty.
fn with_locks_column(text: Str, separator: csv.Separator) -> Text {
  var reader = csv.reader(text, separator), changes = List<csv.Change>()
  while reader.next() {
    value = if changes.is_empty() { "locks" } else { " " }
    changes.push(:set(reader.row_number, reader.row.size, value))
  }

  csv.with_changes(text, csv.Writer.for_programs(separator), changes)
}

// A row lists the locks that are over it, each by the groupings that it shares with the row. So
// "product+quarter" is a lock on the total of this row's product and quarter, in all regions.
fn lock_words(plan: Plan, place: Place) -> Text {
  place.scopes().filter(scope => plan.locks.has(scope)).map(lock_word).join(" ")
}

fn lock_word(lock: Scope) -> Text {
  var groupings = List<Grouping>()
  match lock.goods {
    :all => {}
    :category(_) => groupings.push(:category)
    :product(_, _) => groupings.push(:product)
  }

  if lock.area is :region(_) { groupings.push(:region) }
  match lock.period {
    :all => {}
    :year(_) => groupings.push(:year)
    :quarter(_) => groupings.push(:quarter)
    :month(_) => groupings.push(:month)
  }

  if groupings.is_empty() { "all" } else { groupings.map(grouping => grouping.name).join("+") }
}

fn locks_in_row(reader: csv.Reader, place: Place) -> List<Scope> {
  cell(reader, "locks")
    .words()
    .map(
      word => read_lock(word, place, reader.names.has("category")) else fail invalid(
        reader,
        "locks has \"{word}\", which isn't \"all\" or like product+quarter",
      )
    )
}

fn read_lock(word: Str, place: Place, has_categories: Bool) -> Scope? {
  if word == "all" { return grand_total }
  var lock = grand_total
  for name in word.split('+') {
    grouping = try Grouping.from_name(name)
    if grouping is :category and not has_categories { return none }
    lock = grouping.narrow(lock, place)
  }

  lock
}

// Goes by the headings alone, so that nothing in the rows can change the answer after a save. It
// takes the separator that finds the most required columns, since a comma finds one in "Stock,
// units".
fn separator_of(text: Str) -> csv.Separator {
  var best = separators[0], most = 0
  for separator in separators {
    keys = column_keys(text, separator) catch _ { continue }
    found = required_columns.count(column => keys.has(column))
    if found > most { (best, most) = (separator, found) }
  }

  best
}

// Unlike `csv.named_reader`, this reads a first line that repeats a heading.
fn column_keys(text: Str, separator: csv.Separator) -> List<Text> {
  var reader = csv.reader(text, separator)
  if reader.next() { reader.row.map(heading => column_key(heading)) } else { [] }
}

// "Last Year" is as good a heading as "last_year".
fn column_key(heading: Str) -> Text { unicode.trim(heading).lower_ascii().replace(" ", "_") }

// A spreadsheet writes an empty row as a line of commas.
fn is_blank(row: [Text]) -> Bool { row.all(text => text.is_blank()) }

// A spreadsheet's total would be counted on top of its parts. Such a row often has blank cells too,
// so this comes before the other checks.
fn refuse_total_row(reader: csv.Reader) {
  for column in ["category", "product", "region"] {
    name = cell(reader, column)
    if name.equals_no_case_ascii("total") or name.equals_no_case_ascii("grand total") {
      fail invalid(reader, "{column} is \"{name}\", so remove total rows from the file")
    }
  }
}

fn invalid(reader: csv.Reader, problem: Str) -> Invalid {
  Invalid { message: "line {reader.line}: {problem}" }
}

// An optional column that the file doesn't have reads as blank.
fn cell(reader: csv.Reader, column: Str) -> Text { unicode.trim(reader.get(column) else "") }

fn count(reader: csv.Reader, column: Str) -> Units {
  text = cell(reader, column)
  if text.to_u64() is some(number) and Units.of(number) is some(units) { return units }
  fail invalid(reader, "{column} is \"{text}\", which isn't a whole number from 0 to {max_total}")
}

// The names that the file has used so far, each with its number.
type Catalog {
  categories: Map<Text, Size> = Map(),
  products: Map<Text, Size> = Map(),
  regions: Map<Text, Size> = Map(),
  category_of_product: Map<Size, Size> = Map(),
}

fn Catalog.place(edit self, reader: csv.Reader) -> Place {
  has_categories = reader.names.has("category")
  category = if has_categories { number_for(edit @categories, reader, "category") } else { 0 }
  product = number_for(edit @products, reader, "product")
  if @category_of_product.get_or_insert(product, category) != category {
    fail invalid(reader, "{cell(reader, "product")} is in another category on an earlier line")
  }

  region = number_for(edit @regions, reader, "region")
  text = cell(reader, "month")
  month = time.YearMonth.parse(text)
    else fail invalid(reader, "month is \"{text}\", which isn't written like 2027-01")
  Place { category, product, region, month: month.year * 12 + month.month - 1 }
}

fn Catalog.names(self) -> Names {
  Names { categories: @categories.keys(), products: @products.keys(), regions: @regions.keys() }
}

fn number_for(edit numbers: Map<Text, Size>, reader: csv.Reader, column: Str) -> Size {
  name = cell(reader, column)
  if name.is_empty() { fail invalid(reader, "{column} is blank") }
  next = numbers.size
  numbers.get_or_insert(name, next)
}
