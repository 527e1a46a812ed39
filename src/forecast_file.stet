// The forecast as a CSV file, with a row for each figure. README.md lists its columns.
import csv
import time
import unicode
import ./names { Names }
import ./plan { Figure, Plan, Units, max_total }
import ./scope { Place }

pub data Forecast { plan: Plan, names: Names }

// Why a file can't be loaded.
pub data Invalid { message: Text }

const required_columns = ["product", "region", "month", "units"]

pub fn parse(text: Str) -> Forecast {
  read_rows(text) catch csv.ParseError(e) { fail Invalid { message: "{e}" } }
}

fn read_rows(text: Str) -> Forecast {
  var reader = csv.named_reader(text, csv.guess_separator(text))
  reader.rename_columns(column_key)
  for column in required_columns {
    if not reader.names.has(column) {
      fail Invalid { message: "the first line doesn't name a {column} column" }
    }
  }

  var catalog = Catalog {}, figures = List<Figure>(), lines = Map<Place, Size>()
  while reader.next() {
    if is_blank(reader.row) { continue }
    place = catalog.place(reader)
    if lines.get(place) is some(earlier) {
      fail invalid(reader, "line {earlier} has the same product, region and month")
    }

    lines[place] = reader.line
    has_last_year = not cell(reader, "last_year").is_empty()
    last_year = if has_last_year { count(reader, "last_year") } else { 0 }
    figures.push(Figure { place, units: count(reader, "units"), last_year })
  }

  if figures.is_empty() { fail Invalid { message: "it has no figures" } }
  plan = Plan.of(figures)
    else fail Invalid { message: "its figures add up to more than {max_total.with_commas()}" }
  Forecast { plan, names: catalog.names() }
}

// "Last Year" is as good a heading as "last_year".
fn column_key(heading: Str) -> Text { heading.trim().lower_ascii().replace(" ", "_") }

// A spreadsheet writes an empty row as a line of commas.
fn is_blank(row: [Text]) -> Bool { row.all(text => text.is_blank()) }

fn invalid(reader: csv.Reader, problem: Str) -> Invalid {
  Invalid { message: "line {reader.line}: {problem}" }
}

// An optional column that the file doesn't have reads as blank.
fn cell(reader: csv.Reader, column: Str) -> Text { unicode.trim(reader.get(column) else "") }

fn count(reader: csv.Reader, column: Str) -> Units {
  text = cell(reader, column)
  if text.to_u64() is some(number) and Units.of(number) is some(units) { return units }
  fail invalid(reader, "{column} is \"{text}\", which isn't a whole number from 0 to {max_total}")
}

// The names that the file has used so far, each with its number.
type Catalog {
  categories: Map<Text, Size> = Map(),
  products: Map<Text, Size> = Map(),
  regions: Map<Text, Size> = Map(),
  category_of_product: Map<Size, Size> = Map(),
}

fn Catalog.place(edit self, reader: csv.Reader) -> Place {
  has_categories = reader.names.has("category")
  category = if has_categories { number_for(edit @categories, reader, "category") } else { 0 }
  product = number_for(edit @products, reader, "product")
  if @category_of_product.get_or_insert(product, category) != category {
    fail invalid(reader, "{cell(reader, "product")} is in another category on an earlier line")
  }

  region = number_for(edit @regions, reader, "region")
  text = cell(reader, "month")
  month = time.YearMonth.parse(text)
    else fail invalid(reader, "month is \"{text}\", which isn't written like 2027-01")
  Place { category, product, region, month: month.year * 12 + month.month - 1 }
}

fn Catalog.names(self) -> Names {
  Names { categories: @categories.keys(), products: @products.keys(), regions: @regions.keys() }
}

fn number_for(edit numbers: Map<Text, Size>, reader: csv.Reader, column: Str) -> Size {
  name = cell(reader, column)
  if name.is_empty() { fail invalid(reader, "{column} is blank") }
  next = numbers.size
  numbers.get_or_insert(name, next)
}
