import ./samples { Below8, Row, north, shop, shop_text }

const header = "product,region,month,units\n"

fn problem(text: Str) -> Text {
  _ = parse(text) catch e { return e.message }
  "none"
}

test "a file is read into figures and names" {
  forecast = parse("""
    category,product,region,month,units,last_year
    Bikes,Road,North,2027-01,10,7
    Parts,Bell,South,2027-12,0,
    """)
  expect forecast.plan.units.value == [10, 0] and forecast.plan.last_year.value == [7, 0]
  expect forecast.plan.places[1] == Place { category: 1, product: 1, region: 1, month: 24335 }
  expect forecast.names.products == ["Road", "Bell"]
}

test "a spreadsheet's export is read, whatever the order of its columns" {
  text =
    "\u{feff}Units;Note;Month;Last Year;Region;Product\r\n 5 ;x;2027-03;4;Süd;\"A;B\"\r\n;;;;;\r\n"
  forecast = parse(text)
  expect forecast.plan.units.value == [5] and forecast.plan.last_year.value == [4]
  expect forecast.names == Names { categories: [], products: ["A;B"], regions: ["Süd"] }
}

test "a heading may have any kind of space around it, as a cell may" {
  space = each(" ", "\u{a0}", "\u{3000}")
  plan = parse("last_year{space},{space}locks,{header}7,all,A,N,2027-01,1").plan
  expect plan.last_year.value == [7] and plan.locks.has(grand_total)
}

test "what's in a name isn't taken for the separator" {
  expect parse("{header}\"p\t\n\t\n\t0\",N,2027-01,1\n").names.products == ["p\t\n\t\n\t0"]
}

test "a figure has to be a whole number" {
  units = each("", "-1", "1.5", "1e3", "x", "9223372036854775808")
  expect problem("{header}A,N,2027-01,{units}")
    == "line 2: units is \"{units}\", which isn't a whole number from 0 to 9223372036854775807"
}

test "a mistake is reported with its line" {
  expect problem("") == "the first line doesn't name a product column"
  expect problem("product,region,month\n") == "the first line doesn't name a units column"
  expect problem(header) == "it has no figures"
  expect problem("{header}A, ,2027-01,1") == "line 2: region is blank"
  expect problem("{header}A,N,2027-13,1")
    == "line 2: month is \"2027-13\", which isn't written like 2027-01"
  expect problem("{header}A,N,2027-01,1\nA ,N,2027-01,2")
    == "line 3: line 2 has the same product, region and month"
  expect problem("category,{header}X,A,N,2027-01,1\nY,A,N,2027-02,1")
    == "line 3: A is in another category on an earlier line"
  expect problem("{header}A,N,2027-01,1\nA,N").contains("line 3")
}

test "a spreadsheet's total row is refused, and a name that only begins with Total isn't" {
  parts = "{header}A,North,2027-01,10\nA,South,2027-01,20\n"
  expect problem("{parts}A,Total,2027-01,30")
    == "line 4: region is \"Total\", so remove total rows from the file"
  expect problem("{parts}GRAND TOTAL,North,2027-01,30")
    == "line 4: product is \"GRAND TOTAL\", so remove total rows from the file"
  expect parse("{parts}Total Care,North,2027-01,30").plan.units.sum() == 60
}

test "the first total row is named, however it's written and whatever else is wrong with it" (
  capitals: [Bool; 11],
  rows_above: Below8,
  has_other_cells: Bool,
) {
  var name = ""
  for i, char in each("total", "grand total").char_list() {
    name.push_char(if capitals[i] { char.upper_ascii() } else { char })
  }

  // A spreadsheet often leaves the rest of such a row blank.
  space = each("", " ", "\u{a0}")
  at = each(0..3)
  var cells: List<Text> = if has_other_cells {
    ["C", "A", "R0", "2027-01"]
  } else {
    ["", "", "", ""]
  }

  cells[at] = "{space}{name}{space}"
  parts = List.filled_by(rows_above, i => "C,A,R{i},2027-01,1\n").join("")
  column = ["category", "product", "region"][at]
  expect problem("category,{header}{parts}{cells.join(",")},9\nC,B,Total,2027-01,9")
    == "line {rows_above + 2}: {column} is \"{name}\", so remove total rows from the file"
}

test "no other name is taken for a total, nor is Total in another column" {
  name = each("Totals", "Subtotal", "Grand", "Grandtotal", "Grand  total", "Total A", "All regions")
  expect problem("Total,category,{header}Total,{name},{name},{name},2027-01,1") == "none"
}

test "the grand total has to fit in 64 bits" {
  largest = "{header}A,N,2027-01,{max_total}\n"
  expect problem("{largest}B,N,2027-01,0") == "none"
  expect problem("{largest}B,N,2027-01,1")
    == "its figures add up to more than 9,223,372,036,854,775,807"
}

test "no text makes the reader panic" (text: Text) { _ = problem(each("", header) + text) }

test "a file that's saved with no changes is the same" {
  expect updated(shop_text, shop().plan) == shop_text
}

test "saving keeps a spreadsheet's own columns, separator and line endings" {
  text = "\u{feff}Units;Note;Month;Region;Product\r\n5;\"x;\ny\";2027-03;Süd;A\r\n;;;;\r\n5;;2027-04;Süd;A\r\n"
  var plan = parse(text).plan
  _ = plan.set_total(grand_total, 15, :current, :months)
  expect updated(text, plan)
    == "\u{feff}Units;Note;Month;Region;Product\r\n8;\"x;\ny\";2027-03;Süd;A\r\n;;;;\r\n7;;2027-04;Süd;A\r\n"
}

test "a lock is written on each row beneath it, and erased when it's removed" {
  text = "{header}A,N,2027-01,1\nA,N,2027-04,2\nA,S,2027-01,3\n"
  var plan = parse(text).plan
  plan.lock(north)
  plan.lock(Scope { goods: :product(0, 0), period: :quarter(2027 * 4) })
  saved = updated(text, plan)
  expect saved.lines() == [
    "product,region,month,units,locks",
    "A,N,2027-01,1,region product+quarter",
    "A,N,2027-04,2,region",
    "A,S,2027-01,3,product+quarter",
  ]
  expect parse(updated(saved, parse(text).plan)).plan.locks.is_empty()
}

test "a first lock gives every row a cell, even an empty row or one with no line ending" {
  text = "\n{header},,,\n\nA,S,2027-01,\"2\"\nA,N,2027-01,1"
  var plan = parse(text).plan
  plan.lock(Scope { area: :region(1) })
  expect updated(text, plan)
    == "\nproduct,region,month,units,locks\n,,,,\n\nA,S,2027-01,\"2\",\nA,N,2027-01,1,region"
}

test "a lock that can't be understood is a mistake" {
  word = each("yes", "product+", "category")
  expect problem("locks,{header}{word},A,N,2027-01,1")
    == "line 2: locks has \"{word}\", which isn't \"all\" or like product+quarter"
}

test "what's saved is what's read back" (rows: List<(Row, u8)>, name: Text, target: u32) {
  var writer = csv.Writer.for_programs(each(',', ';', '\t'))
  var seen = Set<Place>()
  var choices = List<u8>()
  writer.write_row(["category", "product", "region", "month", "units", "last_year"])
  for (row, choice) in rows {
    place = row.spot.place()
    if not seen.add(place) { continue }
    choices.push(choice)
    month = "{place.month / 12}-{(place.month % 12 + 1).zero_pad(2)}"
    writer.write_row([
      "c{place.category}",
      "p{name}{place.product}",
      "r{place.region}",
      month,
      "{row.units}",
      "{row.last_year}",
    ])
  }

  if seen.is_empty() { return }
  var forecast = parse(writer.take_text())
  _ = forecast.plan.set_total(grand_total, target, :last_year, :months)
  for i, choice in choices {
    if choice < 24 { forecast.plan.lock(forecast.plan.places[i].scopes()[choice]) }
  }

  again = parse(updated(forecast.text, forecast.plan))
  expect again.plan == forecast.plan and again.names == forecast.names
}

test "a heading that holds another separator and a column's name survives a save" {
  separator = each(",", ";", "\t")
  heading = "Stock{each(",", ";", "\t")} {each("units", "month")}"
  text = "product,region,month,units,EXTRA\nA,N,2027-01,1,2\n".replace(",", separator)
  forecast = parse(text.replace("EXTRA", "\"{heading}\""))
  expect parse(updated(forecast.text, forecast.plan)).plan == forecast.plan
}

test "a missing column is named, whatever the separator" {
  expect problem("product;region;Stock, units;month\n")
    == "the first line doesn't name a units column"
}

test "a repeated heading isn't reported as a missing one" {
  expect problem("product;region;month;units;note;note\n")
    == "two columns have the same name, on line 1"
}

test "each of the 24 kinds of lock is read back as itself" {
  var plan = shop().plan
  plan.lock(plan.places[each(0..8)].scopes()[each(0..24)])
  expect parse(updated(shop_text, plan)).plan == plan
}

test "a heading that lists the other columns survives a save" {
  text = "product;region;month;units;\"key,product,region,month,units,id\"\nA;N;2027-01;1;x\n"
  plan = parse(text).plan
  expect parse(updated(text, plan)).plan == plan
}

test "a line break in a heading isn't taken for the file's line ending" {
  text = "product,region,month,units,\"Stock\ncode\"\r\nA,N,2027-01,1,x\r\n"
  expect updated(text, parse(text).plan) == text
}

// A cell in a column of the user's own, as some other program might write it.
data Note { pieces: List<Below8>, has_spare_quotes: Bool, is_before_empty_line: Bool }

fn Note.ending_row(self, separator: Str, ending: Str) -> Text {
  choices = [",", ";", "\t", "\"", "\n", "\r\n", " 007", ",product,region,month,units,"]
  text = "x" + @pieces.map(piece => choices[piece]).join("")
  is_quoted = @has_spare_quotes or [separator, "\"", "\n"].any(mark => text.contains(mark))
  written = if is_quoted { "\"" + text.replace("\"", "\"\"") + "\"" } else { text }
  written + ending.repeat(if @is_before_empty_line { 2 } else { 1 })
}

test "a save changes no byte outside the figures that changed" (notes: [Note; 3], target: u32) {
  separator = each(",", ";", "\t")
  ending = each("\n", "\r\n")
  var text: Text = each("", "\u{feff}")
  for i, row in ["\"product\",region,month,units,", "A,N,2027-01,UNITS,", "B,N,2027-01, 05 ,"] {
    text += row.replace(",", separator) + notes[i].ending_row(separator, ending)
  }

  var forecast = parse(text.replace("UNITS", "1"))
  _ = forecast.plan.set_total(Scope { goods: :product(0, 0) }, target, :current, :months)
  saved = updated(forecast.text, forecast.plan)
  expect saved == text.replace("UNITS", "{target}") and parse(saved).plan == forecast.plan

  // A first lock adds a column.
  forecast.plan.lock(Scope { goods: :product(0, 1) })
  expect parse(updated(saved, forecast.plan)).plan == forecast.plan
}

test "a file gets the same verdict, whatever its separator" (columns: List<Below8>) {
  headings = ["product", "region", "month", "units", "Units", "last_year", "locks", "note"]
  cells = ["A", "N", "2027-01", "1", "2", "x", "all", ""]
  text = columns.map(i => headings[i]).join(",") + "\n" + columns.map(i => cells[i]).join(",")
  expect problem(text.replace(",", each(";", "\t"))) == problem(text)
}
