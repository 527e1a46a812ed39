// Forecasts and generated inputs for the tests of several modules.
import ./forecast_file { Forecast }
import ./plan { Figure, Plan }
import ./scope { Place, Scope }
import ./totals { Totals }

// Bell isn't sold in the south, so some cells of a grid are empty.
pub const shop_text = """
  category,product,region,month,units,last_year
  Bikes,Road,North,2027-03,100,10
  Bikes,Road,North,2027-04,200,30
  Bikes,Road,South,2027-03,300,10
  Bikes,Road,South,2027-04,400,50
  Bikes,Cargo,North,2027-03,10,0
  Bikes,Cargo,South,2027-04,30,0
  Parts,Bell,North,2027-03,5,8
  Parts,Bell,North,2027-04,0,2

  """

pub fn shop() -> Forecast { forecast_file.parse(shop_text) }

pub const road = Scope { goods: :product(0, 0) }
pub const cargo = Scope { goods: :product(0, 1) }
pub const north = Scope { area: :region(0) }
pub const march = Scope { period: :month(2027 * 12 + 2) }

pub const bike_shop_text: Str = embed "../examples/bike-shop.csv"

pub const medium_bike = "Trailblazer full-suspension mountain bike 29in, medium"
pub const large_bike = "Trailblazer full-suspension mountain bike 29in, large"
pub const baltics = "Northern Europe and the Baltics"

// A forecast for a quarter, in which each figure is 1,200 and was 1,100 last year.
pub fn file_naming(products: [Str], regions: [Str]) -> Text {
  var text = "category,product,region,month,units,last_year\n"
  for product in products {
    for region in regions {
      for month in 1..=3 {
        text.add("Mountain bikes,\"{product}\",\"{region}\",2027-0{month},1200,1100\n")
      }
    }
  }

  text
}

pub fn look_alikes_file() -> Text {
  file_naming([medium_bike, large_bike], [baltics, "Northern Europe and Iceland"])
}

// Generated choices.
pub type Below4 = Int where 0 <= it < 4
pub type Below6 = Int where 0 <= it < 6
pub type Below8 = Int where 0 <= it < 8
pub type Below10 = Int where 0 <= it < 10
pub type Below24 = Int where 0 <= it < 24

// The width of a screen.
pub type Columns = Int where 30 <= it <= 120

// Names have words, numbers, wide characters and tabs, and may go on for lines without a space.
pub type NamePart = word(Below24) | number(u16) | wide(Below8) | space | comma | tab

pub fn name_from(parts: [NamePart]) -> Text {
  texts: List<Text> = parts.map(part => match part {
    :word(size) => "m".repeat(size + 1)
    :number(value) => "v{Int(value).with_commas()}"
    :wide(size) => "車".repeat(size + 1)
    :space => " "
    :comma => ", "
    :tab => "\t"
  })

  "A{texts.join("")}z"
}

// A generated place. There are few, so that totals overlap, and the months cross a new year.
pub data Spot { product: Below4, is_south: Bool, month: Below6 }

pub fn Spot.place(self) -> Place {
  region = if @is_south { 1 } else { 0 }
  Place { category: @product / 2, product: @product, region, month: 2027 * 12 + 8 + @month }
}

pub data Row { spot: Spot, units: u16, last_year: u8 }

// Like a file, this has one figure for each place: that of the first row that names it.
pub fn plan_of(rows: [Row]) -> Plan {
  var figures = List<Figure>()
  for row in rows {
    place = row.spot.place()
    if not figures.any(figure => figure.place == place) {
      figures.push(Figure { place, units: row.units, last_year: row.last_year })
    }
  }

  Plan.of(figures) else panic("small figures fit")
}

// The totals of a plan that has just been loaded.
pub fn totals_of(plan: Plan) -> Totals { Totals.of(plan, plan.units.value, plan.units.value) }
