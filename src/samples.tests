// Forecasts for the tests of several modules.
import ./forecast_file { Forecast }
import ./plan { Figure, Plan }
import ./scope { Place, Scope }
import ./totals { Totals }

// Bell isn't sold in the south, so some cells of a grid are empty.
pub const shop_text = """
  category,product,region,month,units,last_year
  Bikes,Road,North,2027-03,100,10
  Bikes,Road,North,2027-04,200,30
  Bikes,Road,South,2027-03,300,10
  Bikes,Road,South,2027-04,400,50
  Bikes,Cargo,North,2027-03,10,0
  Bikes,Cargo,South,2027-04,30,0
  Parts,Bell,North,2027-03,5,8
  Parts,Bell,North,2027-04,0,2

  """

pub fn shop() -> Forecast { forecast_file.parse(shop_text) }

pub const road = Scope { goods: :product(0, 0) }
pub const cargo = Scope { goods: :product(0, 1) }
pub const north = Scope { area: :region(0) }
pub const march = Scope { period: :month(2027 * 12 + 2) }

// A generated place. There are few, so that totals overlap, and the months cross a new year.
pub data Spot { product: Below4, is_south: Bool, month: Below6 }
pub type Below4 = Int where 0 <= it < 4
pub type Below6 = Int where 0 <= it < 6

pub fn Spot.place(self) -> Place {
  region = if @is_south { 1 } else { 0 }
  Place { category: @product / 2, product: @product, region, month: 2027 * 12 + 8 + @month }
}

pub data Row { spot: Spot, units: u16, last_year: u8 }

// Like a file, this has one figure for each place: that of the first row that names it.
pub fn plan_of(rows: [Row]) -> Plan {
  var figures = List<Figure>()
  for row in rows {
    place = row.spot.place()
    if not figures.any(figure => figure.place == place) {
      figures.push(Figure { place, units: row.units, last_year: row.last_year })
    }
  }

  Plan.of(figures) else panic("small figures fit")
}

// The totals of a plan that has just been loaded.
pub fn totals_of(plan: Plan) -> Totals { Totals.of(plan, plan.units.value, plan.units.value) }
