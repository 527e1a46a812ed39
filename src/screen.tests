// Runs the view with no terminal, for the tests that press keys and read the screen.
import extra/term_ui as ui
import extra/tui
import ./app { App, Position }
import ./disk { read_shop_file, write_shop_file }
import ./forecast_file
import ./keyboard { down, escape, right }
import ./keys { KeyMemory }
import ./layout { Destination, Grouping }
import ./scope { Scope }
import ./view

// `path` is where it saves.
pub data Screen { app: App, memory: KeyMemory, session: ui.Session, path: Path = "shop.csv" }

const usual_size = (80, 24)

// Opens a forecast without touching the disk, so a save finds no file unless the test wrote one.
pub fn Screen.in_memory(text: Str, size: (Int, Int) = usual_size) -> Screen {
  app = App.new(forecast_file.parse(text), is_private: false)
  Screen { app, memory: KeyMemory.new(), session: ui.Session.new(size) }
}

// Opens whatever shop.csv holds now, as the next run would.
pub fn Screen.from_disk(size: (Int, Int) = usual_size) -> Screen {
  Screen.in_memory(read_shop_file(), size)
}

// Writes a forecast to shop.csv, and opens that.
pub fn Screen.on_disk(text: Str) -> Screen {
  write_shop_file(text)
  Screen.from_disk()
}

// Returns a second screen in the same state, to try other keys on.
pub fn Screen.twin(self, size: (Int, Int)) -> Screen {
  Screen { app: @app, memory: @memory, session: ui.Session.new(size), path: @path }
}

// The keys of one call arrive together.
pub fn Screen.frame(edit self, keys: Str) -> tui.Frame {
  @session.advance(1ms)
  @session.send_keys(keys, uses_alt: false)
  @session.render((edit provider) => with ui.View = edit provider {
    view.show(edit @app, edit @memory, @path)
  })
}

// Types the keys, and returns the text on the screen with each run of spaces as one.
pub fn Screen.press(edit self, keys: Str) -> Text {
  @frame(keys).text().lines().map(line => line.words().list().join(" ")).join("\n")
}

// These lead to a cell in the usual layout. In the bike shop, the figure is Road bike, North,
// Jan 2027, which is 90, and the quarter that it's in is 310.
pub const first_figure = Position { row: 3, column: 2 }
pub const to_first_figure = down.repeat(3) + right.repeat(2)
pub const to_first_quarter = down.repeat(3) + right

pub fn regrouping_keys(grouping: Grouping, to: Destination) -> Text {
  "g" + down.repeat(Int(grouping)) + ["r", "c", "a"][Int(to)] + escape
}

pub fn Screen.units(self) -> List<Int> { @app.book.plan.units.map(units => Int(units)) }

// In the bike shop, Road bike's figures for January, in the north and the south.
pub fn Screen.north_and_south(self) -> (Int, Int) { (@units()[0], @units()[12]) }

// Returns each total that these groupings make, in the order of the file.
pub fn Screen.totals_by(self, groupings: [Grouping]) -> List<Int> {
  var totals = Map<Scope, Int>()
  for i, place in @app.book.plan.places.value {
    var total = Scope {}
    for grouping in groupings { total = grouping.narrow(total, place) }
    totals.get_or_insert(total, 0) += @app.book.plan.units[i]
  }

  totals.values()
}

// Returns the names of a cell's row and column.
pub fn Screen.names_at(self, at: Position) -> List<Text> {
  groups = @app.grid.rows[at.row].path + @app.grid.columns[at.column].path
  groups.map(group => @app.names.describe(group))
}

// Returns the words on the screen that have this foreground and background.
pub fn words_in(frame: tui.Frame, color: tui.Color, background: tui.Color) -> Text {
  runs = frame.runs().flat_map(row => row)
  matching = runs.filter(run => run.style.color == color and run.style.background == background)
  matching.map(run => run.text).join(" ").words().list().join(" ")
}

pub fn has_marks(text: Str) -> Bool { ["▲", "▼", "~"].any(mark => text.contains(mark)) }
