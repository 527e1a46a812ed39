// Runs each command of the built program on 240,000 figures.
import io
import ./driver { Driver }

fn forecast() -> Text {
  var text = "category,product,region,month,units,last_year\n"
  for product in 0..500 {
    for region in 0..20 {
      for month in 0..24 {
        date = "{2027 + month / 12}-{(month % 12 + 1).zero_pad(2)}"
        last_year = (product * 31 + region * 17 + month * 7) % 400
        text.add("C{product % 10},P{product},R{region},{date},100,{last_year}\n")
      }
    }
  }

  text
}

fn main() {
  io.save("plan.csv", forecast())
  var program = Driver.start()
  program.wait_for("Grand total: 24,000,000")

  // Each figure is due a quarter of a unit, so all are tied, and the last product gets its share.
  for keeping in ["months", "regions"] {
    program.wait_for("keeping {keeping}")
    program.press("24060000\r", "→ 24,060,000")
    program.press("b", "P499, R19: 2,406 (was 2,400)")
    program.press("tkz", "Undone.")
  }

  program.press("\x1b[Bl", "Locked C0.")
  program.press("t99999999\r", "→ 99,999,999")
  program.press("z", "Undone.")
  program.press("30000000\x1b[6~", "→ 30,000,000")

  // A tenth of the figures were locked before they could change.
  program.press("tr", "Put back 216,000 figures: 30,000,000 → 24,000,000.")
  program.press("z", "Grand total: 30,000,000")
  program.press("z", "Grand total: 24,000,000")

  // This cut is deep enough to take many figures to zero.
  program.press("p5000001\r", "→ 5,000,001")
  program.press("xga\rs", "Saved.")
  program.quit()

  var again = Driver.start()
  again.wait_for("Grand total: 5,000,001")
  again.press("\x1b[B", "C0: 2,400,000")
  again.wait_for("locked")
  again.quit()
}
