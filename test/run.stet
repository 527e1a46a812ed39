// Locks, edits, swaps and saves in the built program, and checks the file that it leaves.
import io
import ./driver { Driver }

const before = """
  product,region,month,units
  Road,North,2027-01,10
  Road,West,2027-01,20
  Road,South,2027-01,30

  """

const after = """
  product,region,month,units,locks
  Road,North,2027-01,20,
  Road,West,2027-01,40,
  Road,South,2027-01,30,product+region

  """

fn main() {
  io.save("plan.csv", before)
  var program = Driver.start()
  program.wait_for("Grand total: 60")
  program.press("bl", "Locked Road, South.")
  program.press("t29\r", "the frozen figures alone add up to 30.")
  program.press("90\t", "60 → 90")
  program.press("xs", "Saved.")
  program.quit()
  saved = io.read_text("plan.csv")
  if saved != after { panic("it saved {saved}") }
}
