// Locks, edits, swaps and saves in the built program, and checks the file that it leaves.
import file_details
import io
import ./driver { Driver }

const before = """
  product,region,month,units
  Road,North,2027-01,10
  Road,West,2027-01,20
  Road,South,2027-01,30

  """

const after = """
  product,region,month,units,locks
  Road,North,2027-01,20,
  Road,West,2027-01,40,
  Road,South,2027-01,30,product+region

  """

fn main() {
  io.save("plan.csv", before)
  var program = Driver.start()
  program.wait_for("Grand total: 60")
  program.press("bl", "Locked Road, South.")
  program.press("t29\r", "the frozen figures alone add up to 30.")
  program.press("90\t", "60 → 90")
  program.press("xs", "Saved.")
  program.quit()
  saved = io.read_text("plan.csv")
  if saved != after { panic("it saved {saved}") }

  // A private file is private when it's created again. The entry ends with Alt-Enter.
  file_details.chmod("plan.csv", 0o640)
  var again = Driver.start()
  again.wait_for("Grand total: 90")
  again.press("150\x1b\r", "90 → 150")
  io.remove("plan.csv")
  again.press("s", "Saved.")
  again.quit()
  if file_details.metadata("plan.csv", follow: true)?.mode != 0o600 { panic("it isn't private") }
}
