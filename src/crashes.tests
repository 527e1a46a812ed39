// Runs the real main on a simulated machine, which can lose power in the middle of a write.
import extra/tui
import server/scenarios { HostProcess, becomes_true, power_loss, read_file, start_command, wait }
import ./main

fn shows(program: HostProcess, text: Str) -> Bool {
  var pane = tui.Pane.new(80, 24, 0)
  _ = pane.push(program.terminal_output().bytes)
  pane.frame(0).text().contains(text)
}

test "a kill or a power cut during a save leaves the old file or the new one" with scenarios {
  before = "product,region,month,units\nA,N,2027-01,1\nA,S,2027-01,3\n"
  after = "product,region,month,units,locks\nA,N,2027-01,20,all\nA,S,2027-01,60,all\n"
  scenarios.run(main.main, autostart: false, files: [("plan.csv", before)], () => {
    program = start_command("plan.csv", has_terminal: true)
    program.type_text("80\rl")
    expect becomes_true(1s, () => shows(program, "Locked the grand total."))
    simulate(() => {
      program.type_text("s")
      wait(1m)
    })

    was_saved = shows(program, "Saved.")
    power_loss()
    found = read_file("plan.csv")
    expect found == after or (not was_saved and found == before)

    // Nothing that the first run left behind keeps the next one from saving.
    again = start_command("plan.csv", has_terminal: true)
    again.type_text("u80\rlsq")
    expect again.wait_for_exit(1m) == 0 and read_file("plan.csv") == after
  })
}
