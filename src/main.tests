// These tests run the real main on a simulated machine.
import server/scenarios { CommandResult, run_command }

test "a card's files are listed" with scenarios {
  scenarios.run(main, autostart: false, files: [("card/a.mov", "take")], () => {
    expect run_command("card") == CommandResult { stdout: "a.mov\n" }
    expect run_command("").exit_code == 2
  })
}
