// These tests run the real main on a simulated machine, and suspend it.
import server/scenarios { main_host, run_command, start_command, wait }
import ./studio { Shot, erased, shelve, with_drives }

test "a check that's suspended for over five minutes still protects the card" with scenarios {
  with_drives(() => {
    files = List.filled_by(20, number => ("C{number.zero_pad(2)}.MOV", "take {number}"))
    for drive in ["red", "blue"] { shelve(drive, erased, [Shot { card: "", files }]) }
    checker = start_command("--check --to red --to blue")
    while not checker.stderr().contains("checking") { wait(1ms) }
    wait(each(0..10) * 1ms)
    main_host().pause(310s)
    expect checker.wait_for_exit(6m) == 0
    expect checker.stdout().contains("\nPROTECTED {erased}: 20 files")
  })
}
