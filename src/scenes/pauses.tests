// These tests run the real main on a simulated machine, and suspend it.
import tasks
import server/scenarios { HostProcess, main_host, set_disk_fault, start_command, wait, write_file }
import /src/waiting { max_silence }
import ./helpers/studio { Shot, erased, shelve, shot, with_drives }
import ./helpers/troubles { before_each_file_operation, start_with_blue_stalled, suspend }

test "a check that's suspended for over five minutes still protects the card" with scenarios {
  with_drives(() => {
    files = List.filled_by(20, number => ("C{number.zero_pad(2)}.MOV", "take {number}"))
    for drive in ["red", "blue"] { shelve(drive, erased, [Shot { card: "", files }]) }
    checker = start_command("--check --to red --to blue")
    while not checker.stderr().contains("checking") { wait(1ms) }
    wait(each(0..10) * 1ms)
    main_host().pause(310s)
    expect checker.wait_for_exit(6m) == 0
    expect checker.stdout().contains("\nPROTECTED {erased}: 20 files")
  })
}

// Returns the command for an offload, a check or a repair, which should each exit with 0.
fn prepare_any_job() -> Text {
  job = each("A", "--check", "--repair")
  write_file("A/C1.MOV", "one")
  write_file("blue/.offload-unfinished/0.0/0", "half")
  shelve("red", erased, [shot("", [("C1.MOV", "one")])])
  if job == "--check" { shelve("blue", erased, [shot("", [("C1.MOV", "one")])]) }
  "{job} --to red --to blue{if job == "--check" { "" } else { " --report day1.txt" }}"
}

// Expects success, with no news but that of the work.
fn expect_untroubled(running: HostProcess) {
  expect running.wait_for_exit(24h) == 0
  for line in running.stderr().lines() {
    expect [": checking ", ": verified ", ": report saved as "].any(news => line.contains(news))
  }
}

test "whenever a run is suspended, no card or drive is blamed" with scenarios {
  set_time_limit(120s)
  with_drives(() => {
    command = prepare_any_job()
    before_each_file_operation(
      most_operations: 420,
      pause_limit: 1h,
      () => expect_untroubled(start_command(command)),
      () => wait(max_silence + 10s),
    )
  })
}

test "a run that's suspended whenever dd is at work blames no card or drive" with scenarios {
  with_drives(
    () => {
      main_host().pause(max_silence + 10s)
      for _ in 0..2 { _ = tasks.sleep(10ms) }
    },
    () => expect_untroubled(start_command(prepare_any_job())),
  )
}

test "a pause doesn't make a drive slow, or excuse one that is" with scenarios {
  with_drives(() => {
    offload = start_with_blue_stalled("--to red --to blue", 2s)
    suspend(each(10s, 1h))
    wait(1s)
    expect not offload.stderr().contains("is slow")
    wait(10s)
    expect offload.stderr().contains("blue is slow")
    set_disk_fault(:ok)
    expect offload.wait_for_exit(1m) == 0
  })
}
