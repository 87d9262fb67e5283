// Offloads that meet simulated kills, power cuts, failing disks and each other.
import io
import tasks
import server/scenarios { read_file, run_command, write_file }
import /src/reading { chunk_size }
import ./helpers/studio { drive_names, files_in, is_cleared, lists_in, load_shots, set_room, shot }
import ./helpers/usual_card {
  expect_finishes, expect_no_harm, expect_secured, expect_together, expect_truthful, with_card,
}

test "whatever fails, a verdict is true, and a second run finishes the job" with scenarios {
  with_card(() => {
    command = "A001 --to red --to red2 --to blue --to green"
    expect_truthful(simulate(() => run_command(command)))
    expect_finishes(command)
  })
}

test "whatever fails, a file of several chunks is copied whole or not at all" with scenarios {
  set_time_limit(120s)
  with_card(() => {
    shots = [shot("B001", [("long.mov", "0123456".repeat(chunk_size / 3))])]
    load_shots(shots)
    expect_truthful(simulate(() => run_command("B001 --to red --to blue")), shots)
    expect_finishes("B001 --to red --to blue", shots)
  })
}

// Gives red, blue and green this much room in all for the next run, besides the lists that they
// have. Returns each drive's capacity.
fn set_capacity(kilobytes: Size) -> Map<Text, Int> {
  capacities = Map.of(drive_names, drive => (drive, kilobytes + 8 * lists_in(drive).size))
  set_room(["red", "blue", "green"].map(drive => Size(capacities[drive] - kilobytes_used(drive))))
  capacities
}

fn kilobytes_used(drive: Str) -> Int {
  8 * files_in(drive).count(name => not name.contains("/.offload-unfinished/"))
}

test "whatever fails, cards that compete for room get true verdicts, and overfill no drive"
    with scenarios {
  set_time_limit(120s)
  with_card(() => {
    // There's just enough room, if each card goes to a different pair of drives.
    shots = ["B", "C", "D"].map(card => shot(card, [
      ("C1.MP4", "{card} picture"),
      ("C1.WAV", "{card} sound"),
    ]))
    load_shots(shots)
    command = "B C D --to red --to blue --to green"
    _ = set_capacity(32)
    run = simulate(() => run_command(command))
    expect_truthful(run, shots)
    for drive in drive_names { expect kilobytes_used(drive) <= 32 }

    // While one drive is failing, the others may be filled with cards that leave no pair for the
    // last.
    had_setback = run.stderr.lines()
      .any(line => not line.contains(": verified ") and not line.ends_with("no room for it"))
    if had_setback and run.exit_code != 0 { return }

    // A run that was cut off early has left some of its answers.
    for _ in Disk.free_space.calls.size..3 {
      _ = Disk.free_space(io.Folder.open_to_read("red").handle)
    }

    capacities = set_capacity(32)
    expect_finishes(command, shots, has_room_for_lists: false)
    for drive, capacity in capacities { expect kilobytes_used(drive) <= capacity }
  })
}

test "whatever fails, a file with other contents is left alone" with scenarios {
  with_card(() => {
    path = "red/A001_ca82e0ef/DCIM/GH020042.MP4"
    write_file(path, "somebody")
    run = simulate(() => run_command("A001 --to red --to blue"))
    if is_cleared(run.stdout, "A001") { expect_secured() }
    expect read_file(path) == "somebody"
  })
}

test "two offloads at once don't spoil each other's copies" with scenarios {
  with_card(() => {
    commands = ["A001 --to red --to blue", "A001 --to blue --to red --to green"]
    runs = simulate(only: [], () => tasks.map(commands, command => run_command(command)))
    if runs.any(run => is_cleared(run.stdout, "A001")) { expect_secured() }
    expect_no_harm()
    expect_together()
  })
}
