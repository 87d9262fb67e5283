// These tests run the real main on a simulated machine.
import system
import xxh
import server/scenarios {
  main_host, read_file, remove_file, run_command, set_disk_fault, start_command, wait, write_file,
}
import ./reading { chunk_size }
import ./scenes/helpers/studio {
  drive_names, files_in, is_cleared, list_of, lists_in, load_shots, mount_as, set_room, shot,
}
import ./scenes/helpers/troubles { frame_count, frames, start_with_blue_stalled }
import ./scenes/helpers/usual_card {
  expect_finishes, expect_no_harm, expect_secured, expect_together, expect_truthful, long_take,
  offload_with_meddling, short_take, with_card,
}

test "a card is copied to two drives, listed and cleared" with scenarios {
  with_card(() => {
    run = run_command("A001 --to red --to blue")
    expect run.exit_code == 0
    expect run.stdout == """
      Card A001
        DCIM/GH010042.MP4 (10 bytes, xxh64 72bde46ae1a2f3ef)
        DCIM/GH020042.MP4 (8 bytes, xxh64 b51102faa118defb)
          in red/A001_ca82e0ef
          in blue/A001_ca82e0ef
        DCIM/GH010043.MP4 (0 bytes, xxh64 ef46db3751d8e999)
          in red/A001_ca82e0ef
          in blue/A001_ca82e0ef
      SAFE TO REUSE A001: 3 files verified on two physical drives
      Cleared 1 of 1 card.

      """

    for clip in [long_take, short_take] { expect clip.holders() == ["red", "blue"] }
    expect files_in("red").size == 3 + 1 and files_in("A001").size == 3
  })
}

test "nothing starts without a card and a drive" with scenarios {
  with_card(() => {
    run = run_command(each("--to red", "A001", "A001 --to unplugged", "A001 --to A001/DCIM"))
    expect run.exit_code == 2 and run.stdout == ""
  })
}

test "each card has a verdict of its own" with scenarios {
  with_card(() => {
    main_host().edit_disk(disk => { disk.folders["empty"] = true })
    run = run_command("ejected A001 empty --to red --to unplugged --to blue")
    expect run.exit_code == 1 and is_cleared(run.stdout, "A001")
    expect run.stdout.contains("\nDO NOT ERASE ejected: it may hold files")
    expect run.stdout.contains("\nDO NOT ERASE empty: no files were found")
    expect run.stdout.ends_with("Cleared 1 of 3 cards. Keep ejected, empty\n")
    expect run.stderr.contains("unplugged is left out")
  })
}

test "a small card is cleared while a large one is still being copied" with scenarios {
  with_card(() => {
    frames.load()
    offload = start_command("B001 A001 --to red --to blue")
    while not is_cleared(offload.stdout(), "A001") { wait(1ms) }
    expect frame_count("red") == 0
    expect offload.wait_for_exit(1m) == 0
  })
}

test "a card that gains a file meanwhile is kept" with scenarios {
  with_card(
    () => write_file("A001/DCIM/late.MP4", "late"),
    () => {
      run = run_command("A001 --to red --to blue")
      expect run.exit_code == 1 and run.stdout.contains("the card isn't as it was")
      expect lists_in("red").is_empty() and lists_in("blue").is_empty()
    },
  )
}

// Changes a file in place, as a camera or an editor would, so that only its time shows it.
fn rewrite(path: Path, contents: Str) {
  file = io.open_to_write(path)
  file.write_at(0, contents)
  file.sync()
}

test "a card's file that's rewritten after it was listed isn't copied" with scenarios {
  with_card(() => {
    _ = offload_with_meddling(() => rewrite("A001/DCIM/GH020042.MP4", "not this"))

    // The folder's name comes from the listing. A rewrite before that gives another folder.
    for drive in ["red", "blue"] {
      expect read_file("{drive}/A001_ca82e0ef/DCIM/GH020042.MP4") != "not this"
    }
  })
}

test "a copy that's rewritten before the rest of its clip is named doesn't count" with scenarios {
  with_card(() => {
    write_file("red/A001_ca82e0ef/DCIM/GH010042.MP4", "first half")
    output = offload_with_meddling(() => {
      if read_file("red/A001_ca82e0ef/DCIM/GH020042.MP4") is none {
        rewrite("red/A001_ca82e0ef/DCIM/GH010042.MP4", "other half")
      }
    })

    if is_cleared(output, "A001") { expect_secured() }
  })
}

test "a file that's saved in a copy's place isn't taken back when the naming fails" with scenarios {
  with_card(() => {
    _ = offload_with_meddling(() => {
      write_file("red/A001_ca82e0ef/DCIM/GH010042.MP4", "graded")
      write_file("red/A001_ca82e0ef/DCIM/GH020042.MP4", "graded too")
      write_file("meddled", "")
    })

    if read_file("meddled") is none { return }
    expect read_file("red/A001_ca82e0ef/DCIM/GH010042.MP4") == "graded"
    expect read_file("red/A001_ca82e0ef/DCIM/GH020042.MP4") == "graded too"
  })
}

test "a copy that's removed before the verdict doesn't count" with scenarios {
  drive = each("red", "blue")
  with_card(
    () => remove_file("{drive}/A001_ca82e0ef/DCIM/GH010042.MP4"),
    () => {
      run = run_command("A001 --to red --to blue")
      expect run.exit_code == 1 and run.stdout.contains("\nDO NOT ERASE A001: 2 of 3 files")
    },
  )
}

test "whichever clip of a finished drive changes while the other is at work, the card is kept"
    with scenarios {
  with_card(() => {
    load_shots([long_take.on("B001"), short_take.on("B001")])
    offload = start_with_blue_stalled(each("--to red --to blue", "--to blue --to red"))
    copied = files_in("red")
    expect copied.size == frames.files.size + 3
    path = copied[each(frames.files.size - 1..copied.size)]
    if each(false, true) { remove_file(path) } else { rewrite(system.any_path(path), "x") }
    set_disk_fault(:ok)
    expect offload.wait_for_exit(1m) == 1 and not is_cleared(offload.stdout(), "B001")
  })
}

// Gives each copy on the drive a new inode, as Linux does on exFAT once a file has left its memory.
fn renumber(drive: Str) {
  for name in files_in("{drive}/A001_ca82e0ef") {
    (path, spare) = (system.any_path(name), system.any_path("{drive}/spare"))
    file_details.copy_with_times(path, spare)
    io.rename(spare, path)
  }
}

test "a good copy on exFAT still counts after Linux has renumbered it" with scenarios {
  with_card(() => {
    mount_as("red", "exfat")
    offload = start_command("A001 --to red --to blue")
    while not offload.stderr().contains("red: verified") { wait(1ms) }
    set_disk_fault(:stalled("blue"))
    wait(1m)
    renumber("red")
    set_disk_fault(:ok)
    expect offload.wait_for_exit(1m) == 0
  })
}

test "whenever Linux renumbers the copies on exFAT, the card is cleared" with scenarios {
  with_card(() => {
    mount_as("red", "exfat")
    expect is_cleared(offload_with_meddling(() => renumber("red")), "A001")
  })
}

test "the copying goes on if nobody reads the report" with scenarios {
  with_card(() => {
    offload = start_command("A001 --to red --to blue")
    offload.close_output()
    expect offload.wait_for_exit(1m) == 3
    expect long_take.holders() == ["red", "blue"]
  })
}

test "whatever fails, a verdict is true, and a second run finishes the job" with scenarios {
  with_card(() => {
    command = "A001 --to red --to red2 --to blue --to green"
    expect_truthful(simulate(() => run_command(command)))
    expect_finishes(command)
  })
}

test "whatever fails, a file of several chunks is copied whole or not at all" with scenarios {
  set_time_limit(120s)
  with_card(() => {
    shots = [shot("B001", [("long.mov", "0123456".repeat(chunk_size / 3))])]
    load_shots(shots)
    expect_truthful(simulate(() => run_command("B001 --to red --to blue")), shots)
    expect_finishes("B001 --to red --to blue", shots)
  })
}

// Gives red, blue and green this much room in all for the next run, besides the lists that they
// have. Returns each drive's capacity.
fn set_capacity(kilobytes: Size) -> Map<Text, Int> {
  capacities = Map.of(drive_names, drive => (drive, kilobytes + 8 * lists_in(drive).size))
  set_room(["red", "blue", "green"].map(drive => Size(capacities[drive] - kilobytes_used(drive))))
  capacities
}

fn kilobytes_used(drive: Str) -> Int {
  8 * files_in(drive).count(name => not name.contains("/.offload-unfinished/"))
}

test "whatever fails, cards that compete for room get true verdicts, and overfill no drive"
    with scenarios {
  set_time_limit(120s)
  with_card(() => {
    // There's just enough room, if each card goes to a different pair of drives.
    shots = ["B", "C", "D"].map(card => shot(card, [
      ("C1.MP4", "{card} picture"),
      ("C1.WAV", "{card} sound"),
    ]))
    load_shots(shots)
    command = "B C D --to red --to blue --to green"
    _ = set_capacity(32)
    run = simulate(() => run_command(command))
    expect_truthful(run, shots)
    for drive in drive_names { expect kilobytes_used(drive) <= 32 }

    // While one drive is failing, the others may be filled with cards that leave no pair for the
    // last.
    had_setback = run.stderr.lines()
      .any(line => not line.contains(": verified ") and not line.ends_with("no room for it"))
    if had_setback and run.exit_code != 0 { return }

    // A run that was cut off early has left some of its answers.
    for _ in Disk.free_space.calls.size..3 {
      _ = Disk.free_space(io.Folder.open_to_read("red").handle)
    }

    capacities = set_capacity(32)
    expect_finishes(command, shots, has_room_for_lists: false)
    for drive, capacity in capacities { expect kilobytes_used(drive) <= capacity }
  })
}

test "whatever fails, a file with other contents is left alone" with scenarios {
  with_card(() => {
    path = "red/A001_ca82e0ef/DCIM/GH020042.MP4"
    write_file(path, "somebody")
    run = simulate(() => run_command("A001 --to red --to blue"))
    if is_cleared(run.stdout, "A001") { expect_secured() }
    expect read_file(path) == "somebody"
  })
}

test "two offloads at once don't spoil each other's copies" with scenarios {
  with_card(() => {
    commands = ["A001 --to red --to blue", "A001 --to blue --to red --to green"]
    runs = simulate(only: [], () => tasks.map(commands, command => run_command(command)))
    if runs.any(run => is_cleared(run.stdout, "A001")) { expect_secured() }
    expect_no_harm()
    expect_together()
  })
}

test "a file of several chunks is read once from the card, and once from each copy" with scenarios {
  with_card(() => {
    take_text = "0123456".repeat(chunk_size / 3)
    clip = shot("B001", [("long.mov", take_text)])
    clip.load()
    run = run_command("B001 --to red --to blue")
    expect run.exit_code == 0 and run.stdout.contains("xxh64 {xxh.xxh64(take_text).hex(16)})")

    bytes_read = Disk.read_at.calls.sum(call => if call.result is :ok(count) { count } else { 0 })
    list = list_of([clip])
    expect bytes_read == 3 * take_text.size + 2 * list.size
    expect clip.holders() == ["red", "blue"]
  })
}
