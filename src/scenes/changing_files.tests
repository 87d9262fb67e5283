// Files that change, on a card or on a drive, while an offload is at work.
import file_details
import io
import system
import server/scenarios {
  read_file, remove_file, run_command, set_disk_fault, start_command, wait, write_file,
}
import ./helpers/studio { files_in, is_cleared, lists_in, load_shots, mount_as }
import ./helpers/troubles { frames, start_with_blue_stalled }
import ./helpers/usual_card {
  expect_secured, long_take, offload_with_meddling, short_take, with_card,
}

test "a card that gains a file meanwhile is kept" with scenarios {
  with_card(
    () => write_file("A001/DCIM/late.MP4", "late"),
    () => {
      run = run_command("A001 --to red --to blue")
      expect run.exit_code == 1 and run.stdout.contains("the card isn't as it was")
      expect lists_in("red").is_empty() and lists_in("blue").is_empty()
    },
  )
}

// Changes a file in place, as a camera or an editor would, so that only its time shows it.
fn rewrite(path: Path, contents: Str) {
  file = io.open_to_write(path)
  file.write_at(0, contents)
  file.sync()
}

test "a card's file that's rewritten after it was listed isn't copied" with scenarios {
  with_card(() => {
    _ = offload_with_meddling(() => rewrite("A001/DCIM/GH020042.MP4", "not this"))

    // The folder's name comes from the listing. A rewrite before that gives another folder.
    for drive in ["red", "blue"] {
      expect read_file("{drive}/A001_ca82e0ef/DCIM/GH020042.MP4") != "not this"
    }
  })
}

test "a copy that's rewritten before the rest of its clip is named doesn't count" with scenarios {
  with_card(() => {
    write_file("red/A001_ca82e0ef/DCIM/GH010042.MP4", "first half")
    output = offload_with_meddling(() => {
      if read_file("red/A001_ca82e0ef/DCIM/GH020042.MP4") is none {
        rewrite("red/A001_ca82e0ef/DCIM/GH010042.MP4", "other half")
      }
    })

    if is_cleared(output, "A001") { expect_secured() }
  })
}

test "a file that's saved in a copy's place isn't taken back when the naming fails" with scenarios {
  with_card(() => {
    _ = offload_with_meddling(() => {
      write_file("red/A001_ca82e0ef/DCIM/GH010042.MP4", "graded")
      write_file("red/A001_ca82e0ef/DCIM/GH020042.MP4", "graded too")
      write_file("meddled", "")
    })

    if read_file("meddled") is none { return }
    expect read_file("red/A001_ca82e0ef/DCIM/GH010042.MP4") == "graded"
    expect read_file("red/A001_ca82e0ef/DCIM/GH020042.MP4") == "graded too"
  })
}

test "a copy that's removed before the verdict doesn't count" with scenarios {
  drive = each("red", "blue")
  with_card(
    () => remove_file("{drive}/A001_ca82e0ef/DCIM/GH010042.MP4"),
    () => {
      run = run_command("A001 --to red --to blue")
      expect run.exit_code == 1 and run.stdout.contains("\nDO NOT ERASE A001: 2 of 3 files")
    },
  )
}

test "whichever clip of a finished drive changes while the other is at work, the card is kept"
    with scenarios {
  with_card(() => {
    load_shots([long_take.on("B001"), short_take.on("B001")])
    offload = start_with_blue_stalled(each("--to red --to blue", "--to blue --to red"))
    copied = files_in("red")
    expect copied.size == frames.files.size + 3
    path = copied[each(frames.files.size - 1..copied.size)]
    if each(false, true) { remove_file(path) } else { rewrite(system.any_path(path), "x") }
    set_disk_fault(:ok)
    expect offload.wait_for_exit(1m) == 1 and not is_cleared(offload.stdout(), "B001")
  })
}

// Gives each copy on the drive a new inode, as Linux does on exFAT once a file has left its memory.
fn renumber(drive: Str) {
  for name in files_in("{drive}/A001_ca82e0ef") {
    (path, spare) = (system.any_path(name), system.any_path("{drive}/spare"))
    file_details.copy_with_times(path, spare)
    io.rename(spare, path)
  }
}

test "a good copy on exFAT still counts after Linux has renumbered it" with scenarios {
  with_card(() => {
    mount_as("red", "exfat")
    offload = start_command("A001 --to red --to blue")
    while not offload.stderr().contains("red: verified") { wait(1ms) }
    set_disk_fault(:stalled("blue"))
    wait(1m)
    renumber("red")
    set_disk_fault(:ok)
    expect offload.wait_for_exit(1m) == 0
  })
}

test "whenever Linux renumbers the copies on exFAT, the card is cleared" with scenarios {
  with_card(() => {
    mount_as("red", "exfat")
    expect is_cleared(offload_with_meddling(() => renumber("red")), "A001")
  })
}
