// How an offload shares out the drives' room.
import file_details
import io
import system
import server/scenarios { main_host, run_command, write_file }
import ./helpers/studio { files_in, is_cleared, list_mount, mount_as, set_room, with_drives }
import ./helpers/usual_card { damage_staged, long_take, short_take, twin_take, with_card }

test "clips go where there's room, and are never divided" with scenarios {
  with_card(() => {
    set_room([12, 16, 20])
    expect run_command("A001 --to red --to blue --to green").exit_code == 0
    expect long_take.holders() == ["blue", "green"]
    expect files_in("red") == ["red/A001_ca82e0ef.xxh64", "red/A001_ca82e0ef/DCIM/GH010043.MP4"]
  })
}

test "a sidecar isn't copied without its clip" with scenarios {
  with_drives(() => {
    write_file("A/XDROOT/Clip/C0001.MXF", "footage".repeat(10_000))
    write_file("A/XDROOT/Clip/C0001R01.BIM", "lens")
    set_room([32, 32])
    expect run_command("A --to red --to blue").exit_code == 1
    expect files_in("red").is_empty() and files_in("blue").is_empty()
  })
}

test "a card that can't be cleared leaves the room to one that can" with scenarios {
  with_card(() => {
    twin_take.on("B001").load()
    match each("link", "inner mount", "part of a card") {
      "link" => file_details.make_symlink("/here", "B001/DCIM/link")
      "inner mount" => main_host().edit_disk(disk => {
        disk.folders["B001/DCIM/inner"] = true
        disk.mount("B001/DCIM/inner")
      })
      else => mount_as("B001", "exfat")
    }

    set_room(List.filled(2, Size(each(20, 32, 36))))
    run = run_command("{each("B001/DCIM A001", "A001 B001/DCIM")} --to red --to blue")
    expect run.exit_code == 1 and is_cleared(run.stdout, "A001")
  })
}

test "room that one card was promised isn't given to another" with scenarios {
  with_card(
    () => damage_staged("blue"),
    () => {
      long_take.on("B001").load()
      set_room([100, 100, 16])
      run = run_command("A001 B001 --to red --to blue --to green")
      expect run.exit_code == 1 and run.stdout.contains("\nCleared 1 of 2 cards.")
      expect files_in("green").size == 2
    },
  )
}

test "two folders on one file system share its room" with scenarios {
  with_card(() => {
    for card in ["A", "B"] { write_file("{card}/{card}.MP4", card.repeat(40 << 10)) }
    for folder in ["1", "2"] { io.make_folders("red/{folder}") }
    set_room([60, 60, 200])
    run = run_command("A B --trusted red/1 --trusted red/2 --trusted blue")
    expect files_in("red").size == 1 + 1
    expect run.exit_code == 1 and is_cleared(run.stdout, "A")
  })
}

// Folders on three file systems. Those in pool are Btrfs subvolumes.
const shared_folders: List<Text> = ["red/1", "red/2", "blue/1", "blue/2", "pool/1", "pool/2"]

type Few = Int where 0 <= it < 6
type FileCount = Int where 1 <= it <= 3

test "whichever folders are given, no file system gets more than it has room for" (
  picks: [Few; 5],
  room_in_files: [Few; 3],
  file_counts: [FileCount; 3],
  bad_folder: Few?,
) with scenarios {
  with_card(
    () => if bad_folder is some(bad) { damage_staged(shared_folders[bad]) },
    () => {
      for folder in shared_folders { io.make_folders(system.any_path(folder)) }
      for subvolume in shared_folders[4..] { studio.mount(subvolume) }
      list_mount("0:900", "/here/pool", "btrfs")
      for card, count in file_counts {
        for file in 0..count { write_file("C{card}/take{card}.x{file}", "the rest") }
      }

      given = Set.of(picks).keys()
      set_room(given.map(pick => Size(8 * room_in_files[pick / 2])))
      options = given.map(pick => "--trusted {shared_folders[pick]}").join(" ")
      expect run_command("C0 C1 C2 {options}").exit_code is 0 | 1
      for at, file_system in ["red", "blue", "pool"] {
        expect files_in(file_system).size <= room_in_files[at]
      }
    },
  )
}

test "a copy in either folder of a full file system counts" with scenarios {
  with_card(() => {
    for folder in ["1", "2"] { io.make_folders("red/{folder}") }
    for clip in [long_take, short_take] { clip.on("red/{each(1, 2)}/A001_ca82e0ef").load() }
    set_room([0, 0, 100])
    expect run_command("A001 --to red/1 --to red/2 --to blue").exit_code == 0
    expect files_in("red").size == 3
  })
}

test "room that's freed by clearing the second folder's unfinished files counts" with scenarios {
  with_card(() => {
    io.make_folders("red/1")
    write_file("red/2/.offload-unfinished/0.0/0", "first half")
    set_room([12, 20, 100])
    expect run_command("A001 --to red/1 --to red/2 --to blue").exit_code == 0
  })
}

test "the room of a copy that failed can be used again" with scenarios {
  with_card(() => {
    // Blue has just enough for the card, so none for the try that finds this file in the way.
    write_file("blue/A001_ca82e0ef/DCIM/GH020042.MP4", "somebody")
    io.make_folders("red/more")
    has_more = each(false, true)
    set_room(if has_more { [100, 100, 20] } else { [100, 20] })
    expect run_command(
      "A001 --to red {if has_more { "--to red/more" } else { "" }} --to blue"
    ).exit_code == 0
    expect files_in("blue/A001_ca82e0ef~2").size == 2
  })
}

test "a bad copy that can't be removed keeps its room" with scenarios {
  with_card(
    () => if io.exists("red/1/.offload-unfinished/0.0") {
      damage_staged("red/1")
      file_details.chmod("red/1/.offload-unfinished/0.0", 0o500)
    },
    () => {
      write_file("A/A.MP4", "the rest")
      for folder in ["1", "2"] { io.make_folders("red/{folder}") }
      set_room([8, 8, 100, 8])
      expect run_command("A --to red/1 --to red/2 --to blue --to green").exit_code == 0
      expect files_in("red").size == 1
    },
  )
}

test "part of a clip that there's no longer room to finish is reported" with scenarios {
  with_card(() => {
    write_file("red/A001_ca82e0ef/DCIM/GH010042.MP4", "first half")
    set_room([0, 100, 100])
    run = run_command("A001 --to red --to blue --to green")
    expect run.exit_code == 0
    expect run.stdout.contains("note: red: A001_ca82e0ef may hold only part of this clip")
  })
}
