// The lists that an offload leaves on the drives.
import file_details
import io
import xxh
import server/scenarios {
  power_loss, read_file, remove_file, run_command, start_command, wait, write_file,
}
import ./helpers/studio { files_in, is_cleared, list_of, lists_in, set_room, tamper }
import ./helpers/usual_card {
  damage_staged, expect_listed, long_take, short_take, usual_shots, with_card,
}

const usual_list = """
  72bde46ae1a2f3ef  DCIM/GH010042.MP4
  ef46db3751d8e999  DCIM/GH010043.MP4
  b51102faa118defb  DCIM/GH020042.MP4

  """

test "each drive with any of a card has its whole list for good, once the verdict shows"
    with scenarios {
  with_card(
    () => damage_staged("blue"),
    () => {
      offload = start_command("A001 --to red --to blue --to green --to red2")
      while offload.stdout().is_empty() { wait(1ms) }
      power_loss()
      expect long_take.holders() == ["red", "green"]
      expect short_take.holders() == ["red", "blue"] and files_in("red2").is_empty()
      for drive in ["red", "blue", "green"] {
        expect read_file("{drive}/A001_ca82e0ef.xxh64")
          == "{usual_list}# end {xxh.xxh64(usual_list).hex(16)}\n"
      }
    },
  )
}

test "a card that can't be cleared doesn't take the room of another's list" with scenarios {
  with_card(() => {
    for clip in 0..12 { write_file("B001/C{clip}.MP4", "") }
    set_room([44, 44])
    run = run_command("{each("A001 B001", "B001 A001")} --to red --to blue")
    expect run.exit_code == 1 and is_cleared(run.stdout, "A001")
    expect_listed(usual_shots())
    for drive in ["red", "blue"] { expect files_in(drive).size == 3 + 1 + 4 }
  })
}

test "one copy of every file earns a list, but a file with no copy prevents it" with scenarios {
  with_card(() => {
    (room, count) = each((28, 1), (16, 0))
    set_room([room, 0])
    expect run_command("A001 --to red --to blue").exit_code == 1
    expect lists_in("red").size == count and files_in("blue").is_empty()
  })
}

test "a list goes under the next name that holds nothing else, and only once" with scenarios {
  with_card(() => {
    list = list_of(usual_shots())
    write_file("red/A001_ca82e0ef.xxh64", list.upper_ascii())
    write_file("red/A001_ca82e0ef.2.xxh64/mine", "mine")
    file_details.make_symlink("/here/blue/A001_ca82e0ef.xxh64", "red/A001_ca82e0ef.3.xxh64")
    for _ in 0..2 { expect run_command("A001 --to red --to blue").exit_code == 0 }
    expect lists_in("red") == ["red/A001_ca82e0ef.4.xxh64", "red/A001_ca82e0ef.xxh64"]
    expect read_file("red/A001_ca82e0ef.4.xxh64") == list
    expect read_file("red/A001_ca82e0ef.xxh64") == list.upper_ascii()
  })
}

test "a list is named after the folder that the card has on that drive" with scenarios {
  with_card(() => {
    long_take.on("red/Untitled_ca82e0ef").load()
    expect run_command("A001 --to red --to blue").exit_code == 0
    expect lists_in("red") == ["red/Untitled_ca82e0ef.xxh64"]
    expect lists_in("blue") == ["blue/A001_ca82e0ef.xxh64"]
  })
}

test "a list that has no room or reads back wrongly earns a message, and changes no verdict"
    with scenarios {
  (room, reason) = each(
    (20, "there's no room for it"),
    (100, "A001_ca82e0ef.xxh64 didn't read back as it was written"),
  )

  with_card(
    () => for path in files_in("red/.offload-unfinished") {
      if read_file(path) is some(text) and text.contains("# end") {
        tamper(path, text.upper_ascii())
      }
    },
    () => {
      set_room([room, 100])
      run = run_command("A001 --to red --to blue")
      expect run.exit_code == 0 and not run.stdout.contains("note:")
      expect run.stderr.contains("red: the list for A001_ca82e0ef can't be written: {reason}\n")
      expect files_in("red").size == 3 and lists_in("blue").size == 1
    },
  )
}

test "a copy that's removed while the lists are written doesn't count" with scenarios {
  with_card(
    () => if io.exists("red/.offload-unfinished/0.2") {
      remove_file("blue/A001_ca82e0ef/DCIM/GH010042.MP4")
    },
    () => {
      run = run_command("A001 --to red --to blue")
      expect run.exit_code == 1 and run.stdout.contains("\nDO NOT ERASE A001: 2 of 3 files")
    },
  )
}
