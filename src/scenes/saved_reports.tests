// These tests run the real main with --report, on a simulated machine.
import file_details
import io
import server/scenarios { main_host, power_loss, read_file, run_command, start_command, write_file }
import ./helpers/archive { Archive, all_drives }
import ./helpers/studio {
  all_files, drive_names, files_in, lists_in, load_three_cards, set_room, shelve, shot, tamper,
  with_drives, with_one_drive,
}
import ./helpers/troubles { staged_reports }

test "each drive gets the report for good, even one that took no clip" with scenarios {
  with_drives(() => {
    load_three_cards()
    command = "A --to red/ --to blue --to green"
    ran = run_command("{command} --report day1.txt")
    power_loss()
    expect ran.exit_code == 0 and io.list_names("green") == ["day1.txt"]
    for drive in ["red", "blue", "green"] {
      expect read_file("{drive}/day1.txt") == ran.stdout
      expect ran.stderr.contains("offload: report saved as {drive}/day1.txt\n")
    }

    checked = run_command("{each("--check", "--repair")} --to red --to blue --to green")
    expect checked.exit_code == 0 and not (checked.stdout + checked.stderr).contains("day1")
  })
}

test "a run that clears no card saves its report, but not on a drive that's left out"
    with scenarios {
  with_one_drive(() => {
    for drive in ["red", "blue", "green"] { write_file("{drive}/LOG_0000000a/notes.txt", "mine") }
    write_file("red/LOG_0000000a.xxh64", "283d67fd390a2c7c  day1.txt\n# end 7bc9f84d34309035\n")
    folders = "--to green/LOG_0000000a --internal red/LOG_0000000a --internal blue/LOG_0000000a"
    ran = run_command("nope {folders} --report day1.txt")
    expect ran.stderr.contains("report saved as blue/LOG_0000000a/day1.txt")
    expect ran.exit_code == 1 and ran.stdout == """
      Card nope
        problem: the card can't be listed: "nope": no such file or folder
      DO NOT ERASE nope: it may hold files that weren't copied
      Cleared 0 of 1 card. Keep nope

      """

    checked = run_command("--check --internal red --internal blue --internal green")
    expect checked.exit_code == 1 and checked.stdout == """
      Card LOG_0000000a
        day1.txt
          in red/LOG_0000000a
          in blue/LOG_0000000a
          MISSING: a second copy
      AT RISK LOG_0000000a: 1 of 1 file not verified on two physical drives
      Protected 0 of 1 card.

      """
  })
}

test "a wrong --report is refused before anything is written" with scenarios {
  with_one_drive(() => {
    write_file("A001/C0001.MP4", "footage")
    write_file("red/.offload-unfinished/0.0/0", "half")
    before = all_files()
    ran = run_command(
      each(
        "A001 --internal red --report logs/day1.txt",
        "A001 --internal red --report ../day1.txt",
        "A001 --internal red --report day1",
        "A001 --internal red --report day1.TXT",
        "A001 --internal red --report=",
        "A001 --internal red --report",
        "A001 --internal red --report day1.txt --report day2.txt",
        "--repair --internal red --report day1.txt --report day1.txt",
        "--check --internal red --report day1.txt",
        "--check --repair --report day1.txt",
      )
    )
    expect ran.exit_code == 2 and ran.stdout == "" and all_files() == before
    expect ran.stderr.lines()[0].contains("--report")
  })
}

test "any other name will do, and a check doesn't take it for a card's" with scenarios {
  with_drives(() => {
    load_three_cards()
    name = each(".txt", "..txt", "-1.txt", "é.txt", "A_0000000a.txt", "A_0000000a.xxh64.txt")
    ran = run_command("A --to red --to blue --report {name}")
    expect ran.exit_code == 0 and read_file("red/{name}") == ran.stdout
    checked = run_command("--check --to red --to blue")
    expect checked.exit_code == 0 and not (checked.stdout + checked.stderr).contains(".txt")
  })
}

test "a report that couldn't be printed is saved all the same" with scenarios {
  with_drives(() => {
    load_three_cards()
    shelve("red")
    command = "{each("A", "--repair")} --to red --to blue"
    running = start_command("{command} --report day1.txt")
    running.close_output()
    expect running.wait_for_exit(1m) == 3
    expect read_file("red/day1.txt") == run_command(command).stdout
  })
}

test "whatever has the report's name is left alone, and the report takes the next" with scenarios {
  with_drives(() => {
    load_three_cards()
    command = "A --to red --to blue"
    printed = run_command(command).stdout
    match each("file", "same size", "folder", "link") {
      "file" => write_file("red/day1.txt", "mine")
      "same size" => write_file("red/day1.txt", printed.upper_ascii())
      "folder" => write_file("red/day1.txt/inner", "mine")
      else => file_details.make_symlink("/here/A/C0001.MP4", "red/day1.txt")
    }

    var expected = all_files()
    for path in ["red/day1.2.txt", "blue/day1.txt"] { expected[path] = copy printed.bytes }
    ran = run_command("{command} --report day1.txt")
    expect ran.exit_code == 0 and ran.stdout == printed and all_files() == expected
    expect ran.stderr.contains("report saved as red/day1.2.txt\n")
    expect ran.stderr.count("saved as red") == 1
  })
}

test "a report passes over the names that are taken, and is found there the next time"
    with scenarios {
  with_one_drive(() => {
    write_file("red/day1.txt", "mine")
    write_file("red/day1.2.txt/notes.txt", "mine")
    for _ in 0..2 {
      ran = run_command("nope --internal red --report day1.txt")
      expect ran.stderr.contains("report saved as red/day1.3.txt")
      expect ran.exit_code == 1 and ran.stdout == """
        Card nope
          problem: the card can't be listed: "nope": no such file or folder
        DO NOT ERASE nope: it may hold files that weren't copied
        Cleared 0 of 1 card. Keep nope

        """

      expect io.list_names("red") == ["day1.2.txt", "day1.3.txt", "day1.txt"]
      expect read_file("red/day1.3.txt") == ran.stdout
    }
  })
}

test "a report takes the first name that's free or holds it already" with scenarios {
  with_drives(() => {
    stem = each("day1", "", "a.txt", "day1.2")
    printed = run_command("nope --to red").stdout
    paths = ["", ".2", ".3", ".4"].map(ending => "red/{stem}{ending}.txt")
    for path in paths[..3] {
      held = each("nothing", "this report", "another")
      if held != "nothing" {
        write_file(path, if held == "another" { "mine" } else { printed })
      }
    }

    first = paths.first_where(path => read_file(path) != "mine") else panic("the last is free")
    var expected = all_files()
    expected[first] = copy printed.bytes
    ran = run_command("nope --to red --report {stem}.txt")
    expect ran.stderr.contains("report saved as {first}\n") and all_files() == expected
  })
}

test "a second run's report is saved beside the first's" with scenarios {
  with_drives(() => {
    load_three_cards()
    first = run_command("A --to red --to unplugged --report day1.txt")
    second = run_command("A --to red --to blue --report day1.txt")
    expect first.exit_code == 1 and read_file("red/day1.txt") == first.stdout
    expect second.exit_code == 0 and read_file("red/day1.2.txt") == second.stdout
    expect read_file("blue/day1.txt") == second.stdout
  })
}

test "the same report counts as saved again, even with no room" with scenarios {
  with_drives(() => {
    load_three_cards()
    command = "A --to red --to blue --report day1.txt"
    expect run_command(command).exit_code == 0
    before = all_files()
    set_room([0, 0])
    expect run_command(command).stderr.count("report saved as") == 2 and all_files() == before
  })
}

test "a report only gets the room that footage and lists leave" with scenarios {
  with_drives(() => {
    load_three_cards()
    left = each(0, 4, 8)
    set_room([16 + left, 100, left, 84])
    ran = run_command("A --to red --to blue --report day1.txt")
    expect ran.exit_code == 0 and lists_in("red").size == 1
    expect read_file("red/day1.txt") == if left == 8 { ran.stdout } else { none }
    expect ran.stderr.contains("red: report not saved: there's no room for it") == (left < 8)
    expect read_file("blue/day1.txt") == ran.stdout
  })
}

test "a report that reads back wrongly isn't kept" with scenarios {
  with_drives(
    () => for (path, text) in staged_reports("red") { tamper(path, text.upper_ascii()) },
    () => {
      load_three_cards()
      ran = run_command("A --to red --to blue --report day1.txt")
      expect ran.exit_code == 0 and io.list_names("red").size == 2
      expect ran.stderr.contains("red: report not saved: day1.txt didn't read back")
      expect read_file("blue/day1.txt") == ran.stdout
    },
  )
}

test "a repair saves its report too" with scenarios {
  with_one_drive(() => {
    write_file(
      "red/LOG_0000000a/A001_ca82e0ef.xxh64",
      "363b02a42408a1f6  C0001.MP4\nc3d9ab4fecf4448b  C0002.MP4\n# end 9f08ee901ccdcddc\n",
    )
    write_file("red/LOG_0000000a/A001_ca82e0ef/C0001.MP4", "one")
    write_file("red/LOG_0000000a/A001_ca82e0ef/C0002.MP4", "twO")
    write_file("red/LOG_0000000a.xxh64", "b579160243998d6e  repair.txt\n# end 7a30def538c44d7f\n")
    ran = run_command("--repair --internal red/LOG_0000000a --report repair.txt")
    expect ran.stderr.contains("report saved as red/LOG_0000000a/repair.txt")
    expect not io.exists("red/LOG_0000000a/.offload-unfinished")
    expect ran.exit_code == 1 and ran.stdout == """
      Card A001_ca82e0ef
        C0001.MP4
          in red/LOG_0000000a/A001_ca82e0ef
          MISSING: a second copy
        C0002.MP4
          damaged: red/LOG_0000000a/A001_ca82e0ef/C0002.MP4
          MISSING: both copies
      LOST A001_ca82e0ef: 1 of 2 files with no good copy
      Protected 0 of 1 card.

      """

    checked = run_command("--check --internal red")
    expect checked.exit_code == 1 and checked.stdout == """
      Card LOG_0000000a
        repair.txt
          in red/LOG_0000000a
          MISSING: a second copy
      AT RISK LOG_0000000a: 1 of 1 file not verified on two physical drives
      Protected 0 of 1 card.

      """
  })
}

test "a drive that a repair can only read earns a message" with scenarios {
  with_drives(() => {
    shelve("red")
    write_file("red/.offload-unfinished/0.0/0", "half")
    file_details.chmod("red/.offload-unfinished/0.0", 0o500)
    before = files_in("red")
    ran = run_command("--repair --to red --to blue --report day1.txt")
    expect ran.exit_code == 0 and ran.stderr.contains("red: report not saved: ")
    expect files_in("red") == before and read_file("blue/day1.txt") == ran.stdout
  })
}

test "whatever the drives hold, a repair saves the report that the model gives" (held: Archive)
    with scenarios {
  with_drives(() => {
    archive.load_archive(held)
    ran = run_command("--repair {all_drives} --report day1.txt")
    expect (ran.exit_code, ran.stdout) == archive.expected_report()
    for drive in drive_names { expect read_file("{drive}/day1.txt") == ran.stdout }
  })
}

test "folders on one file system share the room that's left" with scenarios {
  with_drives(() => {
    for folder in ["one", "two"] { write_file("red/{folder}/notes.txt", "mine") }
    (room, count) = each((4, 0), (8, 1), (16, 2))
    main_host().edit_disk(disk => { disk.free_bytes = room << 10 })
    ran = run_command("nope --to red/one --to red/two --report day1.txt")
    expect ran.stderr.count("report saved as") == count and files_in("red").size == 2 + count
    expect ran.stderr.count("report not saved: there's no room for it") == 2 - count
  })
}

test "however the cards' work interleaves, the report has them in the order they were printed"
    with scenarios {
  with_drives(() => {
    load_three_cards()
    command = "A nope B gone C lost --to red --to blue --report day1.txt"
    ran = simulate(only: [], () => run_command(command))
    for drive in ["red", "blue"] { expect read_file("{drive}/day1.txt") == ran.stdout }
  })
}

test "whatever fails, a report is whole or absent, and one that's called saved is there for good"
    with scenarios {
  set_time_limit(120s)
  with_drives(() => {
    load_three_cards()
    shelve("red", "D_0000000d", [shot("", [("C0001.MP4", "older")])])
    command = "{each("A B", "--repair")} --to red --to blue --report day1.txt"
    ran = simulate(() => run_command(command))
    attempted = Stdout.write_unbuffered.calls.flat_map(call => call.args.data)
    power_loss()
    for drive in ["red", "blue"] {
      is_called_saved = ran.stderr.contains("report saved as {drive}/day1.txt")
      if ran.exit_code == 0 {
        expect is_called_saved != ran.stderr.contains("{drive}: report not saved")
      }

      saved = read_file("{drive}/day1.txt") else {
        expect not is_called_saved
        continue
      }

      expect saved == attempted
      if not ran.stderr.contains("the report is incomplete") { expect saved == ran.stdout }
    }

    earlier = ["red", "blue"].map(drive => read_file("{drive}/day1.txt"))
    again = run_command(command)
    expect again.exit_code == 0
    for at, drive in ["red", "blue"] {
      expect read_file("{drive}/day1.txt") == (earlier[at] else again.stdout)
      is_taken = earlier[at] is some(text) and text != again.stdout
      expect read_file("{drive}/day1.2.txt") == if is_taken { again.stdout } else { none }
    }
  })
}
