// These tests run the real main with --repair, on a simulated machine.
import file_details
import io
import tasks
import server/scenarios {
  power_loss, read_file, remove_file, run_command, set_disk_fault, start_command, write_file,
}
import ./helpers/archive { Archive, all_drives, lost_count, physical_copies, whole_folders }
import ./helpers/studio {
  all_files, drive_names, erased, erased_shots, files_in, list_of, lists_in, set_room, shelve, shot,
  tamper, with_drives, with_one_drive,
}

test "nothing is copied of a clip with a lost file" with scenarios {
  with_one_drive(() => {
    write_file(
      "red/A001_ca82e0ef.xxh64",
      """
        363b02a42408a1f6  C0001.MP4
        c3d9ab4fecf4448b  C0002.MP4
        55d6cc3ed7624ab5  GH010042.MP4
        b51102faa118defb  GH020042.MP4
        # end 368bc2ee57cbf8a8

        """,
    )
    write_file("red/A001_ca82e0ef/C0001.MP4", "one")
    write_file("red/A001_ca82e0ef/GH010042.MP4", "first part")
    write_file("red/A001_ca82e0ef/GH020042.MP4", "the re")
    ran = run_command("--repair --internal red")
    expect ran.exit_code == 1 and ran.stdout == """
      Card A001_ca82e0ef
        C0001.MP4
          in red/A001_ca82e0ef
          MISSING: a second copy
        C0002.MP4
          MISSING: both copies
        GH010042.MP4
        GH020042.MP4
          damaged: red/A001_ca82e0ef/GH020042.MP4
          MISSING: both copies
      LOST A001_ca82e0ef: 2 of 4 files with no good copy
      Protected 0 of 1 card.

      """
  })
}

test "a clip is pieced together in the next folder" with scenarios {
  with_one_drive(() => {
    write_file(
      "red/A001_ca82e0ef.xxh64",
      """
        55d6cc3ed7624ab5  GH010042.MP4
        b51102faa118defb  GH020042.MP4
        # end 1e208eeb509371f4

        """,
    )
    write_file("red/A001_ca82e0ef/GH010042.MP4", "first part")
    write_file("red/A001_ca82e0ef/GH020042.MP4", "the rust")
    write_file("red/A001_ca82e0ef~2/GH010042.MP4", "first port")
    write_file("red/A001_ca82e0ef~2/GH020042.MP4", "the rest")
    ran = run_command("--repair --internal red")
    expect ran.exit_code == 1 and ran.stdout == """
      Card A001_ca82e0ef
        GH010042.MP4
        GH020042.MP4
          in red/A001_ca82e0ef~3
          damaged: red/A001_ca82e0ef/GH020042.MP4
          damaged: red/A001_ca82e0ef~2/GH010042.MP4
          MISSING: a second copy
      AT RISK A001_ca82e0ef: 2 of 2 files not verified on two physical drives
      Protected 0 of 1 card.

      """
  })
}

test "a repair takes no card, and no --check" with scenarios {
  with_one_drive(() => {
    write_file("A001/C0001.MP4", "footage")
    write_file("red/notes.txt", "mine")
    ran = run_command("{each("A001", "--check")} --repair --internal red")
    expect ran.exit_code == 2 and ran.stdout == ""
  })
}

// Expects that each file from `before` is as it was, and that each new one is right.
fn expect_no_harm(before: Map<Text, List<u8>>) {
  now = all_files()
  for path, contents in before { expect now.get(path) == contents }
  for path, contents in now {
    if before.has(path) or path.contains("/.offload-unfinished/") { continue }
    if path.ends_with(".xxh64") {
      expect contents == list_of(erased_shots())
    } else {
      footage = erased_shots().flat_map(clip => clip.files)
      expect footage.any(file => path.ends_with("/{file.0}") and contents == file.1)
    }
  }
}

test "whatever the drives hold, a repair protects all that it can, and reports like a check" (
  held: Archive,
) with scenarios {
  with_drives(() => {
    archive.load_archive(held)
    before = all_files()
    has_list = drive_names.any(drive => archive.list_on(drive) is not none)
    ran = run_command("--repair {all_drives}")
    expect (ran.exit_code, ran.stdout) == archive.expected_report()
    expect_no_harm(before)
    after = all_files()
    if not has_list { expect after == before }

    for clip in erased_shots() {
      if has_list and lost_count(clip) == 0 { expect physical_copies(clip) >= 2 }
      for folder in whole_folders(clip) {
        expect (archive.list_on(folder.cut('/').0) is not none) == has_list
      }

      // Whatever is new is part of a whole clip.
      for path in after.keys().filter(path => not before.has(path)) {
        (name, _) = clip.files.first_where(file => path.ends_with("/{file.0}")) else continue
        expect whole_folders(clip).has(path.trim_suffix("/{name}"))
      }
    }

    expect run_command("--repair {all_drives}").stdout == ran.stdout and all_files() == after
  })
}

test "a dead drive's clips go to a new one, with their times and the list" with scenarios {
  with_drives(() => {
    shelve("red")
    ran = run_command("--repair --to red --to green")
    expect ran.exit_code == 0 and files_in("green").size == 4
    expect io.stat("green/{erased}/C0001.MP4")?.modified
      == io.stat("red/{erased}/C0001.MP4")?.modified
    expect io.list_names("green") == [erased, "{erased}.xxh64"]
  })
}

test "a repair of sound drives reads each file once, and changes nothing" with scenarios {
  with_drives(() => {
    for drive in ["red", "blue"] { shelve(drive) }
    before = all_files()
    expect run_command("--repair {all_drives}").exit_code == 0 and all_files() == before
    bytes_read = Disk.read_at.calls.sum(call => if call.result is :ok(count) { count } else { 0 })
    expect bytes_read == 2 * "onefirst partthe rest".size + 4 * list_of(erased_shots()).size
  })
}

test "an undamaged part of a clip is finished, even if the clip is protected" with scenarios {
  with_drives(() => {
    for drive in ["red", "blue"] { shelve(drive) }
    write_file("green/Untitled_ca82e0ef/DCIM/GH010042.MP4", "first part")
    expect run_command("--repair {all_drives}").exit_code == 0
    expect files_in("green") == [
      "green/Untitled_ca82e0ef.xxh64",
      "green/Untitled_ca82e0ef/DCIM/GH010042.MP4",
      "green/Untitled_ca82e0ef/DCIM/GH020042.MP4",
    ]
  })
}

test "cards that look alike are both repaired, and kept apart" with scenarios {
  with_drives(() => {
    for ending, day in ["one", "two", "six"] {
      shots = [shot("", [("C1.MP4", day), ("C1.XML", "same"), ("C2.MP4", "same")])]
      folder = if ending == 0 { "X_0000000a" } else { "X_0000000a~{ending + 1}" }
      shots[0].on("red/{folder}").load()
      write_file("red/{folder.replace("~", ".")}.xxh64", list_of(shots))
    }

    ran = run_command("--repair --to red --to blue")
    expect ran.exit_code == 0 and ran.stdout.ends_with("Protected 3 of 3 cards.\n")
    expect not ran.stdout.contains("damaged") and not ran.stdout.contains("absent")
    expect lists_in("blue").size == 3 and files_in("blue").size == 3 + 3 * 2 + 1
  })
}

test "room goes first to a card that can be protected, and no drive is overfilled" with scenarios {
  with_drives(() => {
    shelve("red", "A_0000000a", [shot("", [("A1.MP4", "lost"), ("A2.MP4", "a"), ("A3.MP4", "b")])])
    remove_file("red/A_0000000a/A1.MP4")
    shelve("red", "B_0000000b")
    (room, count) = each((24, 3), (32, 4), (40, 5))
    set_room([0, room])
    ran = run_command("--repair --to red --to blue")
    expect ran.exit_code == 1 and ran.stdout.contains("\nPROTECTED B_0000000b: ")
    expect files_in("blue").size == count and lists_in("blue").size == min(count - 3, 1)
  })
}

test "a source that goes bad after the check isn't passed on, and no longer counts" with scenarios {
  (decayed, has_spare) = ("red/{erased}/DCIM/GH020042.MP4", each(false, true))
  with_drives(
    () => if io.exists("blue/.offload-unfinished") { tamper(decayed, "decayed!") },
    () => {
      shelve("red")
      if has_spare { write_file("red/{erased}~2/DCIM/GH020042.MP4", "the rest") }
      ran = run_command("--repair --to red --to blue")
      expect (ran.exit_code, ran.stdout) == archive.expected_report()
      expect ran.exit_code == if has_spare { 0 } else { 1 }
      expect files_in("blue/{erased}/DCIM").size == if has_spare { 2 } else { 0 }
    },
  )
}

test "a copy that reads back wrongly isn't kept, and is made up for" with scenarios {
  with_drives(
    () => for path in files_in("blue/.offload-unfinished") {
      if read_file(path) == "the rest" { tamper(path, "the Rest") }
    },
    () => {
      shelve("red")
      before = all_files()
      expect run_command("--repair --to red --to blue --to green").exit_code == 0
      expect whole_folders(erased_shots()[1]) == ["red/{erased}", "green/{erased}"]
      expect_no_harm(before)
    },
  )
}

test "a drive that can't be written is still copied from" with scenarios {
  with_drives(() => {
    shelve("red")
    write_file("red/.offload-unfinished/0.0/0", "half")
    file_details.chmod("red/.offload-unfinished", 0o500)
    ran = run_command("--repair --to red --to blue")
    expect ran.exit_code == 0 and ran.stderr.starts_with("offload: red will only be read")
  })
}

// Neither drive has the long clip whole, and blue's list is damaged.
fn load_damaged_drives() {
  for drive in ["red", "blue"] { shelve(drive) }
  write_file("red/{erased}/DCIM/GH010042.MP4", "first port")
  write_file("blue/{erased}/DCIM/GH020042.MP4", "the re")
  write_file("blue/{erased}.xxh64", "")
  remove_file("blue/{erased}/C0001.MP4")
}

fn expect_protected() {
  power_loss()
  expect erased_shots().all(clip => physical_copies(clip) >= 2)
}

test "whatever fails, a repair does no harm, its verdict is true, and a second one finishes"
    with scenarios {
  set_time_limit(120s)
  with_drives(() => {
    load_damaged_drives()
    (before, command) = (all_files(), "--repair --to red --to blue")
    ran = simulate(() => run_command(command))
    expect_no_harm(before)
    if ran.stdout.contains("PROTECTED") { expect_protected() } else { expect ran.exit_code != 0 }

    expect run_command(command).exit_code == 0
    expect_protected()
    expect_no_harm(before)
    for drive in ["red", "blue"] {
      expect lists_in(drive).any(path => read_file(path) == list_of(erased_shots()))
    }
  })
}

test "repairs and a check at once don't spoil each other's work" with scenarios {
  with_drives(() => {
    load_damaged_drives()
    before = all_files()
    commands = [
      "--repair --to red --to blue",
      "--repair --to blue --to red --to green",
      "--check --to red --to blue --to green",
    ]

    runs = simulate(only: [], () => tasks.map(commands, command => run_command(command)))
    if runs.any(ran => ran.stdout.contains("PROTECTED")) { expect_protected() }
    expect_no_harm(before)
  })
}

test "a drive that's closed to writing is checked, and its clips go to the others" with scenarios {
  with_drives(() => {
    shelve("red")
    write_file("red/{erased}/DCIM/GH020042.MP4", "the rust")
    write_file("blue/{erased}/DCIM/GH020042.MP4", "the rest")
    file_details.chmod("red", 0o555)
    expect run_command("--check --to red --to blue").stdout == archive.expected_report().1
    expect run_command("--repair --to red --to blue --to green").exit_code == 0
    expect whole_folders(erased_shots()[1]) == ["blue/{erased}", "green/{erased}"]
  })
}

test "a card that has one copy isn't hidden by the list of one that looks like it" with scenarios {
  with_one_drive(() => {
    write_file(
      "red/A001_ca82e0ef.xxh64",
      "363b02a42408a1f6  C0001.MP4\n# end 3e29263e4c44df48\nx\n",
    )
    write_file("red/A001_ca82e0ef.2.xxh64", "c3d9ab4fecf4448b  C0001.MP4\n# end 1b2fc4276ec7e1b6\n")
    write_file("red/A001_ca82e0ef/C0001.MP4", "one")
    write_file("red/A001_ca82e0ef~2/C0001.MP4", "two")
    write_file("blue/A001_ca82e0ef/C0001.MP4", "two")
    ran = run_command("--repair --internal red --internal blue")
    expect ran.stderr.contains("damaged list")
    expect ran.exit_code == 1 and ran.stdout == """
      Card A001_ca82e0ef.2
        C0001.MP4
          in red/A001_ca82e0ef~2
          in blue/A001_ca82e0ef
          damaged: red/A001_ca82e0ef/C0001.MP4
          MISSING: a second copy
      AT RISK A001_ca82e0ef.2: 1 of 1 file not verified on two physical drives
      Protected 0 of 1 card.

      """

    checked = run_command("--check --internal blue")
    expect checked.exit_code == 1 and checked.stdout == """
      Card A001_ca82e0ef.2
        C0001.MP4
          in blue/A001_ca82e0ef
          MISSING: a second copy
      AT RISK A001_ca82e0ef.2: 1 of 1 file not verified on two physical drives
      Protected 0 of 1 card.

      """
  })
}

// Red alone has two cards that look alike, and the first one's list is damaged.
fn load_twins() {
  shelve("red", erased, [shot("", [("C0001.MP4", "one")])])
  write_file("red/{erased}.xxh64", "torn")
  write_file("red/{erased}~2/C0001.MP4", "two")
  write_file("red/{erased}.2.xxh64", list_of([shot("", [("C0001.MP4", "two")])]))
}

test "a repair that protects only one of two cards that look alike exits with 1" with scenarios {
  with_drives(() => {
    load_twins()
    for job in ["--repair", "--check"] {
      ran = run_command("{job} --to red --to blue")
      expect ran.exit_code == 1 and ran.stdout.ends_with("\nProtected 1 of 1 card.\n")
    }

    expect lists_in("blue") == ["blue/{erased}.2.xxh64"]
  })
}

// What lies under one of the names that the lists of two cards that look alike can take. One that's
// `backed_up` is damaged, but another drive has the first card's list under that name.
type Listed = absent | first | second | damaged | backed_up

test "whichever lists are damaged, a repair makes none of them pass" with scenarios {
  with_drives(() => {
    (first, second) = (shot("", [("C1.MP4", "one")]), shot("", [("C1.MP4", "two")]))
    write_file("blue/{erased}/C1.MP4", "one")
    write_file("blue/{erased}~2/C1.MP4", "two")
    names = ["", ".2", ".3"].map(ending => "{erased}{ending}.xxh64")
    states = [each(Listed.all), each(Listed.all), each(Listed.all)]
    torn_on = each("red", "green")
    var allowed = List<Text>()
    for at, name in names {
      if states[at] is not :damaged { allowed.push(name) }
      if states[at] is :first { write_file("red/{name}", list_of([first])) }
      if states[at] is :second { write_file("red/{name}", list_of([second])) }
      if states[at] is :damaged | :backed_up { write_file("{torn_on}/{name}", "torn") }
      if states[at] is :backed_up { write_file("red2/{name}", list_of([first])) }
    }

    ran = run_command("--repair {all_drives}")
    if states.has(:damaged) { expect ran.exit_code == 1 }

    // Blue gets the list of each card that has one, under the first names that it may take.
    count = [states.has(:first) or states.has(:backed_up), states.has(:second)].count(has => has)
    allowed += ["{erased}.4.xxh64", "{erased}.5.xxh64"]
    expect lists_in("blue") == allowed[..count].map(name => "blue/{name}").sorted()
  })
}

test "a list that couldn't be read, on a drive that's left out, keeps its name too" with scenarios {
  with_drives(() => {
    load_twins()
    write_file("green/{erased}.xxh64", "torn")
    remove_file("red/{erased}.xxh64")
    set_disk_fault(:stalled("green/{erased}.xxh64"))
    repairer = start_command("--repair --to red --to blue --to green")
    expect repairer.wait_for_exit(1h) == 1 and repairer.stderr().contains("green is left out")
    set_disk_fault(:ok)
    expect lists_in("blue") == ["blue/{erased}.2.xxh64"]
  })
}

test "a drive that lacks a sidecar has only part of the clip, until it's repaired" with scenarios {
  with_one_drive(() => {
    write_file(
      "red/A001_ca82e0ef.xxh64",
      """
        e242a65a73658836  Clip/C0001.MXF
        b262ca46b7dbdb0c  Clip/C0001M01.XML
        8711cb69f4ab0f0c  Clip/C0001R01.BIM
        # end b628c9726e9274a6

        """,
    )
    write_file("red/A001_ca82e0ef/Clip/C0001.MXF", "footage")
    write_file("red/A001_ca82e0ef/Clip/C0001M01.XML", "notes")
    write_file("blue/A001_ca82e0ef/Clip/C0001.MXF", "footage")
    write_file("blue/A001_ca82e0ef/Clip/C0001M01.XML", "notes")
    write_file("blue/A001_ca82e0ef/Clip/C0001R01.BIM", "lens")
    checked = run_command("--check --internal red --internal blue")
    expect checked.exit_code == 1 and checked.stdout == """
      Card A001_ca82e0ef
        Clip/C0001.MXF
        Clip/C0001M01.XML
        Clip/C0001R01.BIM
          in blue/A001_ca82e0ef
          absent: red/A001_ca82e0ef/Clip/C0001R01.BIM
          MISSING: a second copy
      AT RISK A001_ca82e0ef: 3 of 3 files not verified on two physical drives
      Protected 0 of 1 card.

      """

    ran = run_command("--repair --internal red --internal blue")
    expect ran.exit_code == 1 and ran.stdout == """
      Card A001_ca82e0ef
        Clip/C0001.MXF
        Clip/C0001M01.XML
        Clip/C0001R01.BIM
          in red/A001_ca82e0ef
          in blue/A001_ca82e0ef
          MISSING: a second copy
      AT RISK A001_ca82e0ef: 3 of 3 files not verified on two physical drives
      Protected 0 of 1 card.

      """
  })
}

// The copies have been looked at for the last time when the lists are written, so only the reading
// for the report can notice this change.
test "a repair reads a file again for its report if it has changed, even to the same size"
    with scenarios {
  path = "red/{erased}/C0001.MP4"
  with_drives(
    () => if io.exists("blue/.offload-unfinished") { write_file(path, "two") },
    () => {
      for drive in ["red", "blue"] { shelve(drive) }
      remove_file("blue/{erased}.xxh64")
      ran = run_command("--repair --to red --to blue")
      expect ran.exit_code == 1 and ran.stdout.contains("\n    damaged: {path}\n")
      expect (ran.exit_code, ran.stdout) == archive.expected_report()
    },
  )
}

test "a part is finished under the name that the card has on that drive" with scenarios {
  with_one_drive(() => {
    write_file(
      "red/A001_ca82e0ef.xxh64",
      """
        55d6cc3ed7624ab5  GH010042.MP4
        b51102faa118defb  GH020042.MP4
        # end 1e208eeb509371f4

        """,
    )
    write_file("red/A001_ca82e0ef/GH010042.MP4", "first part")
    write_file("red/A001_ca82e0ef/GH020042.MP4", "the rest")
    write_file("blue/Untitled_ca82e0ef/GH010042.MP4", "first part")
    ran = run_command("--repair --internal red --internal blue")
    expect ran.exit_code == 1 and ran.stdout == """
      Card A001_ca82e0ef
        GH010042.MP4
        GH020042.MP4
          in red/A001_ca82e0ef
          in blue/Untitled_ca82e0ef
          MISSING: a second copy
      AT RISK A001_ca82e0ef: 2 of 2 files not verified on two physical drives
      Protected 0 of 1 card.

      """

    checked = run_command("--check --internal blue")
    expect checked.exit_code == 1 and checked.stdout == """
      Card Untitled_ca82e0ef
        GH010042.MP4
        GH020042.MP4
          in blue/Untitled_ca82e0ef
          MISSING: a second copy
      AT RISK Untitled_ca82e0ef: 2 of 2 files not verified on two physical drives
      Protected 0 of 1 card.

      """
  })
}

test "a repair's list and its report each take the next free name" with scenarios {
  with_one_drive(() => {
    write_file("red/A001_ca82e0ef.xxh64", "363b02a42408a1f6  C0001.MP4\n# end 3e29263e4c44df48\n")
    write_file("red/A001_ca82e0ef/C0001.MP4", "one")
    write_file("blue/A001_ca82e0ef/C0001.MP4", "one")
    write_file("blue/A001_ca82e0ef.xxh64", "torn")
    write_file("blue/A001_ca82e0ef.2.xxh64/notes.txt", "mine")
    write_file("blue/repair.txt", "mine")
    ran = run_command("--repair --internal red --internal blue --report repair.txt")
    expect ran.stderr.contains("report saved as blue/repair.2.txt")
    expect ran.exit_code == 1 and ran.stdout == """
      Card A001_ca82e0ef
        C0001.MP4
          in red/A001_ca82e0ef
          in blue/A001_ca82e0ef
          MISSING: a second copy
      AT RISK A001_ca82e0ef: 1 of 1 file not verified on two physical drives
      Protected 0 of 1 card.

      """

    checked = run_command("--check --internal blue")
    expect checked.stderr.contains("damaged list")
    expect checked.exit_code == 1 and checked.stdout == """
      Card A001_ca82e0ef.3
        C0001.MP4
          in blue/A001_ca82e0ef
          MISSING: a second copy
      AT RISK A001_ca82e0ef.3: 1 of 1 file not verified on two physical drives
      Protected 0 of 1 card.

      """
  })
}
