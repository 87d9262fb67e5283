// What it costs when a card, a drive, a file or dd hangs: in an offload, and then in a check or a
// repair.
import file_details
import io
import tasks
import server/scenarios {
  main_host, read_file, remove_file, set_disk_fault, start_command, wait, write_file,
}
import /src/waiting { max_silence }
import ./helpers/studio {
  erased, files_in, is_cleared, load_three_cards, set_room, shelve, shelve_takes, shot, with_drives,
}
import ./helpers/troubles {
  before_each_file_operation, frame_count, frames, staged_reports, start_with_blue_stalled, suspend,
}
import ./helpers/usual_card {
  expect_no_harm, expect_secured, expect_together, long_take, offload_with_meddling, with_card,
}

test "a drive that stops answering is replaced" with scenarios {
  with_card(() => {
    offload = start_with_blue_stalled("--to red --to blue --to green")
    wait(max_silence)
    expect is_cleared(offload.stdout(), "B001")
    expect offload.stdout().contains("note: blue: it stopped answering")
    expect frame_count("red") == frames.files.size and frame_count("green") == frames.files.size
    expect offload.wait_for_exit(max_silence) == 0
  })
}

test "a drive that hangs with part of a clip named is reported" with scenarios {
  with_card(() => {
    output = offload_with_meddling(() => set_disk_fault(:stalled("blue"), optional: true))
    if long_take.part(0).holders() != long_take.holders() {
      expect output.contains("note: blue: A001_ca82e0ef may hold only part of this clip")
    }
  })
}

test "whenever a folder hangs or is closed, what's left in it still takes up room" with scenarios {
  with_card(() => {
    write_file("A/A.MP4", "footage")
    for folder in ["1", "2"] { io.make_folders("red/{folder}") }
    set_room([8, 8, 100])
    is_hung = each(true, false)
    _ = offload_with_meddling(cards: "A", options: "--to red/1 --to red/2 --to blue", () => {
      if is_hung {
        set_disk_fault(:stalled("red/1"), optional: true)
      } else {
        main_host().edit_disk(disk => { disk.denied = ["red/1/.offload-unfinished"] })
      }
    })

    expect files_in("red").size <= 1
  })
}

test "a card that hangs is given up on, and is cleared only if it had been copied" with scenarios {
  with_card(() => {
    output = offload_with_meddling(() => set_disk_fault(:stalled("A001"), optional: true))
    set_disk_fault(:ok)
    if is_cleared(output, "A001") { expect_secured() }
    expect_no_harm()
    expect_together()
  })
}

test "whenever one card hangs or fails, another is still cleared" with scenarios {
  set_time_limit(120s)
  with_card(() => {
    write_file("B001/C1.MP4", "other")
    is_hung = each(false, true)
    output = offload_with_meddling(cards: "A001 B001", () => {
      if is_hung {
        set_disk_fault(:stalled("B001"), optional: true)
      } else {
        main_host().edit_disk(disk => { disk.denied = ["B001"] })
      }
    })

    expect is_cleared(output, "A001")
  })
}

test "in an offload, a dd that hangs only costs the drive that clip" with scenarios {
  with_drives(
    () => if Exec.spawn.calls.size == 1 { _ = tasks.sleep(1h) },
    () => {
      for name in ["C1.MOV", "C2.MOV"] { write_file("A/{name}", name) }
      offload = start_command("A --to red")
      expect offload.wait_for_exit(max_silence + 1m) == 1
      expect offload.stdout().count("so it can't be read back: it timed out\n") == 1
      expect files_in("red").size == 1 and files_in("red")[0].ends_with("/C2.MOV")
    },
  )
}

test "however often a run is suspended, a drive that hangs gets its five minutes, and no more"
    with scenarios {
  with_drives(() => {
    offload = start_with_blue_stalled("--to red --to blue", 0s)
    (count, pause) = each((1, 1h), (4, 2m), (20, 5s))
    for _ in 0..count {
      suspend(pause)
      wait((max_silence - 10s) / count)
    }

    expect not offload.stderr().contains("stopped answering")
    wait(40s)
    expect offload.stderr().contains("blue: it stopped answering")
  })
}

// Runs a scene in which reading any of these files on red hangs. Only one path can be stalled at a
// time, so each is stalled once it has been opened.
fn with_hanging_files(paths: [Text], scene: fn()) {
  with_drives(() => {
    opened = Disk.open.calls.filter_map(call => {
      if call.args.at is :below(_, names) { names.utf8().map(path => copy path) } else { none }
    })

    if opened.last_where(path => paths.has(path)) is some(path) {
      set_disk_fault(:stalled("red/{path}"), optional: true)
    }
  }, scene)
}

const cards: List<Text> = ["A_0000000a", "B_0000000b"]

const takes_per_card = 4

// Returns the files that count as intact, of those in `paths`, or none if the drive is left out.
fn expected_intact(paths: [Text], hanging: [Text]) -> List<Text>? {
  var intact = List<Text>(), in_a_row = 0, abandoned = ""
  for path in paths {
    card = path.cut('/').0
    if card == abandoned { continue }
    if not hanging.has(path) {
      intact.push(path)
      in_a_row = 0
      continue
    }

    in_a_row += 1
    if in_a_row == 2 { abandoned = card }
    if in_a_row == 3 { return none }
  }

  intact
}

test "whichever files hang, the others are read and repaired, until too many hang in a row"
    with scenarios {
  set_time_limit(120s)
  paths = cards.flat_map(card => List.filled_by(takes_per_card, at => "{card}/C{at + 1}.MOV"))
  hanging = paths.filter(_ => each(false, true))
  with_hanging_files(hanging, () => {
    for card in cards { shelve_takes("red", takes_per_card, card) }
    job = each("--check", "--repair")
    running = start_command("{job} --to red --to green")
    expect running.wait_for_exit(24h)
      == if job == "--repair" and hanging.is_empty() { 0 } else { 1 }

    found = expected_intact(paths, hanging)
    expect running.stderr().contains("red is left out: it stopped answering") == (found is none)
    intact = found else []
    for path in paths {
      is_damaged = found is not none and not intact.has(path)
      expect running.stdout().contains("damaged: red/{path}\n") == is_damaged
    }

    for card in cards {
      lost = takes_per_card - intact.count(path => path.starts_with(card))
      expect running.stdout().contains("\nLOST {card}: {lost} of") == (lost > 0)
    }

    copied = files_in("green").filter(path => path.ends_with(".MOV"))
    expect copied == if job == "--repair" { intact.map(path => "green/{path}") } else { [] }
  })
}

test "a file that's absent or gives an error doesn't end a row of hangs" with scenarios {
  with_hanging_files(["{erased}/C1.MOV", "{erased}/C3.MOV"], () => {
    shelve_takes("red", 4)
    between = each("intact", "absent", "closed")
    if between == "absent" { remove_file("red/{erased}/C2.MOV") }
    if between == "closed" { file_details.chmod("red/{erased}/C2.MOV", 0) }
    checker = start_command("--check --to red")
    expect checker.wait_for_exit(1h) == 1
    expect checker.stdout().contains("damaged: red/{erased}/C4.MOV\n") == (between != "intact")
  })
}

test "a file has hung if dd does" with scenarios {
  with_drives(
    () => if Exec.spawn.calls.size > 1 { _ = tasks.sleep(1h) },
    () => {
      shelve_takes("red", 5)
      checker = start_command("--check --to red")
      expect checker.wait_for_exit(11m) == 1 and checker.stdout().count("damaged: ") == 5
    },
  )
}

test "a repair copies to a healthy drive, and not to the one that hangs" with scenarios {
  with_drives(() => {
    for drive in ["red", "blue"] { shelve_takes(drive, 4) }
    set_disk_fault(:stalled("blue/{erased}/C2.MOV"))
    before = files_in("blue")
    repairer = start_command("--repair --to red --to blue --to green")
    expect repairer.wait_for_exit(1h) == 0 and files_in("blue") == before
    expect repairer.stdout() == """
      Card A001_ca82e0ef
        C1.MOV
          in red/A001_ca82e0ef
          in blue/A001_ca82e0ef
        C2.MOV
          in red/A001_ca82e0ef
          in green/A001_ca82e0ef
          damaged: blue/A001_ca82e0ef/C2.MOV
        C3.MOV
          in red/A001_ca82e0ef
          in blue/A001_ca82e0ef
        C4.MOV
          in red/A001_ca82e0ef
          in blue/A001_ca82e0ef
      PROTECTED A001_ca82e0ef: 4 files verified on two physical drives
      Protected 1 of 1 card.

      """
  })
}

// Where a clip that doesn't hang is intact.
type Held = on_both | on_red | on_blue | damaged_on_blue

test "a drive that has hung for a card gets none of it, but its other files count and are copied"
    with scenarios {
  with_drives(() => {
    for drive in ["red", "blue"] { shelve_takes(drive, 3) }
    shelve_takes("red", 1, "B_0000000b")
    hanging = each(1..=3)
    var for_green = List<Text>()
    for number in 1..=3 {
      path = "{erased}/C{number}.MOV"
      held: Held = if number == hanging { :on_both } else { each(Held.all) }
      match held {
        :on_both => {}
        :on_red => remove_file("blue/{path}")
        :on_blue => remove_file("red/{path}")
        :damaged_on_blue => write_file("blue/{path}", "torn")
      }

      if number == hanging or held is not :on_both { for_green.push(path) }
    }

    // Red is full, and green has room for just this card, so the other has to go to blue.
    set_room([0, 1000, 8 * for_green.size + 8])
    set_disk_fault(:stalled("blue/{erased}/C{hanging}.MOV"))
    before = files_in("blue")
    expect start_command("--repair --to red --to blue --to green").wait_for_exit(1h) == 0
    expect files_in("blue") == before + ["blue/B_0000000b.xxh64", "blue/B_0000000b/C1.MOV"]
    expect files_in("green/{erased}") == for_green.map(path => "green/{path}")
  })
}

test "a drive that's left out gets no copies" with scenarios {
  with_drives(() => {
    for drive in ["red", "blue"] { shelve_takes(drive, 1) }
    shelve_takes("red", 1, "B_0000000b")
    set_room([0, 1000, 100])
    set_disk_fault(:stalled("blue/{erased}.xxh64"))
    before = files_in("blue")
    repairer = start_command("--repair --to red --to blue --to green")
    expect repairer.wait_for_exit(1h) == 1 and files_in("blue") == before
    expect repairer.stdout().ends_with("\nProtected 2 of 2 cards.\n")
  })
}

test "a drive that hangs on a new copy still counts, and is copied from" with scenarios {
  with_drives(() => {
    for drive in ["red", "blue"] { shelve_takes(drive, 3) }
    remove_file("blue/{erased}/C1.MOV")
    remove_file("red/{erased}/C2.MOV")

    // Red is given C2 first, but fails to take it, so blue is needed again after it has hung.
    file_details.chmod("red/{erased}", 0o500)
    set_room([1000, 1000, 100])
    repairer = start_command("--repair --to red --to blue --to green")
    while files_in("blue/.offload-unfinished").is_empty() { wait(1ms) }
    set_disk_fault(:stalled("blue/.offload-unfinished"))
    expect repairer.wait_for_exit(1h) == 0
    expect files_in("green/{erased}") == ["green/{erased}/C1.MOV", "green/{erased}/C2.MOV"]
  })
}

test "a drive gets no more of a card once dd has hung on a new copy there" with scenarios {
  with_drives(
    () => if not files_in("blue/.offload-unfinished").is_empty() and files_in("green").is_empty() {
      _ = tasks.sleep(1h)
    },
    () => {
      shelve_takes("red", 3)
      set_room([0, 1000, 100])
      repairer = start_command("--repair --to red --to blue --to green")
      expect repairer.wait_for_exit(max_silence + 1m) == 0 and files_in("blue").is_empty()
    },
  )
}

test "whenever a file begins to hang, a repair copies all the others" with scenarios {
  set_time_limit(120s)
  with_drives(() => {
    shelve_takes("red", 3)
    shelve_takes("red", 1, "B_0000000b")
    before_each_file_operation(
      most_operations: 620,
      () => {
        expect start_command("--repair --to red --to green").wait_for_exit(1h) is not none
      },
      () => set_disk_fault(:stalled("red/{erased}/C2.MOV"), optional: true),
    )

    for path in ["{erased}/C1.MOV", "{erased}/C3.MOV", "B_0000000b/C1.MOV"] {
      expect files_in("green").has("green/{path}")
    }
  })
}

test "hangs in a row while a repair copies cost the rest of the card, and then the drive"
    with scenarios {
  with_drives(() => {
    paths = ["A.MOV", "H/1.MOV", "H/2.MOV", "H/3.MOV", "Z.MOV"]
    shelve("red", erased, paths.map(path => shot("", [(path, path)])))
    for card in ["B_0000000b", "C_0000000c", "D_0000000d"] { shelve_takes("red", 1, card) }
    repairer = start_command("--repair --to red --to green")
    while files_in("green/{erased}").is_empty() { wait(1ms) }
    (hanging, hang_count, other_cards) = each(("red/{erased}/H", 2, 3), ("red", 3, 0))
    set_disk_fault(:stalled(hanging))

    // A longer wait would move the clock in jumps, which the program would take for pauses.
    for _ in 1..hang_count { wait(max_silence) }
    wait(max_silence - 1m)
    expect files_in("green").size == 1

    // Whatever was given up on stays so, even if it would answer now.
    wait(1m + 10s)
    set_disk_fault(:ok)
    expect repairer.wait_for_exit(1m) == 1
    expect files_in("green/{erased}") == ["green/{erased}/A.MOV"]
    expect files_in("green").count(path => path.ends_with("/C1.MOV")) == other_cards
  })
}

test "whenever a copy that the repair has just made begins to hang, it's given up on"
    with scenarios {
  set_time_limit(120s)
  with_drives(() => {
    shelve("red", erased, [shot("", [("C1.MOV", "one"), ("C1.WAV", "two")])])
    remove_file("red/{erased}/C1.WAV")
    write_file("red/{erased}~2/C1.WAV", "two")

    // Green fails to take its copy, which a second round makes up for from blue's.
    write_file("green/{erased}/mine.txt", "mine")
    file_details.chmod("green/{erased}", 0o500)
    studio.mount("spare")
    set_room([0, 1000, 1000, 100])
    command = "--repair --to red --to blue --to green --trusted spare"
    hanging = "blue/{erased}/C1.MOV"
    before_each_file_operation(
      most_operations: 620,
      // It's waited for once in the copying, and once for the report.
      () => {
        expect start_command(command).wait_for_exit(2 * max_silence + 1m) is not none
      },
      () => if files_in("blue").has(hanging) { set_disk_fault(:stalled(hanging), optional: true) },
    )

    expect files_in("spare/{erased}").size == 2
  })
}

test "a card's files that are passed over still keep a look-alike off that drive" with scenarios {
  with_hanging_files(["{erased}/C1.MOV", "{erased}/C2.MOV"], () => {
    shelve_takes("red", 3)
    shelve("blue", "Twin_ca82e0ef", [shot("", [("C3.MOV", "twin")])])
    before = files_in("red")
    expect start_command("--repair --to red --to blue").wait_for_exit(1h) == 1
    expect files_in("red") == before
  })
}

test "a drive that hangs holds up no other, and is left out at its third hang" with scenarios {
  with_drives(() => {
    for drive in ["red", "blue", "green"] {
      shelve(drive)
      for card in ["B", "C"] {
        shelve(drive, "{card}_0000000b", [shot(card, [("{card}.MP4", card)])])
      }
    }

    checker = start_command("--check --to red --to blue --to green")
    while not checker.stderr().contains("red: checking") { wait(1ms) }
    wait(3ms)
    set_disk_fault(:stalled("red"))
    wait(1m)
    expect checker.stderr().contains("green: checking C_0000000b")
    expect checker.wait_for_exit(3 * max_silence) == 1
    expect checker.stderr().contains("red is left out: it stopped answering")
    expect checker.stdout().ends_with("Protected 3 of 3 cards.\n")
  })
}

test "a folder that hangs only fails for its card" with scenarios {
  with_drives(() => {
    for drive in ["red", "blue"] {
      shelve(drive)
      shelve(drive, "B_0000000b", [shot("B", [("B.MP4", "other")])])
    }

    set_disk_fault(:stalled("red/{erased}/DCIM"))
    checker = start_command("--check --to red --to blue")
    expect checker.wait_for_exit(2 * max_silence + 1m) == 1
    expect checker.stdout().contains("\nAT RISK {erased}: 2 of 3 files")
    expect checker.stdout().contains("\nPROTECTED B_0000000b: ")
  })
}

test "a drive that hangs holds up no other, and is given up on for every card" with scenarios {
  with_drives(() => {
    for card in 0..6 {
      shelve("red", "C_0000000{card}", [shot("", [("C1.MP4", "take {card}")])])
    }

    set_room([0, 48, 48])
    repairer = start_command("--repair --to red --to blue --to green")
    while files_in("blue").is_empty() { wait(1ms) }
    set_disk_fault(:stalled("blue/.offload-unfinished"))
    wait(1m)
    expect files_in("green").size == 3
    expect repairer.wait_for_exit(2 * max_silence) == 0
  })
}

test "one file that hangs doesn't cost the rest of the card" with scenarios {
  with_drives(() => {
    shelve_takes("red", 5)
    set_disk_fault(:stalled("red/{erased}/C2.MOV"))
    repairer = start_command("--repair --to red --to green")
    expect repairer.wait_for_exit(1h) == 1
    expect repairer.stdout().contains("\nLOST {erased}: 1 of 5 files with no good copy\n")
    expect repairer.stdout().count("damaged: ") == 1
    expect files_in("green/{erased}")
      == [1, 3, 4, 5].map(take_number => "green/{erased}/C{take_number}.MOV")
  })
}

test "a drive that a repair leaves out on the way gets no report" with scenarios {
  with_drives(() => {
    for drive in ["red", "blue", "green"] { shelve(drive) }
    repairer = start_command("--repair --to red --to blue --to green --report day1.txt")
    while not repairer.stderr().contains("red: checking") { wait(1ms) }
    set_disk_fault(:stalled("red"))
    expect repairer.wait_for_exit(1h) == 1 and repairer.stderr().contains("red is left out")
    set_disk_fault(:ok)
    expect read_file("red/day1.txt") is none and not repairer.stderr().contains("not saved")
    for drive in ["blue", "green"] { expect read_file("{drive}/day1.txt") == repairer.stdout() }
  })
}

test "a drive that hangs on its report holds up no verdict and no other drive" with scenarios {
  with_drives(() => {
    load_three_cards()
    shelve("red")
    (job, ending) = each(("A B C", "Cleared 3 of 3 cards."), ("--repair", "Protected 1 of 1 card."))
    running = start_command("{job} --to red --to blue --report day1.txt")
    while staged_reports("red").is_empty() { wait(1ms) }
    expect running.stdout().ends_with("\n{ending}\n")
    set_disk_fault(:stalled("red"))
    wait(10s)
    expect read_file("blue/day1.txt") == running.stdout()
    expect running.wait_for_exit(2 * max_silence) == 0
    expect running.stderr().contains("red: report not saved: it stopped answering")
  })
}
