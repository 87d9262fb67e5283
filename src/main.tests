// These tests run the real main on a simulated machine.
import server/scenarios {
  HostProcess, read_file, run_command, set_disk_fault, start_command, wait, write_file,
}
import ./feed { lane_length }
import ./waiting { max_silence }
import ./studio {
  drives_holding, files_in, folders_holding, is_cleared, load_card, plug_in_drives, tamper,
}

const long_take: [(Str, Str)] = [
  ("DCIM/GH010042.MP4", "first half"),
  ("DCIM/GH020042.MP4", "the rest"),
]

const short_take: [(Str, Str)] = [("DCIM/GH010043.MP4", "")]

// `at_read_back` is called whenever a copy is about to be read back.
fn with_card(at_read_back: concurrent fn() = nothing, scene: fn()) {
  scenarios.run(
    main,
    autostart: false,
    other_programs: _ => {
      at_read_back()
      0
    },
    () => {
      plug_in_drives()
      load_card("A001", long_take)
      load_card("A001", short_take)
      scene()
    },
  )
}

fn nothing() {}

test "a card is copied to two drives, listed and cleared" with scenarios {
  with_card(() => {
    run = run_command("A001 --to red --to blue")
    expect run.exit_code == 0
    expect run.stdout == """
      Card A001
        DCIM/GH010042.MP4 (10 bytes, xxh64 72bde46ae1a2f3ef)
        DCIM/GH020042.MP4 (8 bytes, xxh64 b51102faa118defb)
          in red/A001_ca82e0ef
          in blue/A001_ca82e0ef
        DCIM/GH010043.MP4 (0 bytes, xxh64 ef46db3751d8e999)
          in red/A001_ca82e0ef
          in blue/A001_ca82e0ef
      SAFE TO REUSE A001: 3 files verified on two physical drives
      Cleared 1 of 1 card.

      """

    for clip in [long_take, short_take] { expect drives_holding(clip) == ["red", "blue"] }
    expect files_in("red").size == 3 and files_in("A001").size == 3
  })
}

test "two partitions of one drive don't clear a card" with scenarios {
  with_card(() => {
    run = run_command("A001 --to red --to red2")
    expect run.exit_code == 1
    expect run.stdout.ends_with("""
      DO NOT ERASE A001: 3 of 3 files not verified on two physical drives
      Cleared 0 of 1 card. Keep A001

      """)

    expect drives_holding(long_take) == ["red"]
  })
}

test "nothing starts without a card and a drive" with scenarios {
  with_card(() => {
    run = run_command(each("--to red", "A001", "A001 --to unplugged", "A001 --to A001/DCIM"))
    expect run.exit_code == 2 and run.stdout == ""
  })
}

// Has this drive lose a bit of each copy of `long_take` that's about to be read back.
fn damage_staged(drive: Str) {
  for path in files_in("{drive}/.offload-unfinished") {
    if read_file(path) == "the rest" { tamper(path, "the Rest") }
  }
}

// Any further reading of the card would give other bytes.
fn spoil_card() { tamper("A001/DCIM/GH020042.MP4", "not this") }

test "a bad copy is made up for on another drive, without reading the card again" with scenarios {
  with_card(
    () => {
      damage_staged("blue")
      spoil_card()
    },
    () => {
      run = run_command("A001 --to red --to blue --to green")
      expect run.exit_code == 0
      expect run.stdout.contains("note: blue: A001_ca82e0ef/DCIM/GH020042.MP4 didn't read back")
      expect drives_holding(long_take) == ["red", "green"]
      expect files_in("blue") == ["blue/A001_ca82e0ef/DCIM/GH010043.MP4"]
    },
  )
}

test "a bad copy with no drive to spare keeps the card" with scenarios {
  with_card(
    () => damage_staged("blue"),
    () => {
      run = run_command("A001 --to red --to blue")
      expect run.exit_code == 1 and run.stdout.contains("\nDO NOT ERASE A001: 2 of 3 files")
    },
  )
}

test "if both copies are bad, the card is read again" with scenarios {
  with_card(
    () => {
      damage_staged("red")
      damage_staged("blue")
    },
    () => {
      expect run_command("A001 --to red --to blue --to green --to red2").exit_code == 0
      expect drives_holding(long_take) == ["green", "red2"]
    },
  )
}

test "a card that reads differently the second time is kept" with scenarios {
  with_card(
    () => {
      damage_staged("red")
      damage_staged("blue")
      spoil_card()
    },
    () => {
      run = run_command("A001 --to red --to blue --to green --to red2")
      expect run.exit_code == 1 and run.stdout.contains("the card read differently")
      expect drives_holding(long_take[..1]) == []
    },
  )
}

test "a verified copy that goes bad isn't passed on, and no longer counts" with scenarios {
  decayed = "red/A001_ca82e0ef/DCIM/GH020042.MP4"
  with_card(
    () => {
      damage_staged("blue")
      if read_file(decayed) is not none { tamper(decayed, "decayed!") }
    },
    () => {
      run = run_command("A001 --to red --to blue --to green")
      expect run.exit_code == 1 and run.stdout.contains("no longer matches the card")
      expect drives_holding(long_take) == ["green"]
    },
  )
}

// A clip with more frames than fit in a drive's lane.
fn frames() -> List<(Text, Text)> {
  List.filled_by(lane_length + 8, frame => ("B1/B1_{frame.zero_pad(6)}.dng", "frame {frame}"))
}

// Starts to offload a long clip, and has blue hang once it has begun to write.
fn start_with_blue_hung(arguments: Str) -> HostProcess {
  for (path, contents) in frames() { write_file("B001/{path}", contents) }
  offload = start_command("B001 {arguments}")
  while files_in("blue").is_empty() { wait(1ms) }
  set_disk_fault(:stalled("blue"))
  wait(1m)
  offload
}

fn frame_count(drive: Str) -> Int {
  frames().count(((path, contents)) => folders_holding(drive, path, contents).size == 1)
}

test "a slow drive doesn't hold up a fast one, and catches up from it" with scenarios {
  with_card(() => {
    offload = start_with_blue_hung("--to red --to blue")
    expect frame_count("red") == frames().size and frame_count("blue") == 0
    expect offload.stdout() == "" and offload.stderr().contains("blue is slow")

    for (path, contents) in frames() { tamper("B001/{path}", contents.upper_ascii()) }
    set_disk_fault(:ok)
    expect offload.wait_for_exit(1m) == 0
    expect frame_count("blue") == frames().size
  })
}

test "a drive that stops answering is replaced" with scenarios {
  with_card(() => {
    offload = start_with_blue_hung("--to red --to blue --to green")
    wait(max_silence)
    expect is_cleared(offload.stdout(), "B001")
    expect offload.stdout().contains("note: blue: it stopped answering")
    expect frame_count("red") == frames().size and frame_count("green") == frames().size
    expect offload.wait_for_exit(max_silence) == 0
  })
}
