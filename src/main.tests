// These tests run the real main on a simulated machine.
import server/scenarios { CommandResult, read_file, run_command, start_command, write_file }
import ./studio { drives_holding, files_in, folders_holding, is_cleared, load_card, plug_in_drives }

const long_take: [(Str, Str)] = [
  ("DCIM/GH010042.MP4", "first half"),
  ("DCIM/GH020042.MP4", "the rest"),
]

const short_take: [(Str, Str)] = [("DCIM/GH010043.MP4", "")]

// `at_read_back` is called whenever a copy is about to be read back.
fn with_card(at_read_back: concurrent fn() = nothing, scene: fn()) {
  scenarios.run(
    main,
    autostart: false,
    other_programs: _ => {
      at_read_back()
      0
    },
    () => {
      plug_in_drives()
      load_card("A001", long_take)
      load_card("A001", short_take)
      scene()
    },
  )
}

fn nothing() {}

test "a card is copied to two drives, listed and cleared" with scenarios {
  with_card(() => {
    run = run_command("A001 --to red --to blue")
    expect run.exit_code == 0
    expect run.stdout == """
      Card A001
        DCIM/GH010042.MP4 (10 bytes, xxh64 72bde46ae1a2f3ef)
        DCIM/GH020042.MP4 (8 bytes, xxh64 b51102faa118defb)
          in red/A001_ca82e0ef
          in blue/A001_ca82e0ef
        DCIM/GH010043.MP4 (0 bytes, xxh64 ef46db3751d8e999)
          in red/A001_ca82e0ef
          in blue/A001_ca82e0ef
      SAFE TO REUSE A001: 3 files verified on two physical drives
      Cleared 1 of 1 card.

      """

    for clip in [long_take, short_take] { expect drives_holding(clip) == ["red", "blue"] }
    expect files_in("red").size == 3 and files_in("A001").size == 3
  })
}

test "two partitions of one drive don't clear a card" with scenarios {
  with_card(() => {
    run = run_command("A001 --to red --to red2")
    expect run.exit_code == 1
    expect run.stdout.ends_with("""
      DO NOT ERASE A001: 3 of 3 files not verified on two physical drives
      Cleared 0 of 1 card. Keep A001

      """)

    expect drives_holding(long_take) == ["red"]
  })
}

test "nothing starts without a card and a drive" with scenarios {
  with_card(() => {
    run = run_command(each("--to red", "A001", "A001 --to unplugged", "A001 --to A001/DCIM"))
    expect run.exit_code == 2 and run.stdout == ""
  })
}
