// These tests run the real main on a simulated machine, and are of the command as a whole. Those in
// scenes/ do the same, with a file for each subject.
import xxh
import server/scenarios { main_host, run_command, start_command, wait }
import ./reading { chunk_size }
import ./scenes/helpers/studio { files_in, is_cleared, list_of, shot }
import ./scenes/helpers/troubles { frame_count, frames }
import ./scenes/helpers/usual_card { long_take, short_take, with_card }

test "a card is copied to two drives, listed and cleared" with scenarios {
  with_card(() => {
    run = run_command("A001 --to red --to blue")
    expect run.exit_code == 0
    expect run.stdout == """
      Card A001
        DCIM/GH010042.MP4 (10 bytes, xxh64 72bde46ae1a2f3ef)
        DCIM/GH020042.MP4 (8 bytes, xxh64 b51102faa118defb)
          in red/A001_ca82e0ef
          in blue/A001_ca82e0ef
        DCIM/GH010043.MP4 (0 bytes, xxh64 ef46db3751d8e999)
          in red/A001_ca82e0ef
          in blue/A001_ca82e0ef
      SAFE TO REUSE A001: 3 files verified on two physical drives
      Cleared 1 of 1 card.

      """

    for clip in [long_take, short_take] { expect clip.holders() == ["red", "blue"] }
    expect files_in("red").size == 3 + 1 and files_in("A001").size == 3
  })
}

test "nothing starts without a card and a drive" with scenarios {
  with_card(() => {
    run = run_command(each("--to red", "A001", "A001 --to unplugged", "A001 --to A001/DCIM"))
    expect run.exit_code == 2 and run.stdout == ""
  })
}

test "each card has a verdict of its own" with scenarios {
  with_card(() => {
    main_host().edit_disk(disk => { disk.folders["empty"] = true })
    run = run_command("ejected A001 empty --to red --to unplugged --to blue")
    expect run.exit_code == 1 and is_cleared(run.stdout, "A001")
    expect run.stdout.contains("\nDO NOT ERASE ejected: it may hold files")
    expect run.stdout.contains("\nDO NOT ERASE empty: no files were found")
    expect run.stdout.ends_with("Cleared 1 of 3 cards. Keep ejected, empty\n")
    expect run.stderr.contains("unplugged is left out")
  })
}

test "a small card is cleared while a large one is still being copied" with scenarios {
  with_card(() => {
    frames.load()
    offload = start_command("B001 A001 --to red --to blue")
    while not is_cleared(offload.stdout(), "A001") { wait(1ms) }
    expect frame_count("red") == 0
    expect offload.wait_for_exit(1m) == 0
  })
}

test "the copying goes on if nobody reads the report" with scenarios {
  with_card(() => {
    offload = start_command("A001 --to red --to blue")
    offload.close_output()
    expect offload.wait_for_exit(1m) == 3
    expect long_take.holders() == ["red", "blue"]
  })
}

test "a file of several chunks is read once from the card, and once from each copy" with scenarios {
  with_card(() => {
    take_text = "0123456".repeat(chunk_size / 3)
    clip = shot("B001", [("long.mov", take_text)])
    clip.load()
    run = run_command("B001 --to red --to blue")
    expect run.exit_code == 0 and run.stdout.contains("xxh64 {xxh.xxh64(take_text).hex(16)})")

    bytes_read = Disk.read_at.calls.sum(call => if call.result is :ok(count) { count } else { 0 })
    list = list_of([clip])
    expect bytes_read == 3 * take_text.size + 2 * list.size
    expect clip.holders() == ["red", "blue"]
  })
}
