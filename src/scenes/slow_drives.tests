// A slow drive holds up no other, and catches up from a verified copy.
import server/scenarios {
  CommandResult, power_loss, remove_file, run_command, set_disk_fault, start_command, wait,
}
import ./helpers/studio { files_in, load_shots, tamper }
import ./helpers/troubles { frame_count, frames, start_with_blue_stalled }
import ./helpers/usual_card {
  expect_finishes, expect_no_harm, expect_truthful, long_take, with_card,
}

test "a slow drive doesn't hold up a fast one, and catches up from it" with scenarios {
  with_card(() => {
    offload = start_with_blue_stalled("--to red --to blue")
    expect frame_count("red") == frames.files.size and frame_count("blue") == 0
    expect offload.stdout() == "" and offload.stderr().contains("blue is slow")

    for (path, contents) in frames.files { tamper("B001/{path}", contents.upper_ascii()) }
    set_disk_fault(:ok)
    expect offload.wait_for_exit(1m) == 0
    expect frame_count("blue") == frames.files.size
  })
}

test "whatever a power cut has left on a fast drive, a slow one doesn't hold it up" with scenarios {
  with_card(() => {
    load_shots([frames, long_take.on("B001")])
    _ = run_command("B001 --to red")
    frames_left = each(0, 1, frames.files.size - 1, frames.files.size)
    for path in files_in("red")[frames_left..] { remove_file(path) }

    offload = start_command(each("B001 --to red --to blue", "B001 --to blue --to red"))
    while files_in("blue").is_empty() { wait(1ms) }
    set_disk_fault(:stalled("blue"))
    wait(1m)
    expect long_take.holders() == ["red"]
    set_disk_fault(:ok)
    expect offload.wait_for_exit(1m) == 0 and frame_count("blue") == frames.files.size
  })
}

// How far a drive has got with `frames`.
type Stage = half_written | reading_back | half_named

fn has_reached(drive: Str, stage: Stage) -> Bool {
  written = files_in(drive).size
  match stage {
    :half_written => written > frames.files.size / 2
    :reading_back => written == frames.files.size
    :half_named => frame_count(drive) > frames.files.size / 2
  }
}

test "if the power fails while a slow drive is catching up, the card is kept until a second run"
    with scenarios {
  with_card(() => {
    (shots, stage) = ([frames], each(Stage.all))
    offload = start_with_blue_stalled("--to red --to blue")
    set_disk_fault(:ok)
    while not has_reached("blue", stage) { wait(1ms) }
    power_loss()
    expect offload.stdout() == "" and shots[0].holders().has("red")
    expect_no_harm(shots)
    expect_finishes("B001 --to red --to blue", shots)
    expect files_in("blue").size == frames.files.size + 1
  })
}

test "whatever fails while a slow drive is catching up, the verdict is true" with scenarios {
  set_time_limit(120s)
  with_card(() => {
    shots = [frames]
    offload = start_with_blue_stalled("--to red --to blue")
    expect offload.stderr().contains("blue is slow") and shots[0].holders() == ["red"]
    exit_code = simulate(() => {
      set_disk_fault(:ok)
      offload.wait_for_exit(1h) else panic("it never ended")
    })

    expect_truthful(CommandResult { exit_code, stdout: offload.stdout() }, shots)
    expect shots[0].holders().has("red")
    expect_finishes("B001 --to red --to blue", shots)
  })
}
