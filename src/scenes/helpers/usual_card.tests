// The card that most tests of an offload begin with, and what has to hold once it has been run.
import server/scenarios { CommandResult, power_loss, read_file, run_command, start_command }
import /src/waiting { max_silence }
import ./studio {
  Shot, drive_names, files_in, is_cleared, list_of, lists_in, load_shots, nothing, shot, tamper,
  with_drives,
}
import ./troubles { before_each_file_operation }

pub const long_take =
  shot("A001", [("DCIM/GH010042.MP4", "first half"), ("DCIM/GH020042.MP4", "the rest")])

pub const short_take = shot("A001", [("DCIM/GH010043.MP4", "")])

// Two cards with the same names, sizes and times, as from cameras whose clocks aren't set.
pub const twin_take =
  shot("A001", [("DCIM/GH010042.MP4", "first half"), ("DCIM/GH020042.MP4", "an other")])

// The clips that `with_card` puts on the card.
pub fn usual_shots() -> List<Shot> { [long_take, short_take] }

// `at_read_back` is called whenever a copy is about to be read back.
pub fn with_card(at_read_back: concurrent fn() = nothing, scene: fn()) {
  with_drives(at_read_back, () => {
    load_shots(usual_shots())
    scene()
  })
}

// Has this drive lose a bit of each copy of `long_take` that's about to be read back.
pub fn damage_staged(drive: Str) {
  for path in files_in("{drive}/.offload-unfinished") {
    if read_file(path) == "the rest" { tamper(path, "the Rest") }
  }
}

// Runs an offload once for each of its file operations, with a call of `meddle` just before it.
// Returns the report.
pub fn offload_with_meddling(
  cards: Str = "A001",
  options: Str = "--to red --to blue",
  meddle: concurrent fn(),
) -> Text {
  before_each_file_operation(most_operations: 620, () => {
    offload = start_command("{cards} {options}")

    // A card or a drive that hangs is waited for once during the work, and once at the end. One
    // that hangs on a list is also asked for its copies.
    if offload.wait_for_exit(2 * max_silence + 1m) is none {
      expect offload.stderr().contains("can't be written: it stopped answering")
      expect offload.wait_for_exit(max_silence) is not none
    }

    offload.stdout()
  }, meddle)
}

// Expects that the cards are whole, and that all that looks like footage or a list on a drive is.
pub fn expect_no_harm(shots: [Shot] = usual_shots()) {
  for clip in shots {
    for (path, contents) in clip.files { expect read_file("{clip.card}/{path}") == contents }
  }

  footage = shots.flat_map(clip => clip.files)
  lists = shots.map(clip => list_of(shots.filter(other => other.card == clip.card)))
  for drive in drive_names {
    for file in files_in(drive).filter(name => not name.contains("/.offload-unfinished/")) {
      found = read_file(file)
      if file.ends_with(".xxh64") {
        expect lists.any(list => found == list)
      } else {
        expect footage.any(((path, contents)) => file.ends_with(path) and found == contents)
      }
    }
  }
}

// Expects that each clip is on two physical drives, even after a power cut.
pub fn expect_secured(shots: [Shot] = usual_shots()) {
  power_loss()
  for clip in shots {
    expect Set.of(clip.holders().map(drive => copy drive.trim_suffix("2"))).size >= 2
  }
}

// Expects that no drive has just a part of a clip.
pub fn expect_together(shots: [Shot] = usual_shots()) {
  for clip in shots {
    for at in 0..clip.files.size { expect clip.part(at).holders() == clip.holders() }
  }
}

// Expects all that has to hold after a run, whatever failed in it.
pub fn expect_truthful(run: CommandResult, shots: [Shot] = usual_shots()) {
  expect_no_harm(shots)
  cleared = shots.filter(clip => is_cleared(run.stdout, clip.card))
  if run.exit_code == 0 { expect cleared == shots }
  if not cleared.is_empty() { expect_secured(cleared) }

  // A drive that refuses to undo a rename too is left with part of a clip, and the report says so.
  if run.exit_code is 0 | 1 and not run.stdout.contains("may hold only part of this clip") {
    expect_together(shots)
  }
}

pub fn expect_finishes(
  command: Str,
  shots: [Shot] = usual_shots(),
  has_room_for_lists: Bool = true,
) {
  expect run_command(command).exit_code == 0
  expect_secured(shots)
  expect_no_harm(shots)
  expect_together(shots)
  if has_room_for_lists { expect_listed(shots) }
}

// Expects that each drive with any of a card has its list.
pub fn expect_listed(shots: [Shot]) {
  for clip in shots {
    list = list_of(shots.filter(other => other.card == clip.card))
    for drive in clip.holders() { expect lists_in(drive).any(path => read_file(path) == list) }
  }
}
