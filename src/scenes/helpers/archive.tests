// Drives that hold the erased card in any condition, and a plain model of what a check says of
// them.
import server/scenarios { read_file, write_file }
import ./studio { Shot, drive_names, erased, erased_shots, list_of }

pub const all_drives = drive_names.map(drive => "--to {drive}").join(" ")

// Most files are sound, so that every verdict is common.
pub type FileState = intact | sound | fine | absent | flipped | cut_short

pub type ListState = whole | absent | cut_short

// Each drive has a state for its list, and for each file in each of two folders that may be there.
pub type Archive = [(ListState, [FileState; 3]?, [FileState; 3]?); 4]

pub fn load_archive(archive: Archive) {
  (list, files) = (list_of(erased_shots()), erased_shots().flat_map(clip => clip.files))
  for at, (list_state, first, second) in archive {
    top = "{drive_names[at]}/{erased}"
    if list_state is :whole { write_file("{top}.xxh64", list) }
    if list_state is :cut_short { write_file("{top}.xxh64", list.first_bytes(list.size - 1)) }
    for (ending, folder) in [("", first), ("~2", second)] {
      states = folder else continue
      write_file("{top}{ending}/mine.txt", "mine")
      for index, (path, contents) in files {
        write_file("{top}{ending}/{path}", match states[index] {
          :intact | :sound | :fine => copy contents
          :flipped => contents.upper_ascii()
          :cut_short => copy contents.first_bytes(2)
          :absent => continue
        })
      }
    }
  }
}

fn folders() -> List<Text> {
  drive_names.flat_map(drive => ["", "~2", "~3"].map(ending => "{drive}/{erased}{ending}"))
}

pub fn whole_folders(clip: Shot) -> List<Text> {
  folders().filter(folder => clip.files.all(file => read_file("{folder}/{file.0}") == file.1))
}

pub fn physical_copies(clip: Shot) -> Int {
  Set.of(whole_folders(clip).map(folder => copy folder.cut('/').0.trim_suffix("2"))).size
}

pub fn lost_count(clip: Shot) -> Int {
  clip.files.count(file => not folders().any(folder => read_file("{folder}/{file.0}") == file.1))
}

// Returns the name of the drive's first whole list.
pub fn list_on(drive: Str) -> Text? {
  names: List<Text> = [erased, "{erased}.2"]
  names.first_where(name => read_file("{drive}/{name}.xxh64") == list_of(erased_shots()))
}

// Whether a list's name is on some drive, and is whole on none.
fn has_only_damaged_lists(name: Str) -> Bool {
  found = drive_names.filter_map(drive => read_file("{drive}/{name}.xxh64"))
  not found.is_empty() and not found.has(list_of(erased_shots()))
}

// Returns the exit code and the report that the drives now call for.
pub fn expected_report() -> (Int, Text) {
  names = drive_names.filter_map(drive => list_on(drive))
  name = names.first() else {
    found = folders().filter(folder => read_file("{folder}/mine.txt") is not none)
    lines = found.map(folder => "UNCHECKED {folder}: it has no usable list\n")
    return (1, lines.join("") + "Protected 0 of 0 cards.\n")
  }

  var text = "Card {name}\n", lost = 0, short = 0
  for clip in erased_shots() {
    text += clip_report(clip)
    lost += lost_count(clip)
    if physical_copies(clip) < 2 { short += clip.files.size }
  }

  verdict = if lost > 0 {
    "LOST {name}: {lost} of 3 files with no good copy"
  } else if short > 0 {
    "AT RISK {name}: {short} of 3 files not verified on two physical drives"
  } else {
    "PROTECTED {name}: 3 files verified on two physical drives"
  }

  protected = if short == 0 { 1 } else { 0 }
  is_in_doubt = has_only_damaged_lists(erased) or has_only_damaged_lists("{erased}.2")
  exit_code = if is_in_doubt { 1 } else { 1 - protected }
  (exit_code, "{text}{verdict}\nProtected {protected} of 1 card.\n")
}

fn clip_report(clip: Shot) -> Text {
  var text = ""
  for (path, _) in clip.files { text += "  {path}\n" }
  for folder in whole_folders(clip) { text += "    in {folder}\n" }
  for folder in folders() {
    if clip.files.all(file => read_file("{folder}/{file.0}") is none) { continue }
    for (path, contents) in clip.files {
      match read_file("{folder}/{path}") {
        none => text += "    absent: {folder}/{path}\n"
        some(found) => if found != contents { text += "    damaged: {folder}/{path}\n" }
      }
    }
  }

  if physical_copies(clip) == 0 { text += "    MISSING: both copies\n" }
  if physical_copies(clip) == 1 { text += "    MISSING: a second copy\n" }
  text
}
