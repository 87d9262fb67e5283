// Puts one clip on one drive. Its files are written under temporary names, and take their real
// names only when all of them have been read back.
import io
import ./cards { CardFile }
import ./clips { Clip }
import ./drives { Drive, is_outside_staging, looks_the_same, staging_folder }
import ./hardware { Medium }
import ./readback { Reading, read_back }
import ./reading { Digest }
import ./staging { Staging }
import ./waiting { Hung, unless_hung }

// Where a clip goes on a drive. `folder` is at the top of the drive, and stands for the top of the
// card. `is_missing` has an item for each file, which is false if an earlier run may have copied
// it.
pub data Place { folder: TopName, is_missing: List<Bool>, staging: Staging }

// The name of a card's folder, its list or a report.
pub type TopName = Text where not it.has('/') and it != staging_folder

// Only this module can make one. `digests` is what was read back, and `stats` is how each file
// looked then.
pub type VerifiedCopy {
  pub readonly clip: Clip,
  pub readonly folder: Text,
  pub readonly medium: Medium,
  pub readonly digests: List<Digest>,
  pub readonly stats: List<io.Stat>,
}

// `taken` is a file that was there already, which has other contents or can't be read.
pub type Mismatch = taken(path: Text) | damaged(path: Text)

Mismatch is Shown {
  fn text(self) -> Text {
    match self {
      :taken(path) => "{path} is already there, and doesn't match the card"
      :damaged(path) => "{path} didn't read back as it was written"
    }
  }
}

// A clip's files couldn't all be given their names, and some may have kept them. The drive either
// `hung`, while they were being named or taken back, or `refused` to take them back.
pub type LeftInPart = hung(cause: Text) | refused(cause: Text)

LeftInPart is Shown {
  fn text(self) -> Text {
    match self {
      :hung(cause) | :refused(cause) => cause
    }
  }
}

// Returns none if something that plainly isn't this clip has one of its names in `folder`.
pub fn survey(drive: Drive, clip: Clip, folder: Str, staging: Staging) -> Place? {
  var is_missing = List<Bool>()
  for file in clip.files {
    found = unless_hung(
      () => drive.folder.stat("{folder}/{file.path}")
    ) catch io.Error { reason: :link, .. } {
      return none
    }

    if found is some(stat) and (stat.kind is not :file or stat.size != file.size) { return none }
    is_missing.push(found is none)
  }

  place = Place { folder, is_missing, staging }
  for above in folders_of(place, clip) {
    if unless_hung(() => drive.folder.stat(above)) is some(stat) and stat.kind is not :folder {
      return none
    }
  }

  place
}

fn Place.final_path(self, file: CardFile) -> Text {
  claim result == @folder + "/" + file.path
  claim is_outside_staging(result)

  "{@folder}/{file.path}"
}

// Once the missing files are staged, checks the whole clip against the card's digests, and gives
// the files their names.
pub fn complete(drive: Drive, place: Place, clip: Clip, digests: [Digest]) -> VerifiedCopy {
  // The files that get names are the ones that were read back.
  claim before publish(named_on, named_at, named, stats) {
    named_on == drive
      and named_at == place
      and named == clip
      and verify(drive, place, clip, digests) returned stats
  }

  // The copy that's recorded is the one that was read back and named.
  claim if succeeds {
    result.clip == clip
      and result.folder == place.folder
      and result.medium == drive.medium
      and result.digests == digests
      and verify(drive, place, clip, digests) returned result.stats
      and publish(drive, place, clip, result.stats) returned _
  }

  stats = verify(drive, place, clip, digests)
  publish(drive, place, clip, stats)
  VerifiedCopy { clip, folder: place.folder, medium: drive.medium, digests, stats }
}

// Returns the copy that a check's readings amount to, if they're of the whole clip in that folder.
pub fn recognize(clip: Clip, folder: Str, digests: [Digest], readings: [Reading]) -> VerifiedCopy? {
  claim if result is some(verified) {
    verified.clip == clip
      and verified.folder == folder
      and verified.digests == digests
      and readings.size == clip.files.size
      and every index, found in readings {
        found.medium == verified.medium
          and found.path == folder + "/" + clip.files[index].path
          and digests.get(index) == found.digest
      }
  }

  medium = (try readings.first()).medium
  if readings.size != clip.files.size { return none }
  for index, found in readings {
    path = "{folder}/{clip.files[index].path}"
    if found.medium != medium or found.path != path or found.digest != digests[index] {
      return none
    }
  }

  VerifiedCopy { clip, folder, medium, digests, stats: readings.map(found => found.stat) }
}

// Returns how each file looked when it was read back.
fn verify(drive: Drive, place: Place, clip: Clip, digests: [Digest]) -> List<io.Stat> {
  // Each file has been read back, and has given the digest that it had on the card.
  claim if succeeds {
    result.size == clip.files.size and every index in 0..clip.files.size {
      index < digests.size
        and index < place.is_missing.size
        and any read_back(read_on, path, size) returned found {
          read_on == drive
            and size == clip.files[index].size
            and found.digest == digests[index]
            and found.stat == result[index]
            and path
              == if place.is_missing[index] {
                place.staging.path(index)
              } else {
                place.final_path(clip.files[index])
              }
        }
    }
  }

  var stats = List<io.Stat>()
  for index, file in clip.files {
    path = place.final_path(file)
    if place.is_missing[index] {
      found = read_back(drive, place.staging.path(index), file.size)
      if found.digest != digests[index] { fail Mismatch.damaged(path) }
      stats.push(found.stat)
    } else {
      found = read_back(drive, path, file.size) catch io.Error(_) { fail Mismatch.taken(path) }
      if found.digest != digests[index] { fail Mismatch.taken(path) }
      stats.push(found.stat)
    }
  }

  stats
}

// After a failure, this takes back the names that it has given, so as not to leave part of a clip.
// `stats` is how each file looked when it was read back.
fn publish(drive: Drive, place: Place, clip: Clip, stats: [io.Stat]) {
  // Only the clip's staged files are moved, each to its own name in the clip's one folder. One is
  // moved back only once it's been seen to be the file that was read back, unchanged.
  claim before io.Folder.rename_new(top, from, to, _, into) {
    top == drive.folder and into is none and any index in 0..clip.files.size {
      is_naming(place, clip, index, from, to)
        or (is_naming(place, clip, index, to, from)
          and index < stats.size
          and any io.Folder.stat(seen_in, seen) returned found {
            seen_in == top and seen == from and found == stats[index]
          })
    }
  }

  // The drive gets the whole clip, and each file under its real name is the one that was read back.
  claim if succeeds {
    are_named(drive, place, clip) and are_unchanged(drive, place.folder, clip, stats)
  }

  // The names would survive a power cut, whether this run gave them or an earlier one did.
  claim if succeeds {
    are_synced(drive, place, clip)
      and after io.Folder.rename_new(_, _, _, _, _) returned _ { are_synced(drive, place, clip) }
  }

  // Or else it's left none of the names, unless the failure says that it may have.
  claim if fails and not fails LeftInPart(_) {
    io.Folder.rename_new never called or take_back_names(drive, place, clip, stats) returned _
  }

  folders = folders_of(place, clip)
  for folder in folders {
    unless_hung(() => drive.folder.make_folders(folder, durable: false))
  }

  {
    give_names(drive, place, clip)
    sync_names(drive, place, folders)

    // A long clip takes minutes to read back, in which its first files may have been changed.
    check_unchanged(drive, place.folder, clip, stats)
  } catch e {
    // A rename that got no answer may yet happen, so there's no undoing it.
    if e is Hung(_) { fail LeftInPart.hung("{e}") }
    take_back_names(drive, place, clip, stats) catch again {
      if again is Hung(_) { fail LeftInPart.hung("{e}") }
      fail LeftInPart.refused("{e}")
    }

    fail e
  }
}

spec fn is_naming(place: Place, clip: Clip, index: Int, staged: Str, final: Str) -> Bool {
  0 <= index < clip.files.size
    and place.is_missing.get(index) == true
    and staged == place.staging.path(index)
    and final == place.final_path(clip.files[index])
}

spec fn are_named(drive: Drive, place: Place, clip: Clip) -> Bool {
  every index in 0..clip.files.size {
    place.is_missing.get(index) == false
      or any io.Folder.rename_new(top, from, to, _, _) returned _ {
        top == drive.folder and is_naming(place, clip, index, from, to)
      }
  }
}

// Whether each folder on the way to one of the clip's files has been synced, from the drive's top.
spec fn are_synced(drive: Drive, place: Place, clip: Clip) -> Bool {
  io.Folder.sync(drive.folder, "") returned _ and every file in clip.files {
    every at, byte in place.final_path(file).bytes {
      byte != '/' or any io.Folder.sync(top, folder) returned _ {
        top == drive.folder and folder == place.final_path(file).bytes[..at]
      }
    }
  }
}

spec fn are_unchanged(drive: Drive, folder: Str, clip: Clip, stats: [io.Stat]) -> Bool {
  every index, file in clip.files {
    any stat_of(seen_on, path) returned stat {
      seen_on == drive
        and path == folder + "/" + file.path
        and index < stats.size
        and looks_the_same(drive, stats[index], stat)
    }
  }
}

fn give_names(drive: Drive, place: Place, clip: Clip) {
  claim if succeeds { are_named(drive, place, clip) }

  for index, file in clip.files {
    if not place.is_missing[index] { continue }
    (staged, final) = (place.staging.path(index), place.final_path(file))
    unless_hung(() => drive.folder.rename_new(staged, final, durable: false))
  }
}

// Even names that were there are synced, as the run that gave them may have been killed.
fn sync_names(drive: Drive, place: Place, folders: Set<Text>) {
  claim if succeeds {
    io.Folder.sync(drive.folder, "") returned _
      and every folder in folders { io.Folder.sync(drive.folder, folder) returned _ }
  }

  for folder in folders { unless_hung(() => drive.folder.sync(folder)) }
  place.staging.sync_moves(drive)
}

// A rename that failed may have happened all the same, so this looks at every name.
fn take_back_names(drive: Drive, place: Place, clip: Clip, stats: [io.Stat]) {
  claim if succeeds {
    every index in 0..clip.files.size {
      place.is_missing.get(index) == false
        or any take_back(taken_on, staged, final, ours) returned _ {
          taken_on == drive
            and is_naming(place, clip, index, staged, final)
            and stats.get(index) == ours
        }
    }
  }

  for index, file in clip.files {
    if not place.is_missing[index] { continue }
    (staged, final) = (place.staging.path(index), place.final_path(file))
    unless_hung(() => take_back(drive, staged, final, stats[index]))
  }
}

// What's taken back gets removed, so it has to be the very file that was staged, and unchanged.
fn take_back(drive: Drive, staged: Str, final: Str, ours: io.Stat) {
  // If that file has the name, it loses it for good.
  claim if succeeds {
    any io.Folder.stat(top, seen) returned found {
      top == drive.folder
        and seen == final
        and (found != ours or io.Folder.rename_new(top, final, staged, true) returned _)
    }
  }

  found = drive.folder.stat(final) else return
  if found == ours {
    drive.folder.rename_new(final, staged)
  } else if not drive.folder.exists(staged) {
    fail drive.folder.error(final, :changed)
  }
}

// Returns each folder on the way to one of the clip's files.
fn folders_of(place: Place, clip: Clip) -> Set<Text> {
  claim every file in clip.files { has_folders_of(result, place.final_path(file)) }

  var folders = Set<Text>()
  for file in clip.files { add_folders_of(edit folders, place.final_path(file)) }
  folders
}

fn add_folders_of(edit folders: Set<Text>, path: Str) {
  claim has_folders_of(folders, path)
  claim every folder in old folders { folders.has(folder) }

  for at, byte in path.bytes {
    if byte == '/' { folders.add(path[..at]) }
  }
}

spec fn has_folders_of(folders: Set<Text>, path: Str) -> Bool {
  every at, byte in path.bytes { byte != '/' or folders.has(path[..at]) }
}

fn stat_of(drive: Drive, path: Str) -> io.Stat {
  claim if succeeds { io.Folder.stat(drive.folder, path) returned some(result) }

  unless_hung(() => drive.folder.stat(path) else fail drive.folder.error(path, :missing))
}

// Fails if one of the copy's files has been removed, replaced or changed since it was verified.
pub fn confirm(drive: Drive, verified: VerifiedCopy) {
  check_unchanged(drive, verified.folder, verified.clip, verified.stats)
}

fn check_unchanged(drive: Drive, folder: Str, clip: Clip, stats: [io.Stat]) {
  claim if succeeds { are_unchanged(drive, folder, clip, stats) }

  for index, file in clip.files {
    path = "{folder}/{file.path}"
    if not looks_the_same(drive, stats[index], stat_of(drive, path)) {
      fail drive.folder.error(path, :changed)
    }
  }
}
