import exec { FakeExec, FakeStreams, Script, Scripts }
import file_details
import system { Disks, FakeDisk }
import xxh
import ./drives
import ./hardware { Hardware }
import ./reading { StillCached, chunk_size }
import ./staging { bytes_per_sync }

with Fs, Disk, FileInfo, FileControl, Disks = FakeDisk.new(),
  Exec, Scripts = FakeExec.new(),
  Net = FakeStreams.new()

// For the tests of modules that only keep copies, and so need no drive.
pub fn made_up_copy(clip: Clip, folder: Str, medium: Medium, digests: [Digest]) -> VerifiedCopy {
  VerifiedCopy { clip, folder, medium, digests, stats: [] }
}

const takes: List<Text> = ["first half", "second half"]

fn two_part_clip() -> Clip {
  modified = system.FileTime.from_seconds(1_700_000_000)
  files = List.filled_by(2, i => CardFile { path: "DCIM/{i}.mov", size: takes[i].size, modified })
  Clip { files }
}

fn open_drive(dd: Script = Script {}) -> Drive {
  Exec.register("dd", dd)
  Fs.folders["red"] = true
  drives.open("red", :internal, [], Hardware.read())
}

// Copies the clip, but writes `written` in place of what the card holds.
fn copy_clip(drive: Drive, written: [Text] = takes) -> VerifiedCopy {
  clip = two_part_clip()
  place = survey(drive, clip, "A001", :clip(0, 0)) else panic("the names are taken")
  for index, file in clip.files {
    if not place.is_missing[index] { continue }
    place.staging.write(
      drive,
      index,
      file.size,
      file.modified,
      () => Frozen.of(copy written[index].bytes),
    )
  }

  complete(drive, place, clip, takes.map(text => xxh.xxh64(text)))
}

fn held(index: Int) -> Text? { Fs.files.get("red/A001/DCIM/{index}.mov")?.utf8_lossy() }

test "a verified copy keeps its time, and survives a power cut" {
  verified = copy_clip(open_drive())
  expect verified.stats.all(stat => stat.modified.seconds == 1_700_000_000)
  expect Exec.calls.size == 2
  Disk.restart(each(0..10))
  expect held(0) == takes[0] and held(1) == takes[1]
}

test "if one part reads back wrongly, no part gets its name" {
  expect copy_clip(open_drive(), ["first half", "second hAlf"]) fails Mismatch.damaged(
    "A001/DCIM/1.mov"
  )
  expect held(0) is none and held(1) is none
}

test "a copy with more after the card's bytes isn't verified" {
  expect copy_clip(open_drive(), ["first half", "second half, and more"]) fails io.Error {
    reason: :changed,
    ..,
  }

  expect held(0) is none and held(1) is none
}

test "a long file is synced as it's written, so that a slow drive shows as slow" {
  drive = open_drive()
  file = CardFile { ..two_part_clip().files[0], size: bytes_per_sync + 2 * chunk_size }
  chunk = Frozen.of(List.filled(chunk_size, u8(1)))
  syncs = Disk.sync_yielding.calls.size
  Staging.clip(0, 0).write(drive, 0, file.size, file.modified, () => chunk)
  expect Disk.sync_yielding.calls.size == syncs + 2
}

// To give dd an input, the limits have to allow it any further arguments, such as if= or of=.
test "dd is only asked to drop its input from memory" {
  _ = copy_clip(open_drive())
  expect Exec.calls.map(words => words.join(" "))
    == List<Text>.filled(2, "dd iflag=nocache count=0 status=none")
}

test "a copy that could only be read from memory isn't verified" {
  expect copy_clip(open_drive(Script { code: 1 })) fails StillCached { .. }
}

test "a copy whose sync is refused isn't verified, though a check would forgive that" {
  drive = open_drive()
  for index in 0..2 {
    Fs.files["red/A001/DCIM/{index}.mov"] = copy takes[index].bytes
  }

  Disk.sync_yielding.answer_next(:failed(:read_only))
  expect copy_clip(drive) fails Mismatch.taken("A001/DCIM/0.mov")
}

test "a copy on another file system that's mounted inside the drive isn't verified" {
  drive = open_drive()
  for index in 0..2 {
    Fs.files["red/A001/DCIM/{index}.mov"] = copy takes[index].bytes
  }

  Fs.folders["red/A001"] = true
  Fs.mount("red/A001")
  expect copy_clip(drive) fails Mismatch.taken("A001/DCIM/0.mov")
}

test "a part that's already there is verified, and the rest is added" {
  Fs.files["red/A001/DCIM/0.mov"] = copy takes[0].bytes
  _ = copy_clip(open_drive(), ["not needed", "second half"])
  expect held(0) == takes[0] and held(1) == takes[1]
}

test "another file of the same name and size is left alone" {
  Fs.files["red/A001/DCIM/1.mov"] = copy "other stuff".bytes
  expect copy_clip(open_drive()) fails Mismatch.taken("A001/DCIM/1.mov")
  expect held(0) is none and held(1) == "other stuff"
}

test "a folder is passed over if something else has one of the names" {
  Fs.files[each("red/A001", "red/A001/DCIM/1.mov", "red/A001/DCIM/1.mov/a")] = [1]
  expect survey(open_drive(), two_part_clip(), "A001", :clip(0, 0)) is none
}

test "a folder is passed over if a file or a link is anywhere on the way to one of the names" {
  drive = open_drive()
  names: List<Text> = ["A001", "DCIM", "1.mov"]
  depth = each(0..names.size)
  if depth > 0 { drive.folder.make_folders(names[..depth].join("/")) }
  path = system.any_path("red/{names[..depth + 1].join("/")}")
  if each(false, true) { file_details.make_symlink("/here", path) } else { io.save(path, "mine") }
  expect survey(drive, two_part_clip(), "A001", :clip(0, 0)) is none
}

test "a link to the footage isn't a copy of it" {
  Fs.files["card/0.mov"] = copy takes[0].bytes
  io.make_folders("red/A001")
  file_details.make_symlink("/here/card", "red/A001/DCIM")
  expect survey(open_drive(), two_part_clip(), "A001", :clip(0, 0)) is none
}

test "whichever change fails, the drive gets all of the clip or none, for good" {
  drive = open_drive()
  Fs.failing_changes = [each(0..30)]
  is_copied = {
    _ = copy_clip(drive)
    true
  } catch _ {
    false
  }

  Disk.restart(each(0..4))
  for index in 0..2 {
    expect held(index) == if is_copied { takes[index] } else { none }
  }
}

test "where a rename is a link and a removal, a part that's left behind is reported" {
  drive = open_drive()
  Fs.supports_new_renames = false
  Fs.failing_changes = [each(0..30)]
  _ = copy_clip(drive) catch e {
    if e is not LeftInPart(_) { expect held(0) is none and held(1) is none }
    return
  }

  expect held(0) == takes[0] and held(1) == takes[1]
}

fn open_drive_as(format: Str) -> Drive {
  number = hardware.number_of(io.stat(".")?.device else panic("missing"))
  Fs.files["/proc/self/mountinfo"] = copy "9 1 {number} / /here rw - {format} x rw".bytes
  open_drive()
}

test "a new inode is a change only on a file system that stores them" {
  format = each("ext4", "xfs", "exfat", "vfat", "fuseblk")
  drive = open_drive_as(format)
  verified = copy_clip(drive)
  file_details.copy_with_times("red/A001/DCIM/1.mov", "red/spare")
  io.rename("red/spare", "red/A001/DCIM/1.mov")
  if format is "ext4" | "xfs" {
    expect confirm(drive, verified) fails io.Error { reason: :changed, .. }
  } else {
    expect confirm(drive, verified) succeeds
  }
}

test "a copy that's removed or rewritten is no longer confirmed" {
  drive = open_drive_as(each("ext4", "exfat"))
  verified = copy_clip(drive)
  confirm(drive, verified)
  path = "A001/DCIM/1.mov"
  if each(false, true) { drive.folder.remove(path) } else { drive.folder.save(path, "other stuff") }
  expect confirm(drive, verified) fails io.Error { .. }
}
