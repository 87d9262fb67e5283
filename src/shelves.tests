import exec { FakeExec, FakeStreams, Script, Scripts }
import system { Disks, FakeDisk }
import ./drives
import ./hardware { Hardware }
import ./reading { StillCached }

with Fs, Disk, FileInfo, FileControl, Disks = FakeDisk.new(),
  Exec, Scripts = FakeExec.new(),
  Net = FakeStreams.new()

fn put_list(path: Str, digest: u64) {
  Fs.files[path] = lists.encode([Entry { path: "C0001.MP4", digest }])
}

fn shelf_of(path: Path, dd: Script = Script {}) -> Shelf {
  Exec.register("dd", dd)
  Shelf.read(drives.open(path, :internal, [], Hardware.read(), :check))
}

test "only a folder with a card's name is a card's folder" {
  for name in ["A_ca82e0ef~2", "A_ca82e0ef", "Project"] { Fs.folders["red/{name}"] = true }
  Fs.files["red/._A_ca82e0ef"] = [1]
  expect shelf_of("red").folders.map(folder => folder.name) == ["A_ca82e0ef", "A_ca82e0ef~2"]
}

test "only a whole list that's named after a card's folder is used" {
  for name in ["A_0000000a", "._A_0000000a", "mine", "B_0000000b.xxh64/inner", "C_0000000c"] {
    put_list("red/{name}.xxh64", 1)
  }

  Fs.files["red/C_0000000c.xxh64"].truncate(30)
  Fs.files["red/D_0000000d.xxh64"] = [0]
  expect shelf_of("red").lists.map(list => list.name) == ["A_0000000a.xxh64"]
  expect shelf_of("red").damaged_lists
    == ["B_0000000b.xxh64", "C_0000000c.xxh64", "D_0000000d.xxh64"]
}

test "a list that could only be read from memory isn't called damaged" {
  put_list("red/A_0000000a.xxh64", 1)
  expect shelf_of("red", Script { code: 1 }) fails StillCached { .. }
}

test "identical lists are one card, named after the first, which covers the folders of each" {
  put_list("red/Z_0000000a.2.xxh64", 1)
  put_list("red/Z_0000000a.xxh64", 1)
  put_list("blue/A_0000000b.xxh64", 1)
  put_list("blue/B_0000000a.xxh64", 2)
  for name in ["X_0000000a~3", "X_0000000b", "Z_0000000a-2"] { Fs.folders["blue/{name}"] = true }
  shelves = [shelf_of("red"), shelf_of("blue")]
  cards = cards_on(shelves)
  expect cards.map(card => card.name) == ["B_0000000a", "Z_0000000a"]
  expect cards.map(card => shelves[1].folders.map(folder => card.covers(folder)))
    == [[true, false, false], [true, true, false]]
}
