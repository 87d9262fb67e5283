import system
import ./copies { made_up_copy }
import ./hardware { Medium }

fn file(path: Str, size: Size = 1) -> CardFile {
  CardFile { path, size, modified: system.FileTime.from_seconds(0) }
}

// Each of `drives` lists the physical drives beneath one copy.
fn copied(path: Str, drives: [List<Text>]) -> Record {
  var record = Record(Clip { files: [file(path)] })
  record.note_reading([7])
  for drive, parts in drives {
    medium = Medium { parts, is_identified: true }
    record.add_copy(drive, made_up_copy(record.clip, "A001", medium, [7]))
  }

  record
}

fn card(paths: [Text]) -> Listing { Listing { files: paths.map(path => file(path)) } }

test "different files may be on different pairs of drives" {
  records = [copied("a", [["sda"], ["sdb"]]), copied("b", [["sdb"], ["sdc"]])]
  expect verdict(card(["a", "b"]), records) == :safe
}

test "copies that share a physical drive count as one" {
  expect verdict(card(["a"]), [copied("a", [["sda"], ["sdb", "sda"]])]) == :short_of_copies(1)
}

test "a file that's new or has grown keeps the card" {
  records = [copied("a", [["sda"], ["sdb"]])]
  expect verdict(card(["a", "b"]), records) == :short_of_copies(1)
  expect verdict(Listing { files: [file("a", 2)] }, records) == :short_of_copies(1)
}

test "a card that's empty or partly unlisted is kept" {
  expect verdict(card([]), []) == :empty
  unlisted = Listing { ..card(["a"]), problems: ["a folder can't be listed"] }
  expect verdict(unlisted, [copied("a", [["sda"], ["sdb"]])]) == :not_all_listed
}

test "a copy that has failed no longer counts" {
  var record = copied("a", [["sda"], ["sdb"]])
  record.note_failure(1, "it was unplugged")
  expect verdict(card(["a"]), [record]) == :short_of_copies(1)
}

test "a card that reads differently is unreadable" {
  var record = copied("a", [])
  record.note_reading([7])
  expect not record.is_unreadable
  record.note_reading([8])
  expect record.is_unreadable and record.digests == [7]
}
