import ./hardware { Medium }
import ./naming { CardName }
import ./readback { made_up_reading }
import ./shelves { CardFolder }

fn name() -> CardName { CardName { label: "A", id: "0000000a" } }

fn card(files: [(Str, Digest)]) -> ListedCard {
  entries = files.map(((path, digest)) => Entry { path, digest })
  ListedCard { name: "A_0000000a", entries, lists: [(0, name())] }
}

// Each drive has the card's first folder, with files of these digests and sizes.
fn assess_first(cards: [ListedCard], drives: [List<(Text, Digest, Size)>]) -> Finding {
  shelf = Shelf { folders: [CardFolder { name: "A_0000000a", card: name() }] }
  var sights = List.filled(drives.size, Sights())
  for drive, files in drives {
    medium = Medium { parts: ["disk {drive}"], is_identified: true }
    for (file, digest, size) in files {
      path = "A_0000000a/{file}"
      sights[drive][path] = :read(made_up_reading(medium, path, digest, size))
    }
  }

  assess(cards[0], cards, List.filled(drives.size, shelf), sights)
}

test "two intact copies of each file don't protect a clip that isn't whole twice" {
  finding = assess_first(
    [card([("C1.MP4", 1), ("C1.WAV", 2)])],
    [[("C1.MP4", 1, 9), ("C1.WAV", 2, 9)], [("C1.MP4", 1, 9)], [("C1.WAV", 2, 9)]],
  )

  expect finding.verdict() == :at_risk(2)
  expect finding.faults[0].map(fault => (fault.kind, fault.drive)) == [(:absent, 1), (:absent, 2)]
}

test "another card's intact copy isn't damaged, and doesn't make the rest of the clip absent" {
  cards = [card([("C1.MP4", 1), ("C1.WAV", 2)]), card([("C1.MP4", 3)])]
  finding = assess_first(cards, [[("C1.MP4", 3, 9)], [("C1.MP4", 3, 9), ("C1.WAV", 2, 9)]])
  expect finding.verdict() == :lost(1) and finding.faults[0].is_empty()
}

test "a file at FAT's limit continues in the next, by its intact copy or else a damaged one" {
  (sizes, clip_count) = each(
    ([(1, 4_000_000_000), (7, 9)], 1),
    ([(7, 4_000_000_000), (1, 9)], 2),
    ([(7, 4_000_000_000), (7, 9)], 1),
  )

  drives = List<List<(Text, Digest, Size)>>.filled_by(2, at => {
    [("MVI_1.MOV", Digest(sizes[at].0), Size(sizes[at].1)), ("MVI_2.MOV", 2, 9)]
  })

  finding = assess_first([card([("MVI_1.MOV", 1), ("MVI_2.MOV", 2)])], drives)
  expect finding.records.size == clip_count
}

test "a file at FAT's limit continues in the next even if it hangs" {
  var sights = Sights()
  medium = Medium { parts: ["disk"], is_identified: true }
  sights["A_0000000a/MVI_1.MOV"] = :hung(4_000_000_000)
  sights["A_0000000a/MVI_2.MOV"] = :read(made_up_reading(medium, "A_0000000a/MVI_2.MOV", 2, 9))
  shelf = Shelf { folders: [CardFolder { name: "A_0000000a", card: name() }] }
  listed = card([("MVI_1.MOV", 1), ("MVI_2.MOV", 2)])
  expect assess(listed, [listed], [shelf], [sights]).records.size == 1
}
