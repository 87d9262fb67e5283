import system
import ./cards { CardFile }
import ./clips { Clip }
import ./copies { made_up_copy }
import ./hardware { Medium }
import ./ledger

fn text_for(path: Str, copy_count: Size) -> Text {
  files: List<CardFile> = [CardFile { path, size: 1234, modified: system.FileTime.from_seconds(0) }]
  var record = Record(Clip { files })
  record.note_reading([0xabc])
  for drive in reverse 0..copy_count {
    medium = Medium { parts: ["disk {drive}"], is_identified: true }
    record.add_copy(drive, made_up_copy(record.clip, "A_1", medium, [0xabc]))
  }

  card = Listing { files }
  card_text("A", card, [record], ["red/", "blue"], ledger.verdict(card, [record]))
}

expect text_for("C0001.MP4", 2) == """
  Card A
    C0001.MP4 (1,234 bytes, xxh64 0000000000000abc)
      in red/A_1
      in blue/A_1
  SAFE TO REUSE A: 1 file verified on two physical drives

  """

expect text_for("C0001.MP4", 1) == """
  Card A
    C0001.MP4 (1,234 bytes, xxh64 0000000000000abc)
      in red/A_1
      MISSING: a second copy, for lack of another physical drive that works and has room
  DO NOT ERASE A: 1 of 1 file not verified on two physical drives

  """

test "a file's name can't forge a verdict" {
  expect not text_for("x\nSAFE TO REUSE A", 0).lines().any(line => line.starts_with("SAFE"))
}

expect summary(3, ["B", "C"]) == "Cleared 1 of 3 cards. Keep B, C\n"
