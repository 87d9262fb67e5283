import system
import ./cards { CardFile, Listing }

fn card(path: Path, size: Size = 1, seconds: Int = 0) -> Card {
  file = CardFile { path: "C0001.MP4", size, modified: system.FileTime.from_seconds(seconds) }
  Card { path, listing: Listing { files: [file] } }
}

test "cards with the same name get folders of their own, even if they look alike" {
  cards = [card("a/X"), card("b/X", size: 2), card("c/X", seconds: 1), card("d/X")]
  expect Set.of(name_cards(cards).map(name => name.folder([], 1))).size == 4
}

test "a card finds its folders again under another name" {
  (before, after) = (name_cards([card("Untitled")])[0], name_cards([card("Untitled1")])[0])
  existing = [before.folder([], 2), before.folder([], 1)]
  expect after.folder(existing, 1) == "Untitled_{before.id}"
  expect after.folder(existing, 2) == "Untitled_{before.id}~2"
}

expect label_of("/media/ann/NO NAME/") == "NONAME"
expect label_of(".") == "card"
