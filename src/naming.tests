import system
import ./cards { CardFile, Listing }

fn card(path: Path, size: Size = 1, seconds: Int = 0) -> Card {
  file = CardFile { path: "C0001.MP4", size, modified: system.FileTime.from_seconds(seconds) }
  Card { path, listing: Listing { files: [file] } }
}

test "cards with the same name get folders of their own, even if they look alike" {
  cards = [card("a/X"), card("b/X", size: 2), card("c/X", seconds: 1), card("d/X")]
  expect Set.of(name_cards(cards).map(name => name.folder([], 1))).size == 4
}

test "a card finds its folders again under another name" {
  (before, after) = (name_cards([card("Untitled")])[0], name_cards([card("Untitled1")])[0])
  existing = [before.folder([], 2), before.folder([], 1)]
  expect after.folder(existing, 1) == "Untitled_{before.id}"
  expect after.folder(existing, 2) == "Untitled_{before.id}~2"
}

test "whatever else is named after a card's folder, the card finds its own" (
  prefixes: List<Text>,
  is_mounted_as_before: Bool,
) {
  own = name_cards([card("Untitled")])[0].folder([], 1)
  name = name_cards([card(if is_mounted_as_before { "Untitled" } else { "Untitled1" })])[0]

  // Under a new name, the card can only rule out what the program would never have made.
  others = prefixes.map(prefix => prefix + (if is_mounted_as_before { "" } else { "._" }) + own)
  expect name.folder(others + [own], 1) == own
}

expect label_of("/media/ann/NO NAME/") == "NONAME"
expect label_of(".") == "card"

test list_name {
  "A001_ca82e0ef", 1    => "A001_ca82e0ef.xxh64"
  "A001_ca82e0ef~12", 2 => "A001_ca82e0ef.2.xxh64"
  "A~2_ca82e0ef-2", 10  => "A~2_ca82e0ef-2.10.xxh64"
}

test "every folder and list that a card can get is recognized" {
  name = name_cards([card("a/A_1"), card("b/A_1")])[each(0, 1)]
  folder = name.folder([], each(1, 2, 10))
  expect CardName.of_folder(folder) == name
  expect CardName.of_list(list_name(folder, each(1, 2, 10))) == name
}

test "other names aren't taken for a card's folder" {
  ending = each("", "_2027", "_CA82E0EF", "_ca82e0ef0", "_ca82e0ef~", "_ca82e0ef~02", "_ca82e0ef.2")
  expect CardName.of_folder("A001{ending}") is none
}
