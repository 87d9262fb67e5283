// Finds the cards' folders and lists at the top of each drive, and the cards that those stand for.
import io
import ./drives { Drive }
import ./lists { Entry }
import ./naming { CardName }
import ./output { tell }
import ./readback
import ./waiting { repeat_if_paused_unless_hung, unless_hung }

// The card folders on one drive, in the order of their names, and its usable lists, in the order of
// their titles. A list's name is always its file's.
pub data Shelf {
  folders: List<CardFolder> = [],
  lists: List<FoundList> = [],
  damaged_lists: List<Text> = [],
}

pub data CardFolder { name: Text, card: CardName }

pub data FoundList { name: Text, card: CardName, entries: List<Entry> }

pub fn Shelf.read(drive: Drive) -> Shelf {
  var shelf = Shelf {}
  for name in repeat_if_paused_unless_hung(() => drive.folder.list_names()) {
    if CardName.of_folder(name) is some(card) and may_be_folder(drive, name) {
      shelf.folders.push(CardFolder { name, card })
    }

    // A Mac keeps a file's tags in another, whose name begins with ._
    if not naming.is_list_name(name) or name.starts_with("._") { continue }
    entries = read_list(drive, name) catch e {
      if e is not io.Error(_) | Malformed(_) { fail e }
      tell("{drive.path_of(name)} is ignored: damaged list: {e}")
      shelf.damaged_lists.push(name)
      continue
    }

    if CardName.of_list(name) is some(card) {
      shelf.lists.push(FoundList { name, card, entries })
    } else {
      tell("{drive.path_of(name)} is ignored: it isn't named after a card's folder")
    }
  }

  shelf.folders.sort_by(folder => folder.name[..])
  shelf.lists.sort_by(list => naming.title_of_list(list.name))
  shelf
}

// One that a damaged drive lists but can't describe mustn't go unmentioned.
fn may_be_folder(drive: Drive, name: Str) -> Bool {
  stat = unless_hung(() => drive.folder.stat(name)) catch io.Error(_) { return true }
  stat?.kind is none | some(:folder)
}

type Malformed {}

Malformed is Shown {
  fn text(self) -> LogLine { "it isn't as an offload would have written it" }
}

fn read_list(drive: Drive, name: Str) -> List<Entry> {
  stat = unless_hung(() => drive.folder.stat(name)) else fail drive.folder.error(name, :missing)
  if stat.kind is not :file { fail drive.folder.error(name, :not_file) }
  var list = List<u8>()
  _ = readback.read_for_check(drive, name, stat.size, chunk => {
    // No list has a zero byte, so this keeps a huge file of another kind out of memory.
    if chunk.value.has(0) { fail Malformed {} }
    list.extend(chunk.value)
  })

  lists.decode(list) else fail Malformed {}
}

// Whether some drive has a usable list under the name of each damaged one.
pub fn are_damaged_lists_backed_up(shelves: [Shelf]) -> Bool {
  claim result == every shelf in shelves {
    every name in shelf.damaged_lists { has_usable_list(shelves, name) }
  }

  shelves.all(shelf => shelf.damaged_lists.all(name => is_usable(shelves, name)))
}

// Whether some drive has a usable list under this name.
pub fn is_usable(shelves: [Shelf], name: Str) -> Bool {
  claim result == has_usable_list(shelves, name)

  shelves.any(shelf => shelf.lists.any(list => list.name == name))
}

pub spec fn has_usable_list(shelves: [Shelf], name: Str) -> Bool {
  any shelf in shelves {
    any list in shelf.lists { list.name == name }
  }
}

// A card, as its list describes it. `lists` has the drive and the name for each copy of the list.
pub data ListedCard { name: Text, entries: List<Entry>, lists: List<(Size, CardName)> }

// A folder is matched by its id alone, as it is in an offload.
pub fn ListedCard.covers(self, folder: CardFolder) -> Bool {
  @lists.any(list => list.1.id == folder.card.id)
}

// Returns the cards in the order of their names. Identical lists are one card.
pub fn cards_on(shelves: [Shelf]) -> List<ListedCard> {
  var cards = Map<List<Entry>, ListedCard>()
  for drive, shelf in shelves {
    for list in shelf.lists {
      first = ListedCard { name: naming.title_of_list(list.name), entries: list.entries, lists: [] }
      cards.get_or_insert(list.entries, first).lists.push((drive, list.card))
    }
  }

  cards.values().sorted_by(card => card.name[..])
}
