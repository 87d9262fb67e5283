// Names a card's folder on a drive, as in A001_5d0f3a9c. Cameras reuse the names of cards and of
// clips, so it ends in a hash of the card's listing, which is the same each time the card is read.
import xxh
import ./cards { Card }
import ./clips { split_last }

// No two cards in a run have the same `id`.
pub data CardName { label: Text, id: Text }

const max_label_bytes = 32
const list_ending = ".xxh64"

pub fn name_cards(cards: [Card]) -> List<CardName> {
  var names = List<CardName>(), seen = Map<Text, Int>()
  for card in cards {
    hash = fingerprint(card)
    edit count = seen.get_or_insert(hash, 0)
    count += 1
    id = if count == 1 { hash } else { "{hash}-{count}" }
    names.push(CardName { label: label_of(card.path.display()), id })
  }

  names
}

fn fingerprint(card: Card) -> Text {
  var hash = xxh.Xxh32.new()
  for file in card.listing.files { hash.add("{file.path}/{file.size}/{file.modified}/") }
  Int(hash.digest()).hex(8)
}

// Keeps only what any drive allows in a name.
fn label_of(path: Str) -> Text {
  var label = ""
  for byte in split_last(path.trim_chars("/")).1.bytes {
    if byte is 'a'..='z' | 'A'..='Z' | '0'..='9' | '-' | '_' { label.push(byte) }
  }

  if label.is_empty() { "card" } else { label.first_bytes(max_label_bytes) }
}

// Returns the folder to try at this attempt, counting from 1. `existing` is the names on the drive.
// One of those is found by its id alone, since after a power cut a card may be mounted as Untitled1
// in place of Untitled. Other names can end in the id too, such as a Mac's ._Untitled_5d0f3a9c.
pub fn CardName.folder(self, existing: [Text], attempt: Size) -> Text {
  ending = if attempt == 1 { "_{@id}" } else { "_{@id}~{attempt}" }
  labels = existing.filter_map(name => name.strip_suffix(ending))
  label = labels.min_by(found => (found != @label, found != label_of(found))) else @label
  "{label}{ending}"
}

// Returns the name to try for the list beside one of a card's folders, counting attempts from 1.
pub fn list_name(folder: Str, attempt: Size) -> Text {
  stem = without_count(folder, "~")
  if attempt == 1 { "{stem}{list_ending}" } else { "{stem}.{attempt}{list_ending}" }
}

// Returns the name to try for a report, such as day1.txt and then day1.2.txt, counting from 1.
pub fn report_name(name: Str, attempt: Size) -> Text {
  claim if attempt == 1 { result == name }

  if attempt == 1 { name } else { "{name.trim_suffix(".txt")}.{attempt}.txt" }
}

// Returns none unless the name is like A001_5d0f3a9c or A001_5d0f3a9c~2.
pub fn CardName.of_folder(name: Str) -> CardName? { CardName.parse(without_count(name, "~")) }

// Whether a file is taken for a list, either a usable or a damaged one.
pub fn is_list_name(name: Str) -> Bool { name.ends_with(list_ending) }

// Returns what a check calls the card whose list has this name.
pub fn title_of_list(name: Str) -> Str { name.trim_suffix(list_ending) }

// Returns none unless the list's name is like A001_5d0f3a9c.xxh64 or A001_5d0f3a9c.2.xxh64.
pub fn CardName.of_list(name: Str) -> CardName? {
  CardName.parse(without_count(title_of_list(name), "."))
}

// Any label will do, since `folder` adopts one that the editor has changed.
fn CardName.parse(name: Str) -> CardName? {
  (label, some(id)) = name.cut_last('_') else return none
  hash = without_count(id, "-")
  is_hash = hash.size == 8 and hash.bytes.all(byte => byte is '0'..='9' | 'a'..='f')
  if is_hash { CardName { label, id } } else { none }
}

// Takes off an ending such as ~2.
fn without_count(name: Str, mark: Str) -> Str {
  (before, some(digits)) = name.cut_last(mark[0]) else return name
  if digits.parse_digits(10) is some(count) and count >= 2 and digits == "{count}" {
    before
  } else {
    name
  }
}
