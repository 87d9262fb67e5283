// The format of a card's list, which keeps its files' hashes after the card is erased:
//
//     55d6cc3ed7624ab5  GH010042.MP4
//     \381b96c7a2ec1dff  a\\b.WAV
//     # end HASH-OF-THE-LINES-ABOVE
import system
import xxh
import ./reading { Digest }

// `path` starts at the top of the card.
pub data Entry { path: Text, digest: Digest }

pub fn encode(entries: [Entry]) -> List<u8> {
  named = entries.map(entry => (system.raw_name_bytes(entry.path), entry.digest))
  var list = List<u8>()
  for (path, digest) in named.sorted_by(item => item.0[..]) {
    escaped = path.replace(`\`, `\\`).replace("\n", `\n`)
    if escaped != path { list.push('\\') }
    list.extend(concat(["{digest.hex(16)}  ", escaped, "\n"]))
  }

  list.extend("# end {xxh.xxh64(list).hex(16)}\n")
  list
}

// Returns the entries sorted as a card's files are, or none if the list is damaged.
pub fn decode(list: [u8]) -> List<Entry>? {
  // Every byte is as an offload would have written it, and no path leads outside the card's folder.
  claim if result is some(entries) {
    encode(entries) == list
      and entries.size > 0
      and every entry in entries { stays_inside(entry.path) }
  }

  var entries = List<Entry>()
  for line in list.split('\n') {
    if line.starts_with("#") { break }
    entries.push(try parse_line(line))
  }

  entries.sort_by(entry => entry.path[..])
  if are_one_card(entries) and encode(entries) == list { entries } else { none }
}

// This accepts more than the format does, since `decode` compares the whole list with its encoding.
fn parse_line(line: [u8]) -> Entry? {
  (hash, some(escaped)) = (line.strip_prefix(`\`) else line).cut_bytes("  ") else return none
  var path = List<u8>(), is_escape = false
  for byte in escaped {
    if is_escape {
      path.push(if byte == 'n' { '\n' } else { byte })
      is_escape = false
    } else if byte == '\\' {
      is_escape = true
    } else {
      path.push(byte)
    }
  }

  var digest: Digest = 0
  for digit in hash { digest = (digest <<% 4) | u64(try digit.to_digit(16)) }
  Entry { path: system.decode_file_name(path), digest }
}

// A card with no files gets no list, and one that had would be protected by no copies at all.
fn are_one_card(entries: [Entry]) -> Bool {
  not entries.is_empty()
    and Set.of(entries.map(entry => entry.path)).size == entries.size
    and entries.all(entry => is_inside(entry.path))
}

spec fn stays_inside(path: [u8]) -> Bool {
  every name in path.parts('/') { name != "" and name != ".." }
}

fn is_inside(path: [u8]) -> Bool {
  claim if result { stays_inside(path) }

  not path.has(0) and path.split('/').all(name => name != "" and name != "." and name != "..")
}
