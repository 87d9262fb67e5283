// Finds out what's on a card.
import io
import system
import ./hardware { Hardware, Site }
import ./waiting { patiently }

// `path` starts at the top of the card, as in DCIM/100GOPRO/GH010042.MP4.
pub data CardFile { path: Text, size: Size, modified: system.FileTime }

// `files` is sorted by path. `problems` has a line for anything else that may be on the card.
// `site` is none if the card couldn't be opened.
pub data Listing { files: List<CardFile> = [], problems: List<Text> = [], site: Site? = none }

pub data Card { path: Path, listing: Listing }

pub fn CardFile.matches(self, stat: io.Stat) -> Bool {
  stat.kind is :file and stat.size == @size and stat.modified == @modified
}

// Lists every file on the card, hidden ones included. If any of that fails it lists none, since
// what it did find might be only part of a clip.
pub fn scan(card: Path) -> Listing {
  var listing = Listing {}
  listing.add_tree(card) catch e {
    listing.files.clear()
    listing.problems.push("the card can't be listed: {e}")
  }

  listing.files.sort_by(file => file.path[..])
  listing
}

// Like `scan`, but it's a problem too if formatting the card would erase more than this folder.
pub fn first_scan(card: Path, machine: Hardware) -> Listing {
  var listing = scan(card)
  if listing.site is some(site) and machine.is_part_of_card(site.device, site.path) {
    listing.problems.push("it's only a part of its file system, so give the top of the card")
  }

  listing
}

// This looks up each name itself, since `io.walk` passes over one that a damaged card lists but
// can't find.
fn Listing.add_tree(edit self, card: Path) {
  top = patiently(() => io.Folder.open_to_read(card))
  device = patiently(() => top.stat() else fail top.error("", :missing)).device
  @site = Site { device, path: patiently(() => io.real_path(card)) }
  var folders: List<Text> = [""]
  while folders.pop() is some(folder) {
    for name in patiently(() => top.list_names(folder)) {
      path = if folder.is_empty() { name } else { "{folder}/{name}" }
      stat = patiently(() => top.stat(path) else fail top.error(path, :missing))
      match stat.kind {
        :folder if stat.device == device => folders.push(path)
        :folder => @problems.push("{path} is another file system, so give it as a card of its own")
        :file => @files.push(CardFile { path, size: stat.size, modified: stat.modified })
        else => @problems.push("{path} is a {stat.kind.name}, which can't be copied")
      }
    }
  }
}
