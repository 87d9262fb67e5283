// Finds out what's on a card.
import io
import system
import ./hardware { Hardware, Site }
import ./waiting { repeat_if_paused_unless_hung, unless_hung }

// `path` starts at the top of the card, as in DCIM/100GOPRO/GH010042.MP4.
pub data CardFile { path: Text, size: Size, modified: system.FileTime }

// `files` is sorted by path. `problems` has a line for anything else that may be on the card.
// `site` is none if the card couldn't be opened.
pub data Listing { files: List<CardFile> = [], problems: List<Text> = [], site: Site? = none }

// `inode` is its folder's. It's kept out of the listing, since on FAT it can change by itself.
pub data Card { path: Path, listing: Listing, inode: Int? = none }

// Whether two names led to one folder. A second mount, or another case on FAT, gives it a second
// path. An inode isn't enough to go by, since a share can give two folders the same one.
pub fn Card.is_same(self, other: Card) -> Bool {
  // Cards that only look alike are two, and so are names that couldn't be opened.
  claim if result {
    @listing.site is some(site)
      and other.listing.site?.device == site.device
      and (other.listing.site == site or @inode == other.inode)
  }

  claim if @listing.site is some(site) and other.listing.site == site { result }

  (some(one), some(two)) = (@listing.site, other.listing.site) else return false
  one == two
    or (one.device == two.device
      and @inode == other.inode
      and @listing.files == other.listing.files)
}

pub fn CardFile.matches(self, stat: io.Stat) -> Bool {
  stat.kind is :file and stat.size == @size and stat.modified == @modified
}

// Lists every file on the card, hidden ones included. If any of that fails it lists none, since
// what it did find might be only part of a clip.
pub fn scan(path: Path) -> Listing { Card.read(path).listing }

// Like `scan`, but it's a problem too if formatting the card would erase more than this folder.
pub fn first_scan(path: Path, machine: Hardware) -> Card {
  var card = Card.read(path)
  if card.listing.site is some(site) and machine.is_part_of_card(site.device, site.path) {
    card.listing.problems.push("it's only a part of its file system, so give the top of the card")
  }

  card
}

fn Card.read(path: Path) -> Card {
  claim result.path == path

  var listing = Listing {}
  var inode: Int? = none
  {
    top = unless_hung(() => io.Folder.open_to_read(path))
    stat = unless_hung(() => top.stat() else fail top.error("", :missing))
    inode = stat.inode
    listing.site = Site { device: stat.device, path: unless_hung(() => io.real_path(path)) }
    listing.add_tree(top, stat.device)
  } catch e {
    listing.files.clear()
    listing.problems.push("the card can't be listed: {e}")
  }

  listing.files.sort_by(file => file.path[..])
  Card { path, listing, inode }
}

// This looks up each name itself, since `io.walk` passes over one that a damaged card lists but
// can't find.
fn Listing.add_tree(edit self, top: io.Folder, device: Int) {
  var folders: List<Text> = [""]
  while folders.pop() is some(folder) {
    for name in repeat_if_paused_unless_hung(() => top.list_names(folder)) {
      path = if folder.is_empty() { name } else { "{folder}/{name}" }
      stat = unless_hung(() => top.stat(path) else fail top.error(path, :missing))
      match stat.kind {
        :folder if stat.device == device => folders.push(path)
        :folder => @problems.push("{path} is another file system, so give it as a card of its own")
        :file => @files.push(CardFile { path, size: stat.size, modified: stat.modified })
        else => @problems.push("{path} is a {stat.kind.name}, which can't be copied")
      }
    }
  }
}
