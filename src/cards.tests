import file_details
import system { FakeDisk }

with Fs, Disk, FileInfo, FileControl = FakeDisk.new()

fn paths(listing: Listing) -> List<Text> { listing.files.map(file => file.path) }

test "every file is listed, at any depth, even if it's hidden or empty" {
  Fs.files["card/b/c/deep.mov"] = [1, 2, 3]
  Fs.files["card/z.mov"] = [1]
  Fs.files["card/.hidden"] = []
  listing = scan("card")
  expect paths(listing) == [".hidden", "b/c/deep.mov", "z.mov"]
  expect listing.files.map(file => Int(file.size)) == [0, 3, 1]
  expect listing.problems.is_empty()
}

// Names that other tools pass over.
const odd_names: List<Text> = [
  "DCIM",
  ".Trashes",
  "._C1",
  "lost+found",
  "System Volume Information",
  ".offload-unfinished",
]

type Step = Int where 0 <= it < 6
type Route = List<Step> where 1 <= it.size <= 12

test "whatever the tree, the listing is just its files" (routes: List<Route>) {
  var expected = Set<Text>()
  for route in routes {
    path = route.map(step => odd_names[step]).join("/") + ".bin"
    Fs.files["card/{path}"] = []
    expected.add(path)
  }

  Fs.folders["card"] = true
  listing = scan("card")
  expect paths(listing) == expected.keys().sorted() and listing.problems.is_empty()
}

test "a link is a problem, and isn't followed" {
  Fs.files["card/a.mov"] = [1]
  file_details.make_symlink("a.mov", "card/b.mov")
  listing = scan("card")
  expect paths(listing) == ["a.mov"]
  expect listing.problems == ["b.mov is a link, which can't be copied"]
}

test "a card that isn't there is a problem" {
  expect scan("card").problems == [`the card can't be listed: "card": no such file or folder`]
}

test "whichever call fails, every file is listed, or none is and that's a problem" {
  Fs.files["card/a/one.mov"] = [1]
  Fs.files["card/b/two.mov"] = [2]
  Fs.failing_calls = [each(0..40)]
  listing = scan("card")
  expected: List<Text> = if listing.problems.is_empty() { ["a/one.mov", "b/two.mov"] } else { [] }
  expect paths(listing) == expected
}

test "a file system that's mounted inside a card is a problem" {
  Fs.files["media/card/a.mov"] = [1]
  Fs.folders["media/card"] = true
  Fs.mount("media/card")
  expect scan("media").problems == ["card is another file system, so give it as a card of its own"]
}

test "a folder is the same card at a second mount point, and after Linux renumbers it" {
  for folder in ["card", "twin"] { Fs.files["{folder}/a.mov"] = [1] }
  Fs.files["other/b.mov"] = [1]
  (card, twin, other) = (Card.read("card"), Card.read("twin"), Card.read("other"))
  expect card.is_same(Card { ..twin, inode: card.inode })
  expect card.is_same(Card { ..card, inode: twin.inode })
  expect not card.is_same(twin) and not card.is_same(Card { ..other, inode: card.inode })

  // The top of every FAT card has the same inode.
  Fs.folders["twin"] = true
  Fs.mount("twin")
  expect not card.is_same(Card { ..Card.read("twin"), inode: card.inode })
}
