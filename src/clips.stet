// Works out which of a card's files belong to one recording. Where it's in doubt it joins them,
// since a clip that's too large only needs more room, whereas one that's split may not play.
import ./cards { CardFile }
import ./joins { Joins }

pub data Clip { files: List<CardFile> }

// These folders hold a database that links their files, so the names don't say what goes together.
const indivisible_folders: List<Text> = ["bdmv", "bpav", "contents"]

// These sit side by side, and each holds one part of a clip, such as its proxy or its thumbnail.
const role_folders: List<Text> = ["clip", "sub", "thmbnl", "proxy"]

const frame_extensions: List<Text> = ["ari", "arx", "dng", "dpx", "exr"]
const digits = ascii_set("0123456789")

// Returns the clips in the order of their first files. `files` has to be sorted by path.
pub fn group(files: [CardFile]) -> List<Clip> {
  // No file is left out or repeated.
  claim every file in files { are_together(result, file, file) }
  claim result.sum(clip => clip.files.size) == files.size

  claim every one in files {
    every other in files {
      if differ_only_in_extension(one, other) or clip_key(one.path) == clip_key(other.path) {
        are_together(result, one, other)
      }
    }
  }

  claim every sidecar in files {
    every other in files {
      if is_sidecar_of(Name.of(sidecar.path), Name.of(other.path)) {
        are_together(result, sidecar, other)
      }
    }
  }

  claim every later in 0..files.size {
    every earlier in 0..later {
      if 3_500_000_000 <= files[earlier].size <= 1 << 32
          and is_next(files.map(file => series_of(file.path)), earlier, later) {
        are_together(result, files[earlier], files[later])
      }
    }
  }

  var joins = Joins(files.size)
  name_keys = Set.of(files.map(file => name_key(file.path)))
  join_by_keys(edit joins, files.map(file => keys_of(file.path, name_keys)))
  join_continuations(
    edit joins,
    files.map(file => series_of(file.path)),
    files.map(file => is_full(file)),
  )
  gather(files, joins)
}

spec fn are_together(clips: [Clip], one: CardFile, other: CardFile) -> Bool {
  any clip in clips { clip.files.has(one) and clip.files.has(other) }
}

spec fn differ_only_in_extension(one: CardFile, other: CardFile) -> Bool {
  Name.of(one.path).folder == Name.of(other.path).folder
    and Name.of(one.path).stem == Name.of(other.path).stem
}

// Whether a name is that of another file in its folder, followed by M or R and two digits.
spec fn is_sidecar_of(sidecar: Name, other: Name) -> Bool {
  (stem, end) = (sidecar.stem.bytes, other.stem.size)
  sidecar.folder == other.folder
    and end > 0
    and stem.size == end + 3
    and stem[..end] == other.stem.bytes
    and stem[end] is 'm' | 'r'
    and stem[end + 1].is_digit()
    and stem[end + 2].is_digit()
}

// Whether `later` is the first after `earlier` in the same series.
spec fn is_next(series: [Series], earlier: Int, later: Int) -> Bool {
  0 <= earlier < later < series.size
    and series[earlier] == series[later]
    and every between in earlier + 1..later { series[between] != series[later] }
}

// Files that share a key are of one clip. A file's own name is a key too, since the rules for
// frames and parts may shorten one name and not another that differs only in its extension.
// A sidecar has its owner's name too, but only if that's among the card's `name_keys`, since
// CAM01 and CAM02 aren't sidecars of CA.
fn keys_of(path: Str, name_keys: Set<Text>) -> List<Text> {
  var keys: List<Text> = [name_key(path), clip_key(path)]
  if sidecar_owner_key(Name.of(path)) is some(owner) and name_keys.has(owner) { keys.push(owner) }
  keys
}

fn name_key(path: Str) -> Text {
  name = Name.of(path)
  "{name.folder}/{name.stem}"
}

fn join_by_keys(edit joins: Joins, keys: [List<Text>]) {
  claim every one, own in keys {
    every other, others in keys {
      every key in own {
        not others.has(key) or joins.group(one) == joins.group(other)
      }
    }
  }

  var first_with = Map<Text, Size>()
  for index, own in keys {
    for at, key in own {
      invariant every done in 0..index { are_joined_to_first(joins, first_with, done, keys[done]) }
      invariant are_joined_to_first(joins, first_with, index, own[..at])

      joins.join(first_with.get_or_insert(key, index), index)
    }
  }
}

spec fn are_joined_to_first(
  joins: Joins,
  first_with: Map<Text, Size>,
  index: Int,
  keys: [Text],
) -> Bool {
  every key in keys {
    first_with.get(key) is some(first) and joins.group(first) == joins.group(index)
  }
}

// Some cameras give the next part of a long take the next number, like any new clip. The only sign
// is that the part before it is about as large as FAT allows.
fn is_full(file: CardFile) -> Bool { 3_500_000_000 <= file.size <= 1 << 32 }

// The files of one kind in one folder, or in a run of folders such as 100CANON and 101CANON.
data Series { folder: Text, extension: Text }

fn series_of(path: Str) -> Series {
  name = Name.of(path)
  (parent, folder) = split_last(name.folder)
  number = folder.first_bytes(3)
  is_numbered = folder.size == 8 and is_number(number)
  Series {
    folder: if is_numbered { "{parent}/###{folder.trim_prefix(number)}" } else { name.folder },
    extension: name.extension,
  }
}

// Joins each file that's full to the next in its series.
fn join_continuations(edit joins: Joins, series: [Series], are_full: [Bool]) {
  claim joins.keeps(old joins) and are_continued(joins, series, are_full, series.size)

  var latest = Map<Series, Size>()
  for index, own in series {
    invariant every done in 0..index { latest.get(series[done]) is some(last) and done <= last }
    invariant every kind, last in latest { last < index and series[last] == kind }

    if latest.get(own) is some(before) and are_full[before] { joins.join(before, index) }
    latest[own] = index
  }
}

spec fn are_continued(joins: Joins, series: [Series], are_full: [Bool], end: Int) -> Bool {
  every later in 0..end {
    every earlier in 0..later {
      if is_next(series, earlier, later) and are_full.get(earlier) == true {
        joins.group(earlier) == joins.group(later)
      }
    }
  }
}

fn gather(files: [CardFile], joins: Joins) -> List<Clip> {
  claim result.sum(clip => clip.files.size) == files.size
  claim every one in 0..files.size {
    every other in 0..files.size {
      if joins.group(one) == joins.group(other) { are_together(result, files[one], files[other]) }
    }
  }

  var clips = Map<Size, Clip>()
  for index, file in files {
    invariant clips.values().sum(clip => clip.files.size) == index
    invariant every done in 0..index {
      clips.get(joins.group(done)) is some(clip) and clip.files.has(files[done])
    }

    clips.get_or_insert(joins.find(index), Clip { files: [] }).files.push(file)
  }

  clips.values()
}

// The parts of a path, in lower case.
data Name { folder: Text, stem: Text, extension: Text }

fn Name.of(path: Str) -> Name {
  lower = path.lower_ascii()
  (folder, file) = split_last(lower)
  (stem, extension) = file.cut_last('.')
  Name { folder, stem, extension: extension else "" }
}

// Returns the folder, which is empty at the top, and the last name.
pub fn split_last(path: Str) -> (Str, Str) {
  (before, after) = path.cut_last('/')
  if after is some(name) { (before, name) } else { ("", before) }
}

// Returns text that's the same for all the files of a clip.
fn clip_key(path: Str) -> Text {
  name = Name.of(path)
  var above = ""
  for folder in name.folder.split('/') {
    above += "{folder}/"
    if indivisible_folders.has(folder) or folder.ends_with(".rdc") { return above }
  }

  // A GoPro's chapters can run on into its next folder.
  if gopro_number(name.stem) is some(number) { return "gopro {number}" }

  (parent, folder) = split_last(name.folder)
  if role_folders.has(folder) {
    return "{parent}/{without_part(without_role_suffix(name.stem))}"
  }

  if frame_extensions.has(name.extension) { return "{name.folder}/{without_frame(name.stem)}" }

  // Canon's AA0001/AA000101.MXF
  if name.stem.strip_prefix(folder) is some(part) and part.size == 2 and is_number(part) {
    return "{name.folder}/{folder}"
  }

  "{name.folder}/{without_part(name.stem)}"
}

fn is_number(text: Str) -> Bool {
  not text.is_empty() and text.bytes.all(byte => byte.is_digit())
}

// GH010042 and GH020042 are chapters of clip 0042, as are the older GOPR0042 and GP010042.
fn gopro_number(stem: Str) -> Str? {
  is_chapter = ["gh", "gx", "gl", "gs", "gp"].any(
    prefix => stem.strip_prefix(prefix) is some(rest) and is_number(rest)
  )

  if stem.size == 8 and (is_chapter or stem.starts_with("gopr")) {
    stem.last_bytes(4)
  } else {
    none
  }
}

// Sony names a clip's other files with a letter and two digits after the clip's name. Two rules
// cover those, with different letters, because the files lie in different places.
//
// A sidecar, such as C0001M01 or C0001R01, lies beside its file, in a folder that can have any
// name. Other cameras' names can end the same way, so `keys_of` looks for that file. This returns
// its name key.
fn sidecar_owner_key(name: Name) -> Text? {
  claim every other: Name {
    if is_sidecar_of(name, other) { result == some("{other.folder}/{other.stem}") }
  }

  (stem, end) = (name.stem, name.stem.size - 3)
  is_sidecar =
    end > 0 and stem[end] is 'm' | 'r' and stem[end + 1].is_digit() and stem[end + 2].is_digit()
  if is_sidecar { "{name.folder}/{stem[..end]}" } else { none }
}

// A proxy or a thumbnail, such as Sub/C0001S03 or THMBNL/C0001T01, lies in another of the
// `role_folders`, so it has no file beside it to go by. In those folders the ending is trusted by
// itself. So is M01, but an R01 is only joined as a sidecar.
fn without_role_suffix(stem: Str) -> Str {
  role = stem.last_bytes(3)
  has_role = role.size == 3 and role[0] is 'm' | 's' | 't' and is_number(role.last_bytes(2))
  if has_role { stem.trim_suffix(role) } else { stem }
}

// A001C002_001 is a part of A001C002, but MVI_001 is a whole clip, as no number comes before that.
fn without_part(stem: Str) -> Str {
  (clip, some(part)) = stem.cut_last('_') else return stem
  if part.size <= 3 and is_number(part) and clip.find_in(digits) is not none { clip } else { stem }
}

// Frames are named as in A001C002_000123 or A001C002.0000123.
fn without_frame(stem: Str) -> Str {
  var rest = stem
  while is_number(rest.last_bytes(1)) { rest = rest.first_bytes(rest.size - 1) }
  rest.trim_suffix("_").trim_suffix(".")
}
