// Puts a card's list or a report at the top of a drive, under a name that holds nothing else.
import io
import system
import xxh
import ./copies { Mismatch, TopName }
import ./drives { Drive }
import ./readback { read_back }
import ./staging { Staging }
import ./waiting { Hung, unless_hung }

// Unless the file `is_new`, the drive already had it under that name.
pub data Saved { name: TopName, is_new: Bool }

pub data NoRoom {}

NoRoom is Shown {
  fn text(self) -> LogLine { "there's no room for it" }
}

// Takes the first name that's free, or holds these very contents, and isn't `off_limits`. `name_at`
// gives the names to try, counting from 1. `find_room` is called just before anything is written,
// and returns false if there's none.
pub fn put(
  drive: Drive,
  staging: Staging,
  contents: [u8],
  off_limits: [Text],
  name_at: fn(Size) -> Text,
  find_room: fn() -> Bool fails Hung | io.Error,
) -> Saved {
  claim before save(_, _, name, _) { not off_limits.has(name) }
  claim if succeeds {
    survey(drive, result.name, contents) returned :identical
      or save(drive, name: result.name, contents: contents) returned _
  }

  var attempt = 0
  loop {
    attempt += 1
    name: TopName = name_at(attempt)
    if off_limits.has(name) { continue }
    match survey(drive, name, contents) {
      :taken => {}
      :identical => return Saved { name, is_new: false }
      :free => {
        if not drive.is_writable { fail drive.folder.error(name, :read_only) }
        if not find_room() { fail NoRoom {} }
        save(drive, staging, name, contents)
        return Saved { name, is_new: true }
      }
    }
  }
}

type Found = free | identical | taken

// Says what a drive has under a name that a file with these contents might take.
fn survey(drive: Drive, name: TopName, contents: [u8]) -> Found {
  claim if succeeds and result is :identical {
    is_read_back(drive, name, contents) and io.Folder.sync(drive.folder, "") returned _
  }

  stat = unless_hung(() => drive.folder.stat(name)) else return :free
  if stat.kind is not :file or stat.size != contents.size { return :taken }
  found = read_back(drive, name, contents.size) catch io.Error(_) { return :taken }
  if found.digest != xxh.xxh64(contents) { return :taken }

  // The run that named it may have been killed.
  unless_hung(() => drive.folder.sync())
  :identical
}

// Writes a file in the temporary folder, and moves it to `name` once it has been read back.
pub fn save(drive: Drive, staging: Staging, name: TopName, contents: [u8]) {
  claim before io.Folder.rename_new(top, from, to, _, into) {
    top == drive.folder
      and into is none
      and from == staging.path(0)
      and to == name
      and is_read_back(drive, from, contents)
  }

  claim if succeeds {
    io.Folder.rename_new returned _ and after io.Folder.rename_new(_, _, _, _, _) returned _ {
      io.Folder.sync(drive.folder, "") returned _
    }
  }

  now = system.FileTime.of(Clock.now())
  staging.write(drive, 0, contents.size, now, () => Frozen.of(copy contents))
  staged = staging.path(0)
  if read_back(drive, staged, contents.size).digest != xxh.xxh64(contents) {
    fail Mismatch.damaged(name)
  }

  unless_hung(() => drive.folder.rename_new(staged, name, durable: false))
  staging.sync_moves(drive)
}

spec fn is_read_back(drive: Drive, path: Str, contents: [u8]) -> Bool {
  any read_back(read_on, read_at, size) returned found {
    read_on == drive
      and read_at == path
      and size == contents.size
      and found.digest == xxh.xxh64(contents)
  }
}
