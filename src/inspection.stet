// Reads what a drive itself holds, without changing it.
import io
import ./drives { Drive, looks_the_same }
import ./hardware { Medium }
import ./output { tell }
import ./reading { Chunk, DdHung, Digest, Reader }
import ./waiting { Hung, patiently }

// One whole reading of a file, in this run. Only `read_file` can make one.
pub type Reading {
  pub readonly medium: Medium,
  pub readonly path: Text,
  pub readonly digest: Digest,
  pub readonly stat: io.Stat,
}

// `size` is 0 if it's unknown. A file is `passed_over`, without a look, when others have hung.
pub type Sight = read(Reading) | unreadable(size: Size) | hung(size: Size) | passed_over

// What a drive has at each path that was looked for, if it has anything.
pub type Sights = Map<Text, Sight>

// Returns none if there's nothing at `path`. `synced` is the folders that have been synced so far.
// A file that's unchanged since it was read for `earlier` isn't read again.
pub fn look(drive: Drive, path: Str, earlier: Sights, edit synced: Set<Text>) -> Sight? {
  var size: Size = 0
  {
    stat = patiently(() => drive.folder.stat(path)) else return none
    if stat.kind is not :file { fail drive.folder.error(path, :not_file) }
    size = stat.size
    if earlier.get(path) is some(:read(known)) and looks_the_same(drive, known.stat, stat) {
      return Sight.read(known)
    }

    // The run that gave the file its name may have been killed before it synced that.
    for at, byte in path.bytes {
      if byte != '/' or synced.has(path[..at]) { continue }
      sync(drive, path[..at])
      synced.add(path[..at])
    }

    Sight.read(read_file(drive, path, size, _ => {}))
  } catch e {
    if e is Hung(_) | DdHung(_) { return Sight.hung(size) }
    tell("{drive.name}: {e}")
    Sight.unreadable(size)
  }
}

// Passes each chunk to `use`.
pub fn read_file<E>(drive: Drive, path: Str, size: Size, use: fn(Chunk) fails E) -> Reading {
  // The file is read from this drive, and not from memory.
  claim before Reader.open(folder, opened, opened_size) {
    folder == drive.folder and opened == path and opened_size == size
  }

  claim before Reader.bypass_cache(_) { sync(drive, path) returned _ }
  claim before Reader.next(_) { Reader.bypass_cache returned _ }
  claim if succeeds {
    Reader.digest returned result.digest
      and Reader.stat returned result.stat
      and result.stat.device == drive.device
      and result.stat.size == size
      and result.path == path
      and result.medium == drive.medium
  }

  sync(drive, path)
  var reader = Reader.open(drive.folder, path, size)
  stat = reader.stat()
  if stat.size != size { fail drive.folder.error(path, :changed) }
  if stat.device != drive.device { fail drive.folder.error(path, :cross_device) }
  reader.bypass_cache()
  while reader.next() is some(chunk) { use(chunk) }
  if reader.stat() != stat { fail drive.folder.error(path, :changed) }
  Reading { medium: drive.medium, path, digest: reader.digest(), stat }
}

// What was copied a moment ago may only be in memory. A read-only drive may refuse, but has nothing
// to sync.
pub fn sync(drive: Drive, path: Str) {
  patiently(() => drive.folder.sync(path)) catch io.Error { reason: :read_only | :invalid, .. } {}
}
