// Reads a file back from what a drive itself holds. A copy and a check differ in just two ways:
//
//                      `read_back`                         `read_for_check`
//   A refused sync     fails                               is forgiven
//   A change midway    is left for the caller to notice    fails
import io
import ./drives { Drive }
import ./hardware { Medium }
import ./reading { Chunk, Digest, Reader }
import ./waiting { unless_hung }

// One whole reading of a file, in this run. Only this module can make one. `stat` is from before
// the reading, so that it shows up a change that was made during it.
pub type Reading {
  pub readonly medium: Medium,
  pub readonly path: Text,
  pub readonly digest: Digest,
  pub readonly stat: io.Stat,
}

// For what an offload or a repair puts on a drive, or finds in its place. That only counts once it
// would survive a power cut. A clip's files are looked at again when they have their names.
pub fn read_back(drive: Drive, path: Str, size: Size) -> Reading {
  claim before Reader.bypass_cache(_) { io.Folder.sync(drive.folder, path) returned _ }
  claim before Reader.stat(_) { Reader.next never called }
  claim before read_synced(read_on, read_at, read_size, _) {
    read_on == drive and read_at == path and read_size == size
  }

  claim if succeeds {
    any read_synced(_, _, _, _) returned done { done.reading == result }
  }

  unless_hung(() => drive.folder.sync(path))
  read_synced(drive, path, size, _ => {}).reading
}

// For a check, which has to work on a read-only drive, and doesn't come back to the file. Passes
// each chunk to `use`.
pub fn read_for_check<E>(drive: Drive, path: Str, size: Size, use: fn(Chunk) fails E) -> Reading {
  claim before Reader.bypass_cache(_) { sync_unless_refused(drive, path) returned _ }
  claim before read_synced(read_on, read_at, read_size, _) {
    read_on == drive and read_at == path and read_size == size
  }

  claim if succeeds {
    any read_synced(_, _, _, _) returned done { done.reading == result }
  }

  sync_unless_refused(drive, path)
  Finished { reading, reader } = read_synced(drive, path, size, use)
  if reader.stat() != reading.stat { fail drive.folder.error(path, :changed) }
  reading
}

// What was copied a moment ago may only be in memory. A read-only drive may refuse, but has nothing
// to sync.
pub fn sync_unless_refused(drive: Drive, path: Str) {
  unless_hung(() => drive.folder.sync(path)) catch io.Error { reason: :read_only | :invalid, .. } {}
}

// `reader` still has the file open.
type Finished { reading: Reading, reader: Reader }

// The caller syncs the file first, since unsynced bytes can't be dropped from memory.
fn read_synced<E>(drive: Drive, path: Str, size: Size, use: fn(Chunk) fails E) -> Finished {
  // The file is read from this drive, and not from memory.
  claim before Reader.open(folder, opened, opened_size) {
    folder == drive.folder and opened == path and opened_size == size
  }

  claim before Reader.next(_) { Reader.bypass_cache returned _ and Reader.stat returned _ }
  claim if succeeds {
    Reader.digest returned result.reading.digest
      and Reader.stat returned result.reading.stat
      and result.reading.stat.device == drive.device
      and result.reading.stat.size == size
      and result.reading.path == path
      and result.reading.medium == drive.medium
  }

  var reader = Reader.open(drive.folder, path, size)
  stat = reader.stat()
  if stat.size != size { fail drive.folder.error(path, :changed) }
  if stat.device != drive.device { fail drive.folder.error(path, :cross_device) }
  reader.bypass_cache()
  while reader.next() is some(chunk) { use(chunk) }
  reading = Reading { medium: drive.medium, path, digest: reader.digest(), stat }
  Finished { reading, reader }
}
