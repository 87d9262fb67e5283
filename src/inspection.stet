// Finds out, for a check, what a drive holds at one path.
import ./drives { Drive, looks_the_same }
import ./output { tell }
import ./readback { Reading, read_for_check, sync_unless_refused }
import ./reading { DdHung }
import ./waiting { Hung, unless_hung }

// `size` is 0 if it's unknown. A file is `passed_over`, without a look, when others have hung.
pub type Sight = read(Reading) | unreadable(size: Size) | hung(size: Size) | passed_over

// What a drive has at each path that was looked for, if it has anything.
pub type Sights = Map<Text, Sight>

// Returns none if there's nothing at `path`. `synced` is the folders that have been synced so far.
// A file that's unchanged since it was read for `earlier` isn't read again.
pub fn look(drive: Drive, path: Str, earlier: Sights, edit synced: Set<Text>) -> Sight? {
  var size: Size = 0
  {
    stat = unless_hung(() => drive.folder.stat(path)) else return none
    if stat.kind is not :file { fail drive.folder.error(path, :not_file) }
    size = stat.size
    if earlier.get(path) is some(:read(known)) and looks_the_same(drive, known.stat, stat) {
      return Sight.read(known)
    }

    // The run that gave the file its name may have been killed before it synced that.
    for at, byte in path.bytes {
      if byte != '/' or synced.has(path[..at]) { continue }
      sync_unless_refused(drive, path[..at])
      synced.add(path[..at])
    }

    Sight.read(read_for_check(drive, path, size, _ => {}))
  } catch e {
    if e is Hung(_) | DdHung(_) { return Sight.hung(size) }
    tell("{drive.name}: {e}")
    Sight.unreadable(size)
  }
}
