// Reads every listed file on every drive. The drives are read side by side.
import exec
import io
import tasks
import ./drives { Drive }
import ./findings { Finding }
import ./hangs { Loss, Streak }
import ./inspection { Sights }
import ./output { tell }
import ./positions { indexes }
import ./readback
import ./shelves { ListedCard, Shelf }
import ./waiting { Hung }

// `unchecked` has the path of each card folder that no list covers. `left_out` has the position of
// each drive that failed on the way. `shelves` and `sights` have an item for each drive.
pub data Check {
  findings: List<Finding>,
  unchecked: List<Text>,
  left_out: List<Size>,
  shelves: List<Shelf>,
  sights: List<Sights>,
}

// `earlier` has what this run has already read on each drive, and has no reason to doubt.
pub fn run(drives: [Drive], earlier: [Sights]) -> Check {
  claim never uses files except [files.read, io.Folder.sync, exec.run]

  // A check's readings all come from `read_for_check`, which looks at the file again.
  claim readback.read_back never called

  read_shelves = tasks.map(drives, drive => unless_left_out(drive, () => Shelf.read(drive)))
  all_shelves = read_shelves.map(shelf => shelf else Shelf {})
  cards = shelves.cards_on(all_shelves)
  read_sights = tasks.map_index(drives.size, index => {
    drive = drives[index]
    unless_left_out(drive, () => read_drive(drive, all_shelves[index], cards, earlier[index]))
  })

  sights = read_sights.map(seen => seen else Sights())
  var unchecked = List<Text>()
  for index, shelf in all_shelves {
    for folder in shelf.folders {
      if not cards.any(card => card.covers(folder)) {
        unchecked.push(drives[index].path_of(folder.name))
      }
    }
  }

  Check {
    findings: cards.map(card => findings.assess(card, cards, all_shelves, sights)),
    unchecked,
    left_out: indexes(drives.size)
      .filter(index => read_shelves[index] is none or read_sights[index] is none),
    shelves: all_shelves,
    sights,
  }
}

fn unless_left_out<T: Owned, E: Shown>(drive: Drive, read_it: fn() -> T fails E) -> T? {
  read_it() catch e {
    tell("{drive.name} is left out: {e}")
    return none
  }
}

// Fails if too many files hang in a row.
fn read_drive(drive: Drive, shelf: Shelf, cards: [ListedCard], earlier: Sights) -> Sights {
  readback.sync_unless_refused(drive, "")
  var sights = Sights(), synced = Set<Text>(), streak = Streak()
  for card in cards {
    folders = shelf.folders.filter(folder => card.covers(folder))
    paths = folders.flat_map(folder => card.entries.map(entry => "{folder.name}/{entry.path}"))
    if not paths.is_empty() { tell("{drive.name}: checking {card.name}") }
    var loss: Loss? = none
    for at, path in paths {
      if sights.has(path) { continue }
      if loss is some(lost) and lost.passes_over(at) {
        sights[path] = :passed_over
        continue
      }

      sight = inspection.look(drive, path, earlier, edit synced) else continue
      sights[path] = sight
      if sight is :read(_) { streak.note_read() }
      if sight is not :hung(_) { continue }
      tell("{drive.path_of(path)}: {Hung {}}")
      loss = streak.note_hang(at)
      if loss is some(:everything) { fail Hung {} }
    }
  }

  sights
}

pub fn Check.is_all_well(self) -> Bool {
  @left_out.is_empty()
    and @unchecked.is_empty()
    and shelves.are_damaged_lists_backed_up(@shelves)
    and not @findings.is_empty()
    and @findings.all(finding => finding.verdict() is :protected)
}
