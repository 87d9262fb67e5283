// Reads every listed file on every drive. The drives are read side by side.
import tasks
import ./drives { Drive }
import ./findings { Finding }
import ./inspection { Sights }
import ./output { tell }
import ./shelves { ListedCard, Shelf }
import ./waiting { Silent }

// `unchecked` has the path of each card folder that no list covers. `is_complete` unless a drive
// had to be left out on the way.
pub data Check { findings: List<Finding>, unchecked: List<Text>, is_complete: Bool }

pub fn run(drives: [Drive]) -> Check {
  read_shelves = tasks.map(drives, drive => unless_left_out(drive, () => Shelf.read(drive)))
  all_shelves = read_shelves.map(shelf => shelf else Shelf {})
  cards = shelves.cards_on(all_shelves)
  read_sights = tasks.map_index(drives.size, index => {
    unless_left_out(drives[index], () => read_drive(drives[index], all_shelves[index], cards))
  })

  sights = read_sights.map(seen => seen else Sights())
  var unchecked = List<Text>()
  for index, shelf in all_shelves {
    for folder in shelf.folders {
      if not cards.any(card => card.covers(folder)) {
        unchecked.push(drives[index].path_of(folder.name))
      }
    }
  }

  Check {
    findings: cards.map(card => findings.assess(card, cards, all_shelves, sights)),
    unchecked,
    is_complete: not read_shelves.any(shelf => shelf is none)
      and not read_sights.any(seen => seen is none),
  }
}

fn unless_left_out<T: Owned, E: Shown>(drive: Drive, read_it: fn() -> T fails E) -> T? {
  read_it() catch e {
    tell("{drive.name} is left out: {e}")
    return none
  }
}

// A drive that stops answering has failed for that card. This fails if it has stopped altogether.
fn read_drive(drive: Drive, shelf: Shelf, cards: [ListedCard]) -> Sights {
  var sights = Sights(), synced = Set<Text>()
  for card in cards {
    folders = shelf.folders.filter(folder => card.covers(folder))
    if folders.is_empty() { continue }
    tell("{drive.name}: checking {card.name}")
    inspection.sync(drive, "")
    var is_silent = false
    for path in folders.flat_map(
      folder => card.entries.map(entry => "{folder.name}/{entry.path}")
    ) {
      if sights.has(path) { continue }
      sights[path] = if is_silent {
        :unreadable(0)
      } else {
        (inspection.look(drive, path, edit synced) else continue) catch Silent(e) {
          tell("{drive.path_of(path)}: {e}")
          is_silent = true
          :unreadable(0)
        }
      }
    }
  }

  sights
}

pub fn Check.is_all_well(self) -> Bool {
  @is_complete
    and @unchecked.is_empty()
    and not @findings.is_empty()
    and @findings.all(finding => finding.verdict() is :protected)
}
