// What a check has found of one card, and the verdict that follows from it.
import system
import ./cards { CardFile }
import ./clips { Clip }
import ./copies
import ./inspection { Sights }
import ./ledger { Record, Spot }
import ./lists { Entry }
import ./readback { Reading }
import ./reading { Digest }
import ./shelves { ListedCard, Shelf }

// `faults` has a list for each of `records`. `hung_drives` are those where a file of the card hung,
// or was passed over.
pub data Finding {
  card: ListedCard,
  records: List<Record>,
  faults: List<List<Fault>>,
  hung_drives: Set<Size>,
}

// `path` starts at the top of the drive.
pub data Fault { kind: FaultKind, drive: Size, path: Text }
pub type FaultKind = damaged | absent

// How a listed file stands in one folder. It's `foreign` if that's another card's intact copy.
type State = intact(Reading) | damaged(size: Size) | foreign | absent

// One of the card's folders, with the state of each listed path there.
type Holding { spot: Spot, states: Map<Text, State> }

// `shelves` and `sights` have an item for each drive, and `cards` is all the cards on them.
pub fn assess(
  card: ListedCard,
  cards: [ListedCard],
  shelves: [Shelf],
  sights: [Sights],
) -> Finding {
  // A clip's copies are only ever compared with the list's hashes.
  claim result.card == card and every record in result.records {
    every entry in record.entries() { card.entries.has(entry) }
  }

  var holdings = List<Holding>(), hung_drives = Set<Size>()
  for drive, shelf in shelves {
    for folder in shelf.folders.filter(folder => card.covers(folder)) {
      var known = Set<Entry>()
      for sharer in cards {
        if sharer.covers(folder) { known.extend(sharer.entries) }
      }

      var states = Map<Text, State>()
      for entry in card.entries {
        sight = sights[drive].get("{folder.name}/{entry.path}")
        if sight is some(:hung(_) | :passed_over) { hung_drives.add(drive) }
        states[entry.path] = state_of(entry, sight, known)
      }

      holdings.push(Holding { spot: Spot { drive, folder: folder.name }, states })
    }
  }

  digests = Map.of(card.entries, entry => (entry.path, entry.digest))
  found = clips.group(card.entries.map(entry => describe(entry.path, holdings)))
  Finding {
    card,
    records: found.map(
      clip => record_of(clip, clip.files.map(file => digests[file.path]), holdings)
    ),
    faults: found.map(clip => holdings.flat_map(holding => holding.faults(clip))),
    hung_drives,
  }
}

// `known` has the files of every card that the folder belongs to.
fn state_of(entry: Entry, sight: read inspection.Sight?, known: Set<Entry>) -> State {
  match sight {
    none => :absent
    some(:unreadable(size)) | some(:hung(size)) => :damaged(size)
    some(:passed_over) => :damaged(0)
    some(:read(found)) if found.digest == entry.digest => :intact(found)
    some(:read(found)) if known.has(Entry { path: entry.path, digest: found.digest }) => :foreign
    some(:read(found)) => :damaged(found.stat.size)
  }
}

// A list has no sizes or times, so they come from an intact copy. A lost file's size only decides
// whether the next file continues it, and a damaged copy is the best sign of that.
fn describe(path: Str, holdings: [Holding]) -> CardFile {
  var size: Size = 0
  for holding in holdings {
    match holding.states[path] {
      :intact(found) => return CardFile {
        path,
        size: found.stat.size,
        modified: found.stat.modified,
      }
      :damaged(damaged_size) => size = max(size, damaged_size)
      :foreign | :absent => {}
    }
  }

  CardFile { path, size, modified: system.FileTime.from_seconds(0) }
}

fn record_of(clip: Clip, digests: [Digest], holdings: [Holding]) -> Record {
  whole = holdings.filter_map(holding => {
    readings = clip.files.filter_map(file => holding.intact(file))
    copies.recognize(clip, holding.spot.folder, digests, readings)
      .map(verified => (holding.spot.drive, verified))
  })

  pieces = clip.files.map(file => holdings.filter_map(holding => {
    if holding.states[file.path] is :intact(_) { holding.spot } else { none }
  }))

  taken = holdings.filter_map(holding => {
    is_taken = clip.files.any(file => holding.states[file.path] is :damaged(_) | :foreign)
    if is_taken { (holding.spot.drive, holding.spot.folder) } else { none }
  })

  Record.found(clip, digests, whole, pieces, Set.of(taken))
}

fn Holding.intact(self, file: CardFile) -> Reading? {
  if @states[file.path] is :intact(found) { found } else { none }
}

// A file is only absent from a folder that has another of its clip's.
fn Holding.faults(self, clip: Clip) -> List<Fault> {
  if not clip.files.any(file => @states[file.path] is :intact(_) | :damaged(_)) { return [] }
  clip.files.filter_map(file => {
    kind: FaultKind = match @states[file.path] {
      :damaged(_) => :damaged
      :absent => :absent
      :intact(_) | :foreign => return none
    }

    Fault { kind, drive: @spot.drive, path: "{@spot.folder}/{file.path}" }
  })
}

pub type Verdict = protected | at_risk(file_count: Int) | lost(file_count: Int)

// Judges by the list and not by the clips, so a file that's in no clip is at risk.
pub fn Finding.verdict(self) -> Verdict {
  claim if result is :protected { is_protected(self) }

  lost = @records.sum(record => record.lost_count())
  if lost > 0 { return :lost(lost) }
  var secured = Set<Entry>()
  for record in @records {
    invariant every entry in secured { is_secured(@records, entry) }

    if record.has_two_copies() { secured.extend(record.entries()) }
  }

  short = @card.entries.count(entry => not secured.has(entry))
  if short == 0 { :protected } else { :at_risk(short) }
}

pub spec fn is_protected(finding: Finding) -> Bool {
  every entry in finding.card.entries { is_secured(finding.records, entry) }
}

// Whether the file is in a clip that has two separate copies, which gave its listed hash.
spec fn is_secured(records: [Record], entry: Entry) -> Bool {
  any record in records {
    ledger.on_two_drives(record) and ledger.has_entry(record, entry)
  }
}
