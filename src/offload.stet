// Takes each card from its listing to its verdict. The cards are worked on side by side.
import tasks
import ./cards { Card, Listing }
import ./clips { Clip }
import ./copies { Place }
import ./drives { Drive }
import ./hardware { Medium }
import ./ledger { Record }
import ./naming { CardName }
import ./output { print, warn }
import ./planning { Need, Standing }
import ./report
import ./round { Job }
import ./waiting { Silent }

pub data Outcome { is_safe: Bool, is_reported: Bool }

// The room on each file system that hasn't been promised to a clip of any card. `media` and
// `file_systems` have an item for each drive, and the latter's are positions in `room`.
type Space { media: List<Medium>, file_systems: List<Size>, room: List<Size> }

shared port Room = Space { assign, release }

fn Space.new(drives: [Drive]) -> Space {
  // Drives share their room just if they're on one file system, and it's what one of them found.
  claim result.file_systems.size == drives.size and every index, drive in drives {
    every at, other in drives {
      (result.file_systems[index] == result.file_systems[at])
        == (drive.file_system == other.file_system)
    }
      and any other in drives {
        other.file_system == drive.file_system
          and result.room.get(result.file_systems[index]) == other.room
      }
  }

  // The latest measure counts, since opening a drive frees the room of its unfinished files.
  var room = Map<Text, Size>()
  for drive in drives {
    invariant every number, bytes in room {
      any other in drives { other.file_system == number and other.room == bytes }
    }

    room[drive.file_system] = drive.room
  }

  numbers = room.keys()
  Space {
    media: drives.map(drive => drive.medium),
    file_systems: drives.map(
      drive => numbers.find(drive.file_system) else panic("it was just added")
    ),
    room: room.values(),
  }
}

fn Space.assign(edit self, needs: [List<Need>]) -> List<List<List<Size>>> {
  claim planning.is_accounted_for(needs, result, @file_systems, old @room, @room)

  plan = planning.assign(needs, @media, @file_systems, @room)
  (targets, room) = (copy plan.targets, copy plan.room)
  @room = room
  targets
}

fn Space.release(edit self, drive: Size, bytes: Size) { @room[@file_systems[drive]] += bytes }

// `openings` has, for each clip, how it stood with each drive at the last survey.
type Work {
  number: Size,
  card: Card,
  name: CardName,
  records: List<Record>,
  openings: List<List<Opening>> = [],
}

type Opening { standing: Standing, place: Place? = none }

// Prints each card's report as soon as nothing more can be done for that card.
pub fn run(cards: [Card], drives: [Drive]) -> List<Outcome> {
  claim result.size == cards.size
  claim every index, outcome in result {
    any Work.conclude(work, _) returned concluded {
      concluded == outcome and work.is_for(cards, index)
    }
  }

  names = naming.name_cards(cards)
  works = tasks.map_index(cards.size, index => {
    records = clips.group(cards[index].listing.files).map(clip => Record(clip))
    var work = Work { number: index, card: cards[index], name: names[index], records }
    work.survey(drives)
    work
  })

  prove every index, work in works { work.card == cards[index] }
  with Room = Space(drives) {
    // The first plan covers all the cards, so that it can share the room out among them.
    targets = Room.assign(works.map(work => work.needs()))
    tasks.map_index(works.size, index => {
      var work = copy works[index]
      work.make_copies(targets[index], drives)
      work.conclude(drives)
    })
  }
}

// Plans again after each round, to make up for what failed. That ends, because each round settles
// at least one job: a copy is verified, or a clip, a drive or a folder is ruled out for it.
fn Work.make_copies(edit self, first_targets: [List<Size>], drives: [Drive]) {
  claim @card == old @card

  // The copies are looked at once more before the verdict.
  claim after round.run(_, _, _, _) returned _ { Work.survey returned _ }

  var jobs = @jobs_for(first_targets)
  while jobs.any(for_clip => not for_clip.is_empty()) {
    @records = round.run(@card, @records, jobs, drives)
    for job in jobs.flatten() {
      if not @records[job.clip].occupied_drives.has(job.drive) {
        Room.release(job.drive, job.bytes)
      }
    }

    @survey(drives)
    jobs = @jobs_for(Room.assign([@needs()])[0])
  }
}

// Looks at what each drive holds now. A copy that has changed since it was verified is dropped.
fn Work.survey(edit self, drives: [Drive]) {
  claim @card == old @card

  for index, drive in drives {
    for clip in 0..@records.size {
      (_, verified) = @records[clip].copies.first_where(held => held.0 == index) else continue
      copies.confirm(drive, verified) catch e {
        @note_failure(clip, index, "{drive.name}: {e}", is_silent: e is Silent(_))
      }
    }
  }

  @openings.clear()
  for clip in 0..@records.size {
    var openings = List<Opening>()
    for index, drive in drives {
      opening = @opening(clip, index, drive) catch e {
        @note_failure(clip, index, "{drive.name}: {e}", is_silent: e is Silent(_))
        Opening { standing: :barred }
      }

      if opening.place is some(place)
          and place.is_missing.has(false)
          and place.is_missing.has(true) {
        @records[clip].note_found_in_part(index, place.folder)
      }

      openings.push(opening)
    }

    @openings.push(openings)
  }
}

fn Work.note_failure(edit self, clip: Size, drive: Size, reason: Str, is_silent: Bool) {
  setback = warn(reason)
  for index, edit record in @records {
    if is_silent or index == clip { record.note_failure(drive, setback) }
  }
}

fn Work.opening(self, clip: Size, index: Size, drive: Drive) -> Opening {
  record = @records[clip]
  if record.is_on(index) { return Opening { standing: :verified } }

  // A part of the clip may lie beyond a folder that has turned out to be taken.
  is_settled = record.has_two_copies() and not record.taken_folders.any(taken => taken.0 == index)
  if is_settled or record.is_unreadable or record.failed_drives.has(index) {
    return Opening { standing: :barred }
  }

  var attempt = 0
  loop {
    attempt += 1
    folder = @name.folder(drive.names, attempt)
    if record.taken_folders.has((index, folder)) { continue }
    place = copies.survey(drive, record.clip, folder, stage: (@number, clip)) else continue
    bytes = room_needed(record.clip, place, drive.block_size)
    standing: Standing = if place.is_missing.has(false) { :started(bytes) } else { :absent(bytes) }
    return Opening { standing, place }
  }
}

// A file takes whole blocks, and one more is allowed for its name and its folders.
fn room_needed(clip: Clip, place: Place, block_size: Size) -> Size {
  // There's room for all that the drive lacks of the clip.
  claim result >= range_list(0, clip.files.size)
    .sum(index => if place.is_missing[index] { clip.files[index].size } else { 0 })

  var bytes: Size = 0
  for index, file in clip.files {
    if place.is_missing[index] { bytes += file.size.round_up(block_size) + block_size }
  }

  bytes
}

fn Work.needs(self) -> List<Need> {
  @openings.map(openings => Need {
    standings: openings.map(opening => opening.standing),
    is_card_kept: not @card.listing.problems.is_empty(),
  })
}

fn Work.jobs_for(self, targets: [List<Size>]) -> List<List<Job>> {
  planning.indexes(targets.size).map(clip => targets[clip].map(drive => {
    opening = @openings[clip][drive]
    place = opening.place else panic("a plan only uses drives that have a place for the clip")
    Job { clip, drive, place, bytes: opening.standing.bytes() }
  }))
}

// Lists the card once more, since the verdict is about what's on it now. Nothing on the card is
// open or read after that, so it can be ejected as soon as its verdict shows.
fn Work.conclude(self, drives: [Drive]) -> Outcome {
  claim result.is_safe == @is_safe_now()

  // One report is printed, under this card's name, and it clears the card exactly when that's safe.
  claim print.calls.size == 1 and print returned result.is_reported
  claim before print(text) {
    report.card_text(name: @card.path.display()) returned text
      and report.clears_no_card(text) != @is_safe_now()
  }

  var listing = cards.scan(@card.path)
  for problem in @card.listing.problems { _ = listing.problems.push_unique(problem) }
  if listing != @card.listing {
    listing.problems.push("the card isn't as it was at the start, so offload it again")
  }

  verdict = ledger.verdict(listing, @records)
  names = drives.map(drive => drive.name)
  is_reported = print(report.card_text(@card.path.display(), listing, @records, names, verdict))
  Outcome { is_safe: verdict is :safe, is_reported }
}

// Whether the card, when it was listed again, was as it had been, with two copies of every file.
spec fn Work.is_safe_now(self) -> Bool {
  any cards.scan(path) returned listing { path == @card.path and listing == @card.listing }
    and ledger.is_secured(@card.listing, @records)
}

spec fn Work.is_for(self, cards: [Card], index: Int) -> Bool {
  0 <= index < cards.size and @card == cards[index]
}
