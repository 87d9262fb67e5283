// Where one card's copying stands between rounds, and what the next round has to do for it.
import ./clips { Clip }
import ./copies { Place }
import ./drives { Drive }
import ./ledger { Record }
import ./naming { CardName }
import ./output { warn }
import ./planning { Need, Standing }
import ./round { Job }
import ./space { Room }
import ./waiting { Silent }

// `is_card_kept` if no copies could clear the card. `openings` has, for each clip, how it stood
// with each drive at the last survey.
pub type Work {
  number: Size,
  name: CardName,
  is_card_kept: Bool,
  pub readonly records: List<Record>,
  openings: List<List<Opening>> = [],
}

type Opening { standing: Standing, place: Place? = none }

// No two cards in a run have the same `number`.
pub fn Work.new(number: Size, name: CardName, is_card_kept: Bool, records: [Record]) -> Work {
  Work { number, name, is_card_kept, records }
}

// Looks at what each drive holds now. A copy that has changed since it was verified is dropped.
pub fn Work.survey(edit self, drives: [Drive]) {
  for index, drive in drives {
    for clip in 0..@records.size {
      (_, verified) = @records[clip].copies.first_where(held => held.0 == index) else continue
      copies.confirm(drive, verified) catch e {
        @note_failure(clip, index, "{drive.name}: {e}", is_silent: e is Silent(_))
      }
    }
  }

  @openings.clear()
  for clip in 0..@records.size {
    var openings = List<Opening>()
    for index, drive in drives {
      opening = @opening(clip, index, drive) catch e {
        @note_failure(clip, index, "{drive.name}: {e}", is_silent: e is Silent(_))
        Opening { standing: :barred }
      }

      if opening.place is some(place)
          and place.is_missing.has(false)
          and place.is_missing.has(true) {
        @records[clip].note_found_in_part(index, place.folder)
      }

      openings.push(opening)
    }

    @openings.push(openings)
  }
}

fn Work.note_failure(edit self, clip: Size, drive: Size, reason: Str, is_silent: Bool) {
  setback = warn(reason)
  for index, edit record in @records {
    if is_silent or index == clip { record.note_failure(drive, setback) }
  }
}

fn Work.opening(self, clip: Size, index: Size, drive: Drive) -> Opening {
  record = @records[clip]
  if record.is_on(index) { return Opening { standing: :verified } }

  // A part of the clip may lie beyond a folder that has turned out to be taken.
  is_settled = record.has_two_copies() and not record.taken_folders.any(taken => taken.0 == index)
  if is_settled or record.is_unreadable or record.failed_drives.has(index) {
    return Opening { standing: :barred }
  }

  var attempt = 0
  loop {
    attempt += 1
    folder = @name.folder(drive.names, attempt)
    if record.taken_folders.has((index, folder)) { continue }
    place = copies.survey(drive, record.clip, folder, stage: (@number, clip)) else continue
    bytes = room_needed(record.clip, place, drive.block_size)
    standing: Standing = if place.is_missing.has(false) { :started(bytes) } else { :absent(bytes) }
    return Opening { standing, place }
  }
}

// A file takes whole blocks, and one more is allowed for its name and its folders.
fn room_needed(clip: Clip, place: Place, block_size: Size) -> Size {
  // There's room for all that the drive lacks of the clip.
  claim result >= range_list(0, clip.files.size)
    .sum(index => if place.is_missing[index] { clip.files[index].size } else { 0 })

  var bytes: Size = 0
  for index, file in clip.files {
    if place.is_missing[index] { bytes += file.size.round_up(block_size) + block_size }
  }

  bytes
}

pub fn Work.needs(self) -> List<Need> {
  @openings.map(openings => Need {
    standings: openings.map(opening => opening.standing),
    is_card_kept: @is_card_kept,
  })
}

pub fn Work.jobs_for(self, targets: [List<Size>]) -> List<List<Job>> {
  planning.indexes(targets.size).map(clip => targets[clip].map(drive => {
    opening = @openings[clip][drive]
    place = opening.place else panic("a plan only uses drives that have a place for the clip")
    Job { clip, drive, place, bytes: opening.standing.bytes() }
  }))
}

// Takes the records that a round has left, and gives back the room that its jobs didn't use.
pub fn Work.end_round(edit self, records: [Record], jobs: [List<Job>]) {
  claim @records == records

  @records = records
  for clip, for_clip in jobs {
    for job in for_clip {
      if not records[clip].occupied_drives.has(job.drive) { Room.release(job.drive, job.bytes) }
    }
  }
}
