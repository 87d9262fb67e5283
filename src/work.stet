// Where one card's copying stands between rounds, and what the next round has to do for it.
import ./clips { Clip }
import ./copies { Place }
import ./drives { Drive }
import ./hangs { Loss }
import ./jobs { Job }
import ./ledger { Record }
import ./lists { Entry }
import ./naming { CardName }
import ./output { tell, warn }
import ./planning { Need, Standing }
import ./positions { indexes }
import ./space { Room, room_for }
import ./top_files
import ./waiting { Hung }

// `names` has the card's name on each drive. `is_card_kept` if no copies could clear the card.
// `openings` has, for each clip, how it stood with each drive at the last survey. `list_room` is
// what the card's list would take on each drive. That's set aside on the `reserved` drives, and the
// `listed` ones have it or have had their try.
pub type Work {
  number: Size,
  names: List<CardName>,
  is_card_kept: Bool,
  pub readonly records: List<Record>,
  openings: List<List<Opening>> = [],
  list_room: List<Size>,
  reserved: List<Size> = [],
  listed: Set<Size> = Set(),
}

type Opening { standing: Standing, place: Place? = none }

// No two cards in a run have the same `number`.
pub fn Work.new(
  number: Size,
  names: [CardName],
  is_card_kept: Bool,
  records: [Record],
  drives: [Drive],
) -> Work {
  // A list's size doesn't depend on its digests.
  files = records.flat_map(record => record.clip.files)
  list_size = lists.encode(files.map(file => Entry { path: file.path, digest: 0 })).size
  list_room = drives.map(drive => room_for(list_size, drive.block_size))
  Work { number, names, is_card_kept, records, list_room }
}

// Looks at what each drive holds now, in an offload.
pub fn Work.survey(edit self, drives: [Drive]) {
  for index, drive in drives {
    for clip in 0..@records.size {
      if @confirm(clip, index, drive) is :hung(reason) { @lose(hangs.in_offload, index, reason) }
    }
  }

  _ = @find_openings(drives, hangs.in_offload)
}

pub type Confirmation = no_copy | unchanged | dropped | hung(reason: Text)

// Drops the clip's copy on a drive, unless it's seen to be as it was when it was verified.
pub fn Work.confirm(edit self, clip: Size, index: Size, drive: Drive) -> Confirmation {
  (_, verified) = @records[clip].copies.first_where(held => held.0 == index) else return :no_copy
  copies.confirm(drive, verified) catch e {
    reason = warn("{drive.name}: {e}")
    @records[clip].note_failure(index, reason)
    return if e is Hung(_) { :hung(reason) } else { :dropped }
  }

  :unchanged
}

// The drive gets no new copy of the card, but what it has still counts.
pub fn Work.bar(edit self, drive: Size) {
  for edit record in @records { record.bar(drive) }
}

// Takes what a hang has cost a drive out of this card.
pub fn Work.lose(edit self, loss: Loss, drive: Size, reason: Str) {
  loss.apply(edit @records, drive, reason)
}

// Looks for a place on each drive for each clip that may need one. Returns the drives that hung,
// each of which has had `loss` taken out of this card.
pub fn Work.find_openings(edit self, drives: [Drive], loss: Loss) -> Set<Size> {
  is_first = @openings.is_empty()
  @openings.clear()
  var hung = Set<Size>()
  for clip in 0..@records.size {
    var openings = List<Opening>()
    for index, drive in drives {
      opening = @opening(clip, index, drive, is_first) catch e {
        reason = warn("{drive.name}: {e}")
        if e is Hung(_) {
          hung.add(index)
          @lose(loss, index, reason)
        } else {
          @records[clip].note_failure(index, reason)
        }

        Opening { standing: :barred }
      }

      if opening.place is some(place)
          and place.is_missing.has(false)
          and place.is_missing.has(true) {
        @records[clip].note_found_in_part(index, place.folder)
      }

      openings.push(opening)
    }

    @openings.push(openings)
  }

  hung
}

fn Work.opening(self, clip: Size, index: Size, drive: Drive, is_first: Bool) -> Opening {
  record = @records[clip]
  if record.is_on(index) { return Opening { standing: :verified } }

  // A part of the clip may lie on a drive that hasn't been surveyed, or beyond a folder that has
  // turned out to be taken.
  may_hold_part = is_first or record.taken_folders.any(taken => taken.0 == index)
  is_settled = record.has_two_copies() and not may_hold_part
  has_source = not record.is_unreadable and not record.is_lost()
  if is_settled or not has_source or not drive.is_writable or record.is_barred_from(index) {
    return Opening { standing: :barred }
  }

  var attempt = 0
  loop {
    attempt += 1
    folder = @names[index].folder(drive.names, attempt)
    if record.taken_folders.has((index, folder)) { continue }
    place = copies.survey(drive, record.clip, folder, :clip(@number, clip)) else continue
    bytes = room_needed(record.clip, place, drive.block_size)
    standing: Standing = if place.is_missing.has(false) { :started(bytes) } else { :absent(bytes) }
    return Opening { standing, place }
  }
}

fn room_needed(clip: Clip, place: Place, block_size: Size) -> Size {
  // There's room for all that the drive lacks of the clip.
  claim result >= range_list(0, clip.files.size)
    .sum(index => if place.is_missing[index] { clip.files[index].size } else { 0 })

  var bytes: Size = 0
  for index, file in clip.files {
    if place.is_missing[index] { bytes += room_for(file.size, block_size) }
  }

  bytes
}

// Returns a need for each clip, and then one for the list.
pub fn Work.needs(self) -> List<Need> {
  list = List<Standing>.filled_by(@list_room.size, drive => {
    if @listed.has(drive) { :verified } else { :absent(@list_room[drive]) }
  })

  clips = @openings.map(openings => Need {
    standings: openings.map(opening => opening.standing),
    is_card_kept: @is_card_kept,
  })

  clips + [Need { standings: list, is_list: true }]
}

// Call this just before a new plan is made, since the card may move to other drives.
pub fn Work.release_list_room(edit self) {
  for drive in @reserved { Room.release(drive, @list_room[drive]) }
  @reserved.clear()
}

// Takes a plan's drives for each of `needs`, and returns the jobs for each clip.
pub fn Work.adopt(edit self, targets: [List<Size>]) -> List<List<Job>> {
  @reserved = targets[@records.size]
  indexes(@records.size).map(clip => targets[clip].map(drive => {
    opening = @openings[clip][drive]
    place = opening.place else panic("a plan only uses drives that have a place for the clip")
    Job { clip, drive, place, bytes: opening.standing.bytes() }
  }))
}

// Takes the records that a round has left, and gives back the room that its jobs didn't use.
pub fn Work.end_round(edit self, records: [Record], jobs: [List<Job>]) {
  claim @records == records

  @records = records
  for clip, for_clip in jobs {
    for job in for_clip {
      if not records[clip].occupied_drives.has(job.drive) { Room.release(job.drive, job.bytes) }
    }
  }
}

// Returns a folder on the drive that holds some of the card, unless the drive has had the list.
pub fn Work.folder_to_list(self, drive: Size) -> Text? {
  if @listed.has(drive) { return none }
  @records.filter_map(record => record.folder_on(drive)).min()
}

// The drive has the list, or has had its try. Either way its room is spent.
pub fn Work.note_listed(edit self, drive: Size) {
  @listed.add(drive)
  @reserved.retain(other => other != drive)
}

// Returns the whole card's list, once every clip's digests are known.
pub fn Work.list(self) -> List<u8> {
  require @records.all(record => record.digests is not none)

  lists.encode(@records.flat_map(record => record.entries()))
}

// Puts the card's list beside its folder on a drive, unless it's there, under a name that isn't
// `off_limits`. A failure only earns a message. Returns false if the drive has hung.
pub fn Work.give_list(
  self,
  list: [u8],
  index: Size,
  drive: Drive,
  off_limits: [Text] = [],
) -> Bool {
  folder = @folder_to_list(index) else return true
  @put_list(list, folder, index, drive, off_limits) catch e {
    tell("{drive.name}: the list for {folder} can't be written: {e}")
    return e is not Hung(_)
  }

  true
}

fn Work.put_list(self, list: [u8], folder: Str, index: Size, drive: Drive, off_limits: [Text]) {
  (room, is_reserved) = (@list_room[index], @reserved.has(index))
  saved = top_files.put(
    drive,
    :list(@number, @records.size),
    list,
    off_limits,
    attempt => naming.list_name(folder, attempt),
    () => is_reserved or Room.set_aside(index, room),
  )

  // After a failure the room stays set aside, since the list may have been left there.
  if is_reserved and not saved.is_new { Room.release(index, room) }
}
