// What this run knows of each clip, and the verdict that follows from it. Every copy is read
// in this run, so a verdict never rests on what a drive once held.
import ./cards { CardFile, Listing }
import ./clips { Clip }
import ./copies { VerifiedCopy }
import ./hardware { are_separate }
import ./lists { Entry }
import ./reading { Digest }

// `digests` is from the first whole reading of the clip on the card. A drive is named by its
// position among the drives. `occupied_drives` have been given files, even if those don't count as
// a copy. `partial_folders` may have held only some of the clip's files at some time in this run.
// `setbacks` says what has gone wrong, for the editor. A record that comes from a check has the
// list's `digests`, and `pieces` says where each file is intact, even if the rest of the clip
// isn't. Neither `failed_drives` nor `barred_drives` get a new copy.
pub type Record {
  pub readonly clip: Clip,
  pub readonly digests: List<Digest>? = none,
  pub readonly copies: List<(Size, VerifiedCopy)> = [],
  pub readonly pieces: List<List<Spot>> = [],
  pub readonly is_unreadable: Bool = false,
  pub readonly failed_drives: Set<Size> = Set(),
  pub readonly barred_drives: Set<Size> = Set(),
  pub readonly occupied_drives: Set<Size> = Set(),
  pub readonly taken_folders: Set<(Size, Text)> = Set(),
  pub readonly partial_folders: Set<(Size, Text)> = Set(),
  pub readonly setbacks: List<Text> = [],
}
  // Each copy is of this clip, and read back just as the card did.
  claim every held in @copies { held.1.clip == @clip and @digests == some(held.1.digests) }

// One of a card's folders.
pub data Spot { drive: Size, folder: Text }

pub fn Record.new(take clip: Clip) -> Record { Record { clip } }

// The record of a clip that a check has looked for.
pub fn Record.found(
  clip: Clip,
  digests: [Digest],
  copies: [(Size, VerifiedCopy)],
  pieces: [List<Spot>],
  taken_folders: Set<(Size, Text)>,
) -> Record {
  require copies.all(held => held.1.clip == clip and held.1.digests == digests)

  Record { clip, digests, copies, pieces, taken_folders }
}

// Counts the files that a check found intact nowhere.
pub fn Record.lost_count(self) -> Int { @pieces.count(spots => spots.is_empty()) }

// Whether a file of a checked clip has nothing left to be copied from.
pub fn Record.is_lost(self) -> Bool { @copies.is_empty() and @lost_count() > 0 }

// Returns a folder where the checked clip's file at `index` is intact.
pub fn Record.source_of(self, index: Size) -> Spot? {
  claim if result is some(spot) { @is_source(index, spot) }

  @copies.first().map(held => Spot { drive: held.0, folder: held.1.folder })
    else @pieces[index].first()
}

// Whether the checked clip's file at `index` is still taken to be intact there.
pub fn Record.is_source(self, index: Size, spot: Spot) -> Bool {
  @copies.any(held => held.0 == spot.drive and held.1.folder == spot.folder)
    or @pieces[index].has(spot)
}

// The file at `index` is no longer intact there. That drive's other pieces are now tried last.
pub fn Record.note_spoiled(edit self, index: Size, spot: Spot, reason: Str) {
  @copies.retain(held => held.0 != spot.drive or held.1.folder != spot.folder)
  @pieces[index].retain(other => other != spot)
  for edit spots in @pieces { spots.sort_by(other => other.drive == spot.drive) }
  @note_taken(spot.drive, spot.folder, reason)
}

// Returns the clip's lines of the card's list, or none of them until its digests are known.
pub fn Record.entries(self) -> List<Entry> {
  claim every entry in result { has_entry(self, entry) }

  digests = @digests else return []
  List.filled_by(@clip.files.size, index => {
    Entry { path: @clip.files[index].path, digest: digests[index] }
  })
}

pub spec fn has_entry(record: Record, entry: Entry) -> Bool {
  record.digests is some(digests) and any index, file in record.clip.files {
    file.path == entry.path and digests.get(index) == entry.digest
  }
}

// A card that gives two answers can't be trusted for either.
pub fn Record.note_reading(edit self, take digests: List<Digest>) {
  claim @digests == some((old @digests) else digests)

  if @digests is none {
    @digests = digests
  } else if @digests != digests {
    @note_unreadable("the card read differently the second time")
  }
}

pub fn Record.note_unreadable(edit self, reason: Str) {
  @is_unreadable = true
  @setbacks.push(reason)
}

pub fn Record.add_copy(edit self, drive: Size, take verified: VerifiedCopy) {
  require verified.clip == @clip and @digests == some(verified.digests)
  claim @copies == old @copies + [(drive, verified)]

  @copies.push((drive, verified))
  @occupied_drives.add(drive)
}

// The drive isn't given this clip again, and a copy that it had no longer counts.
pub fn Record.note_failure(edit self, drive: Size, reason: Str) {
  @copies.retain(held => held.0 != drive)
  if @failed_drives.add(drive) { @setbacks.push(reason) }
}

// Like `note_failure`, and none of the clip's pieces is copied from the drive either.
pub fn Record.write_off(edit self, drive: Size, reason: Str) {
  @note_failure(drive, reason)
  for edit spots in @pieces { spots.retain(spot => spot.drive != drive) }
}

// The drive isn't given this clip, but what it has of it still counts.
pub fn Record.bar(edit self, drive: Size, setback: Str? = none) {
  if @barred_drives.add(drive) and setback is some(reason) { @setbacks.push(reason) }
}

// Whether the drive mustn't be given this clip.
pub fn Record.is_barred_from(self, drive: Size) -> Bool {
  @failed_drives.has(drive) or @barred_drives.has(drive)
}

// The drive may still take the clip, in another folder.
pub fn Record.note_taken(edit self, drive: Size, folder: Str, reason: Str) {
  @taken_folders.add((drive, folder))
  @setbacks.push(reason)
}

pub fn Record.note_found_in_part(edit self, drive: Size, folder: Str) {
  @partial_folders.add((drive, folder))
}

pub fn Record.note_left_in_part(edit self, drive: Size, folder: Str) {
  @occupied_drives.add(drive)
  @partial_folders.add((drive, folder))
}

// Temporary files that couldn't be removed still take up their room.
pub fn Record.note_left_unfinished(edit self, drive: Size) { @occupied_drives.add(drive) }

pub fn Record.is_on(self, drive: Size) -> Bool { @copies.any(held => held.0 == drive) }

// Returns the first folder on the drive that's known to hold any of the clip intact.
pub fn Record.folder_on(self, drive: Size) -> Text? {
  @copies.first_where(held => held.0 == drive).map(held => held.1.folder)
    else @pieces.flatten().first_where(spot => spot.drive == drive).map(spot => spot.folder)
}

pub spec fn on_two_drives(record: Record) -> Bool {
  any one in record.copies {
    any other in record.copies {
      one.0 != other.0 and every part in one.1.medium.parts { not other.1.medium.parts.has(part) }
    }
  }
}

pub fn Record.has_two_copies(self) -> Bool {
  claim result == on_two_drives(self)

  @copies.any(one => @copies.any(other => {
    one.0 != other.0 and are_separate(one.1.medium, other.1.medium)
  }))
}

pub spec fn is_secured(card: Listing, records: [Record]) -> Bool {
  card.problems.is_empty() and card.files.size > 0 and every file in card.files {
    any record in records { record.clip.files.has(file) and on_two_drives(record) }
  }
}

pub type Verdict = safe | not_all_listed | empty | short_of_copies(file_count: Int)

// Judges by the card's files and not by its clips, so a file that's in no clip keeps the card.
// An empty card is most likely a mount point whose card isn't mounted.
pub fn verdict(card: Listing, records: [Record]) -> Verdict {
  claim (result is :safe) == is_secured(card, records)

  // Once the card is erased, the loss of any one drive still loses no file.
  claim if result is :safe {
    every lost: Text {
      every file in card.files {
        any record in records { outlives(record, file, lost) }
      }
    }
  }

  if not card.problems.is_empty() { return :not_all_listed }
  if card.files.is_empty() { return :empty }
  secured = secured_files(records)
  short = card.files.count(file => not secured.has(file))
  if short == 0 { :safe } else { :short_of_copies(short) }
}

spec fn outlives(record: Record, file: CardFile, lost: Text) -> Bool {
  any held in record.copies {
    held.1.clip.files.has(file)
      and record.digests == some(held.1.digests)
      and not held.1.medium.parts.has(lost)
  }
}

fn secured_files(records: [Record]) -> Set<CardFile> {
  claim every file: CardFile {
    result.has(file)
      == any record in records { record.clip.files.has(file) and on_two_drives(record) }
  }

  var secured = Set<CardFile>()
  for at, record in records {
    invariant every file: CardFile {
      secured.has(file)
        == any done in records[..at] { done.clip.files.has(file) and on_two_drives(done) }
    }

    if record.has_two_copies() { secured.extend(record.clip.files) }
  }

  secured
}
