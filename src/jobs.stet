// One try at giving one clip to one drive, as an offload's round and a repair's both make.
import io
import ./cards { CardFile }
import ./clips { Clip }
import ./copies { LeftInPart, Mismatch, Place, VerifiedCopy }
import ./drives { Drive }
import ./ledger { Record }
import ./output { tell, warn }
import ./reading { DdHung, Digest, Reader }
import ./waiting { Hung }

// `clip` is the clip's position in its card. `bytes` is the room that was set aside for it.
pub data Job { clip: Size, drive: Size, place: Place, bytes: Size }

// The job's source ran dry, through no fault of the job's drive.
pub data Postponed {}

Postponed is Shown {
  fn text(self) -> LogLine { "it's left for later" }
}

// What a job has to tell its clip's record.
pub type News =
  | verified(VerifiedCopy)
  | taken(folder: Text, reason: Text)
  | failed(reason: Text)
  | left_in_part(folder: Text)
  | left_unfinished

pub fn News.enter_in(take self, edit record: Record, drive: Size) {
  match take self {
    :verified(verified) => record.add_copy(drive, verified)
    :taken(folder, reason) => record.note_taken(drive, folder, reason)
    :failed(reason) => record.note_failure(drive, reason)
    :left_in_part(folder) => record.note_left_in_part(drive, folder)
    :left_unfinished => record.note_left_unfinished(drive)
  }
}

// If the job's drive has `hung`, the caller has to see to what that costs it.
pub type Ending = settled | postponed | hung(reason: Text)

// Does a job whose files `stage_files` writes. That returns the digests that the copy has to give.
// Each piece of news is passed to `note` at once, since another drive may be waiting for it. Unless
// it `blames_drive_for_dd`, a dd that hangs is like any other failure.
pub fn attempt(
  job: Job,
  drive: Drive,
  clip: Clip,
  blames_drive_for_dd: Bool,
  stage_files: fn() -> List<Digest> fails Postponed | Hung | io.Error,
  note: fn(News),
) -> Ending {
  var ending = Ending.settled
  {
    digests = stage_files()
    note(:verified(copies.complete(drive, job.place, clip, digests)))
    tell("{drive.name}: verified {job.place.folder}/{clip.files[0].path}")
  } catch e {
    reason = "{drive.name}: {e}"
    match e {
      Postponed(_) => ending = :postponed
      Mismatch(:taken(_)) => note(:taken(job.place.folder, warn(reason)))
      Hung(_) | LeftInPart(:hung(_)) => ending = :hung(warn(reason))
      DdHung(_) if blames_drive_for_dd => ending = :hung(warn(reason))
      else => note(:failed(warn(reason)))
    }

    if e is LeftInPart(_) {
      tell("{drive.name}: {job.place.folder} may hold only part of this clip")
      note(:left_in_part(job.place.folder))
    }
  }

  if ending is :hung(_) {
    note(:left_unfinished)
    return ending
  }

  // What can't be removed now only takes up room, until the drive is next opened.
  job.place.staging.discard(drive) catch e {
    note(:left_unfinished)
    reason = warn("{drive.name}: {e}")
    if e is Hung(_) { return :hung(reason) }
  }

  ending
}

// The fault lies with the copy that's being read, and not with the drive that's being written to.
pub type BadSource = hung | spoiled(reason: Text)

BadSource is Shown {
  fn text(self) -> Text {
    match self {
      :hung => "{Hung {}}"
      :spoiled(reason) => reason
    }
  }
}

// Stages the clip's file at `index` from its copy in `folder` on `source`, which has to give
// `digest`.
pub fn stage_from_drive(
  job: Job,
  drive: Drive,
  index: Size,
  file: CardFile,
  source: Drive,
  folder: Str,
  digest: Digest,
) {
  path = "{folder}/{file.path}"
  var reader = from_source(() => Reader.open(source.folder, path, file.size))
  job.place.staging.write(drive, index, file.size, file.modified, () => {
    from_source(() => reader.next()) else panic("the source has as many bytes as the file")
  })

  if reader.digest() != digest { fail BadSource.spoiled("{path} no longer matches the card") }
}

fn from_source<R: Owned>(read_it: fn() -> R fails Hung | io.Error) -> R {
  read_it() catch e {
    if e is Hung(_) { fail BadSource.hung }
    fail BadSource.spoiled("{e}")
  }
}
